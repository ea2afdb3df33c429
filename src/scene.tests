// Helpers for the tests that run the real server on a simulated network, disk and clock. Its date
// begins as 2027-03-01.
import json
import server/scenarios { Reply, TestClient, anonymous, as_user }
import ./main

pub fn with_server(scene: fn()) {
  settings = ["OFFICE_NAME=office", "OFFICE_PASSWORD=office password"]
  scenarios.run(main.main, settings: settings, scene)
}

fn enter(path: Str, name: Str) -> TestClient {
  as_user(name).with_login(anonymous().post(path, "name={name}&password={name}+password", :form))
}

pub fn sign_up(name: Str) -> TestClient { enter("/join", name) }
pub fn log_in(name: Str) -> TestClient { enter("/login", name) }

// Returns the id of what a request created.
pub fn created(reply: Reply) -> Text {
  expect reply.status() == 201
  reply.text_at("id")
}

pub fn id_of(person: TestClient) -> Text { person.get("/me").text_at("id") }

// Signs someone up, and gives them a post.
pub fn appointed(office: TestClient, name: Str, post: Str) -> TestClient {
  person = sign_up(name)
  give_post(office, person, post)
  person
}

pub fn give_post(office: TestClient, person: TestClient, post: Str) {
  body = json.object().put("post", post).finish()
  expect office.put("/members/{id_of(person)}/post", body).status() == 204
}

import server/scenarios
import ./scene { give_post, appointed, id_of, log_in, sign_up, with_server }

with scenarios

test "the office gives a member one post at a time, and takes it away" {
  with_server(() => {
    (office, ann) = (log_in("office"), sign_up("ann"))
    expect ann.get("/me").text_at("role") == "member"
    for post in ["inspector", "committee"] {
      give_post(office, ann, post)
      expect ann.get("/me").text_at("role") == post
    }

    expect office.delete("/members/{id_of(ann)}/post").status() == 204
    expect ann.get("/me").text_at("role") == "member"
  })
}

test "nobody else gives out posts, and the office can't take one itself" {
  with_server(() => {
    office = log_in("office")
    ines = appointed(office, "ines", "inspector")
    post = `{"post":"committee"}`
    expect ines.put("/members/{id_of(ines)}/post", post).status() == 403
    expect office.put("/members/{id_of(office)}/post", post).text_at("error") == "not_a_member"
    expect office.put("/members/nobody/post", post).status() == 404
  })
}

test "only the office lists the members, a page at a time" {
  with_server(() => {
    (office, ann) = (log_in("office"), sign_up("ann"))
    expect ann.get("/members").status() == 403

    first = office.get("/members?limit=1")
    second = office.get("/members?limit=1&from={first.text_at("next")}")
    names = [first.text_at("members.0.name"), second.text_at("members.0.name")]
    expect names.sorted() == ["ann", "office"]
  })
}

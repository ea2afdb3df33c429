import server/scenarios { as_user }
import ./scene { sign_up, with_server }

test "a new password takes the old one, and ends the old sessions" with scenarios {
  with_server(() => {
    ann = sign_up("ann")
    expect ann.put("/me/password", `{"password":"a guess","new_password":"a better one"}`).status()
      == 403

    changed = ann.put("/me/password", `{"password":"ann password","new_password":"a better one"}`)
    expect ann.get("/me").status() == 401
    expect as_user("ann").with_login(changed).get("/me").text_at("name") == "ann"
  })
}

test "logging out ends just that session" with scenarios {
  with_server(() => {
    (first, second) = (sign_up("ann"), scene.log_in("ann"))
    expect first.post("/logout", "").status() == 204
    expect first.get("/me").status() == 401
    expect second.get("/me").status() == 200
  })
}

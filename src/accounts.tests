import server/scenarios { anonymous, as_user }
import ./scenes { admin, bento, choose, exclude, hire, new_study, sign_up, with_server }

test "only an admin gives a role, and can take it away" with scenarios {
  with_server(() => {
    joined = anonymous().post("/join", "name=ann&password=ann+password", :form)
    (ann, path) = (as_user("ann").with_login(joined), "/members/{joined.text_at("id")}/role")
    expect ann.put(path, `{"role":"planner"}`).status() == 403
    expect hire("pat", "planner").put(path, `{"role":"planner"}`).status() == 403
    expect admin().put(path, `{"role":"admin"}`).status() == 400
    expect admin().put("/members/missing/role", `{"role":"planner"}`).status() == 404

    expect admin().put(path, `{"role":"planner"}`).status() == 204
    expect ann.post("/studies", bento).status() == 201
    expect admin().put(path, `{"role":"member"}`).status() == 204
    expect ann.post("/studies", bento).status() == 403
  })
}

test "a session that has logged out can't read or answer her survey" with scenarios {
  with_server(() => {
    (ann, spare, study) = (sign_up("ann"), scenes.log_in("ann"), new_study())
    expect exclude(spare, study, []).status() == 200
    _ = spare.post("/logout", "")
    expect spare.get("{study}/survey").status() == 401 and spare.get("/points").status() == 401
    expect choose(spare, study, 1, "a").status() == 401
    expect choose(ann, study, 1, "a").status() == 200
  })
}

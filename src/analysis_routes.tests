import server/scenarios
import ./scenes { choose, finish, hire, loving, new_study, sign_up, with_server }

with scenarios

test "an analyst sees how well the completed surveys were predicted" {
  with_server(() => {
    (study, other, analyst) = (new_study(), new_study(), hire("al", "analyst"))
    expect analyst.get("{study}/results").json_at("hit_rate") == "null"
    for name in ["ann", "bo", "cy"] {
      member = sign_up(name)
      _ = member.put("{study}/survey", `{"exclude":[]}`)
      _ = finish(member, study, reply => loving("salmon", reply))
    }

    // Di stops partway through her tests.
    di = sign_up("di")
    _ = di.put("{study}/survey", `{"exclude":[]}`)
    for pair in 1..=14 { _ = choose(di, study, pair, "a") }

    reply = analyst.get("{study}/results")
    expect reply.int_at("started") == 4 and reply.int_at("completed") == 3
    expect ["right", "wrong", "tied"].sum(verdict => reply.int_at("tests.{verdict}")) == 9
    expect reply.int_at("tests.right") > reply.int_at("tests.wrong")
    expect analyst.get("{other}/results").int_at("started") == 0
    expect analyst.get("/studies/missing/results").status() == 404
    expect di.get("{study}/results").status() == 403
  })
}

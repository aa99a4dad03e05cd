// Tests that find every route by themselves.
import server/access_test { Customer }
import server/request_search
import server/scenarios { anonymous, day, wait }
import server/two_worlds
import ./scenes {
  admin, choose, finish, log_in, short_bento, new_study, sign_up, two_lunches, with_server,
}

with scenarios

fn set_up_customer(name: Str) -> Customer {
  (member, spare) = (sign_up(name), log_in(name))
  study = new_study(short_bento())
  _ = member.put("{study}/survey", `{"exclude":["egg"]}`)
  _ = choose(member, study, 1, "a")
  completed = new_study(short_bento())
  _ = member.put("{completed}/survey", `{"exclude":[]}`)
  _ = finish(member, completed, _ => "b")
  _ = admin().post("{completed}/shares", two_lunches)
  Customer {
    people: [member],
    staff: [admin()],
    staff_only: [
      "POST /studies",
      "POST /studies/:id/close",
      "GET /studies/:id/results",
      "POST /studies/:id/shares",
      "PUT /members/:id/role",
    ],
    leavers: [(spare, spare.new_request("POST", "/logout", ""))],
  }
}

test "each route keeps members apart" {
  set_time_limit(5m)
  access_test.run(with_server, set_up_customer, [
    // Every member may see and join every study, and exclude any of its ingredients. So the PUT
    // has no private input, and the test of two worlds below checks its reply.
    :shared_input("/studies/:id/*", "id"),
    :shared("PUT /studies/:id/survey"),
    :shared("GET /studies"),
    :shared("GET /studies/:id"),
  ])
}

test "no sequence of requests breaks a rule" (seed: request_search.Seed) {
  request_search.run(with_server, seed, set_up_customer)
}

test "nobody else can tell what Ann excludes" {
  two_worlds.run(with_server, worlds => {
    (ann, bo, path) = (sign_up("ann"), sign_up("bo"), "{new_study()}/survey")
    _ = worlds.secretly(
      owner: ann,
      outsiders: [bo, anonymous()],
      () => ann.put(path, `{"exclude":["pork"]}`),
    )
  })
}

test "an old session needs the password to delete the account" {
  with_server(() => {
    ann = sign_up("ann")
    wait(day)
    expect ann.delete("/me").status() == 403
    expect ann.call("DELETE", "/me", `{"password":"ann password"}`).status() == 204
  })
}

// Tests that find every route by themselves.
import json
import server/access_test { Customer }
import server/request_search
import server/scenarios { Reply, TestClient, anonymous, day, wait }
import server/two_worlds
import ./scenes {
  admin, admin_settings, asking, choose, choose_fillings, complete_many, exclude, finish, hire,
  log_in, loving, new_study, salmon_or_wagyu, serve_instead, short_bento, sign_up, take_back,
  take_survey, three_fillings, two_lunches, with_server,
}

with scenarios

fn set_up_customer(name: Str) -> Customer {
  (member, spare) = (sign_up(name), log_in(name))
  study = new_study(asking(short_bento(), ask_to_buy: false))
  _ = exclude(member, study, ["egg"])
  _ = choose(member, study, 1, "a")
  buying = new_study(asking(short_bento()))
  _ = exclude(member, buying, [])
  _ = choose(member, buying, 1, "a", would_buy: true)
  slipped = new_study(short_bento())
  _ = exclude(member, slipped, [])
  _ = choose(member, slipped, 1, "a")
  _ = take_back(member, slipped, 2)
  completed = new_study(short_bento())
  _ = take_survey(member, completed, [], _ => "b")
  _ = complete_many(9, "beside_{name}", completed)
  _ = admin().post("{completed}/shares", two_lunches)
  Customer {
    people: [member],
    staff: [admin()],
    staff_only: [
      "POST /studies",
      "POST /studies/:id/close",
      "GET /studies/:id/results",
      "POST /studies/:id/shares",
      "PUT /members/:id/role",
    ],
    leavers: [(spare, spare.new_request("POST", "/logout", ""))],
  }
}

test "each route keeps members apart" {
  set_time_limit(5m)
  access_test.run(with_server, set_up_customer, [
    // Every member may see and join every study, and exclude any of its ingredients. So the PUT
    // has no private input, and the test of two worlds below checks its reply.
    :shared_input("/studies/:id/*", "id"),
    :shared("PUT /studies/:id/survey"),
    :shared("GET /studies"),
    :shared("GET /studies/:id"),
  ])
}

test "no sequence of requests breaks a rule" (seed: request_search.Seed) {
  set_time_limit(120s)
  request_search.run(with_server, seed, set_up_customer)
}

test "nobody else can tell what Ann excludes" {
  two_worlds.run(with_server, worlds => {
    (ann, bo, study) = (sign_up("ann"), sign_up("bo"), new_study())
    _ = worlds.secretly(owner: ann, outsiders: [bo, anonymous()], () => {
      exclude(ann, study, ["pork"])
    })

    slip(bo, study)
  })
}

// Starts the survey, gives one answer and takes it back.
fn slip(member: TestClient, study: Str, would_buy: Bool? = none) {
  _ = exclude(member, study, [])
  _ = choose(member, study, 1, "a", would_buy)
  expect take_back(member, study, 2).status() == 200
}

// Excludes these, and gives one answer, which sets her scores. Her test is still to come.
fn start_and_choose(member: TestClient, study: Str, excluded: [Text], side: Str) -> Reply {
  _ = exclude(member, study, excluded)
  choose(member, study, 1, side)
}

// Staff may see that a survey was started, so the secret is what's in it.
test "neither members nor staff can tell what Ann has excluded or answered so far" {
  set_time_limit(5m)
  two_worlds.run(with_server, worlds => {
    (ann, bo, boss, study) = (sign_up("ann"), sign_up("bo"), admin(), new_study(short_bento()))
    analyst = hire("al", "analyst")
    _ = worlds.secretly_either(
      owner: ann,
      outsiders: [bo, analyst, boss, anonymous()],
      () => start_and_choose(ann, study, ["pork"], "a"),
      () => start_and_choose(ann, study, ["soy"], "b"),
    )

    slip(bo, study)
    _ = finish(bo, study, _ => "a")
    _ = complete_many(9, "other", study)
    for staff in [analyst, boss] {
      expect staff.post("{study}/shares", two_lunches).int_at("respondents") == 10
    }
  })
}

test "neither members nor staff can tell that Ann took an answer back" {
  set_time_limit(5m)
  two_worlds.run(with_server, worlds => {
    (ann, bo, boss, study) = (sign_up("ann"), sign_up("bo"), admin(), new_study(short_bento()))
    _ = start_and_choose(ann, study, [], "a")
    _ = complete_many(10, "other", study)
    _ = worlds.secretly(
      owner: ann,
      outsiders: [bo, boss, anonymous()],
      () => take_back(ann, study, 2),
    )

    slip(bo, study)
    expect boss.post("{study}/shares", two_lunches).int_at("respondents") == 10
  })
}

test "no member can tell what Ann's worths are" {
  two_worlds.run(with_server, worlds => {
    (ann, bo, study) = (sign_up("ann"), sign_up("bo"), new_study(three_fillings))
    _ = worlds.secretly_either(
      owner: ann,
      outsiders: [bo, anonymous()],
      () => choose_fillings(ann, study, lesson: "salmon", tested: "salmon"),
      () => choose_fillings(ann, study, lesson: "tofu", tested: "salmon"),
    )

    slip(bo, study)
    _ = choose_fillings(bo, study, lesson: "salmon", tested: "wagyu")
  })
}

test "staff can't tell what Ann's completed survey says, while it waits to make up a ten" {
  set_time_limit(5m)
  two_worlds.run(with_server, worlds => {
    (ann, boss, study) = (sign_up("ann"), admin(), new_study(short_bento()))
    analyst = hire("al", "analyst")
    _ = start_and_choose(ann, study, [], "a")
    _ = complete_many(10, "other", study)
    _ = worlds.secretly_either(
      owner: ann,
      outsiders: [analyst, boss],
      () => take_survey(ann, study, ["salmon"], _ => "a"),
      () => take_survey(ann, study, ["soy"], _ => "b"),
    )

    for staff in [analyst, boss] {
      expect staff.get("{study}/results").int_at("completed") == 11
      expect staff.post("{study}/shares", two_lunches).int_at("respondents") == 10
    }
  })
}

// A whole ten is meant to move the totals, so these worlds have the same ten surveys.
test "staff can't tell which of two completed surveys is Ann's" {
  set_time_limit(5m)
  two_worlds.run(with_server, worlds => {
    (ann, bo, boss, study) = (sign_up("ann"), sign_up("bo"), admin(), new_study(three_fillings))
    analyst = hire("al", "analyst")
    _ = complete_many(8, "other", study)
    _ = worlds.secretly_either(
      owner: ann,
      outsiders: [analyst, boss],
      () => {
        _ = choose_fillings(bo, study, lesson: "tofu", tested: "salmon")
        choose_fillings(ann, study, lesson: "salmon", tested: "salmon")
      },
      () => {
        _ = choose_fillings(bo, study, lesson: "salmon", tested: "salmon")
        choose_fillings(ann, study, lesson: "tofu", tested: "salmon")
      },
    )

    for staff in [analyst, boss] {
      expect staff.post("{study}/shares", salmon_or_wagyu).int_at("respondents") == 10
    }
  })
}

// Completes a survey of `three_fillings` with the same choices as anyone else who calls this.
fn say_if_buying(member: TestClient, study: Str, would_buy: Bool) -> Reply {
  take_survey(member, study, ["beef"], reply => loving("salmon", reply), would_buy)
}

fn others_buy(count: Size, study: Str) {
  for number in 0..count {
    _ = say_if_buying(sign_up("other{number}"), study, would_buy: true)
  }
}

test "neither members nor staff can tell whether Ann would buy, while her survey waits" {
  set_time_limit(5m)
  two_worlds.run(with_server, worlds => {
    (ann, bo, boss) = (sign_up("ann"), sign_up("bo"), admin())
    study = new_study(asking(three_fillings))
    _ = exclude(ann, study, [])
    others_buy(10, study)
    _ = worlds.secretly_either(
      owner: ann,
      outsiders: [bo, boss, anonymous()],
      () => say_if_buying(ann, study, would_buy: true),
      () => say_if_buying(ann, study, would_buy: false),
    )

    slip(bo, study, would_buy: false)
    _ = say_if_buying(bo, study, would_buy: true)
    expect boss.get("{study}/results").int_at("buy_tests.skipped") == 10
    expect boss.post("{study}/shares", salmon_or_wagyu).contains("no_purchase")
  })
}

test "staff can't tell which of two counted members would buy" {
  set_time_limit(5m)
  two_worlds.run(with_server, worlds => {
    (ann, bo, boss) = (sign_up("ann"), sign_up("bo"), admin())
    study = new_study(asking(three_fillings))
    others_buy(8, study)
    _ = worlds.secretly_either(
      owner: ann,
      outsiders: [boss],
      () => {
        _ = say_if_buying(bo, study, would_buy: false)
        say_if_buying(ann, study, would_buy: true)
      },
      () => {
        _ = say_if_buying(bo, study, would_buy: true)
        say_if_buying(ann, study, would_buy: false)
      },
    )

    expect boss.post("{study}/shares", salmon_or_wagyu).int_at("respondents") == 10
  })
}

test "an old session needs the password to delete the account" {
  with_server(() => {
    ann = sign_up("ann")
    wait(day)
    expect ann.delete("/me").status() == 403
    expect ann.call("DELETE", "/me", `{"password":"ann password"}`).status() == 204
  })
}

// An analyst's request gets a thousandth of the usual memory.
fn add_cramped_routes(edit router: http.Router<Text>) {
  accounts.add_routes(edit router)
  study_routes.add_routes(edit router)
  survey_routes.add_routes(edit router)
  router.with(http.Options { memory: 256 << 10 }, group => analysis_routes.add_routes(edit group))
}

fn with_cramped_server(scene: fn()) {
  scenarios.run(() => {
    opened = database.open() catch _ { return 1 }
    with saved_state.Store = take opened { serve_instead(add_cramped_routes) }
  }, settings: admin_settings, scene)
}

// The surveys are too large to fit all at once, whether by their answers or by their exclusions.
test "what analysts ask for needs no more memory when the respondents said more" {
  set_time_limit(120s)
  (learning_pairs, test_pairs, soy_count) = each((1, 1, 1), (40, 10, 1), (1, 1, 30))
  soys = List.filled_by(soy_count, at => "soy {at}".pad_end(80, '.'))
  sent = three_fillings
    .replace(`"learning_pairs": 1`, "\"learning_pairs\": {learning_pairs}")
    .replace(`"test_pairs": 1`, "\"test_pairs\": {test_pairs}")
    .replace(`["soy"]`, json.encode(soys))

  with_cramped_server(() => {
    study = new_study(sent)
    _ = complete_many(80, "member", study, soys)
    expect admin().get("{study}/results").int_at("completed") == 80
    expect admin().post("{study}/shares", salmon_or_wagyu).int_at("respondents") == 80
  })
}

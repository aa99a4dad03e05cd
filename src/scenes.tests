// What the tests of the routes share. They run the real server on a simulated network, disk and
// clock.
import json { Json }
import server/http
import server/scenarios { Reply, TestClient, anonymous, as_user }
import ./main

pub const admin_settings: List<Text> = ["ADMIN_NAME=boss", "ADMIN_PASSWORD=boss password"]

pub fn with_server(scene: fn()) { scenarios.run(main.main, settings: admin_settings, scene) }

// Stands in for `main`, with other routes, and returns its exit code. The caller opens the store,
// since that's the only place where its routes can get it from.
pub fn serve_instead(routes: fn(edit http.Router<Text>)) -> u8 {
  main.add_admin() catch _ { return 1 }
  main.serve("127.0.0.1", 8090, routes) catch _ { return 1 }
  0
}

pub fn sign_up(name: Str) -> TestClient {
  as_user(name).with_login(anonymous().post("/join", "name={name}&password={name}+password", :form))
}

pub fn log_in(name: Str) -> TestClient {
  as_user(name)
    .with_login(anonymous().post("/login", "name={name}&password={name}+password", :form))
}

pub fn admin() -> TestClient { log_in("boss") }

pub const bento = `
  {
    "title": "Spring bento",
    "features": [
      {"name": "filling", "options": [
        {"name": "salmon", "ingredients": ["salmon"]},
        {"name": "tempura", "ingredients": ["Shrimp", "wheat"]},
        {"name": "wagyu", "ingredients": ["beef"]},
        {"name": "tofu", "ingredients": ["soy"]}]},
      {"name": "portion", "options": [
        {"name": "small", "ingredients": []},
        {"name": "large", "ingredients": []}]},
      {"name": "extra", "options": [
        {"name": "nothing", "ingredients": []},
        {"name": "omelet", "ingredients": ["egg"]},
        {"name": "shumai", "ingredients": ["shrimp", "pork"]}]}
    ],
    "prices": [398, 498, 598, 698],
    "learning_pairs": 12,
    "test_pairs": 3,
    "points": 50,
    "impossible": [
      {"options": {"filling": "wagyu"}, "price_below": 598},
      {"options": {"portion": "small", "extra": "shumai"}}
    ]
  }
  `

// README.md's example.
pub const spring_bento = `
  {
    "title": "Spring bento", "points": 50, "prices": [398, 498, 598, 698],
    "features": [
      {"name": "filling", "options": [
        {"name": "salmon", "ingredients": ["salmon"]},
        {"name": "tempura", "ingredients": ["shrimp", "wheat"]},
        {"name": "wagyu", "ingredients": ["beef"]}]},
      {"name": "portion", "options": [
        {"name": "small", "ingredients": []},
        {"name": "large", "ingredients": []}]}],
    "impossible": [
      {"options": {"filling": "tempura", "portion": "small"}},
      {"options": {"filling": "wagyu"}, "price_below": 598}]
  }
  `

pub const two_lunches = `
  {"lunches": [
    {"options": {"filling": "salmon", "portion": "large", "extra": "nothing"}, "price": 500},
    {"options": {"extra": "nothing", "portion": "large", "filling": "tofu"}, "price": 500}
  ]}
  `

// `bento`, with one learning pair and one test pair.
pub fn short_bento() -> Text { bento.replace(`: 12,`, `: 1,`).replace(`: 3,`, `: 1,`) }

// The same study, with `ask_to_buy`.
pub fn asking(study: Str, ask_to_buy: Bool = true) -> Text {
  study.replace(`"title"`, "\"ask_to_buy\": {ask_to_buy}, \"title\"")
}

// Returns the new study's path.
pub fn new_study(study: Str = bento) -> Text {
  reply = admin().post("/studies", study)
  expect reply.status() == 201
  "/studies/{reply.text_at("id")}"
}

// Signs someone up, and has the admin give them a role.
pub fn hire(name: Str, role: Str) -> TestClient {
  joined = anonymous().post("/join", "name={name}&password={name}+password", :form)
  body = json.object().put("role", role).finish()
  expect admin().put("/members/{joined.text_at("id")}/role", body).status() == 204
  as_user(name).with_login(joined)
}

// Starts her survey, or replaces its exclusions.
pub fn exclude(member: TestClient, study: Str, names: [Text]) -> Reply {
  member.put("{study}/survey", json.object().put("exclude", names).finish())
}

// Signs someone up, and starts her survey.
pub fn start_as(name: Str, study: Str, excluded: [Text] = []) -> TestClient {
  member = sign_up(name)
  expect exclude(member, study, excluded).status() == 200
  member
}

data SentAnswer is Json { pair: Int, choice: Text, would_buy: Bool? }

pub fn choose(
  member: TestClient,
  study: Str,
  pair: Int,
  side: Str,
  would_buy: Bool? = none,
) -> Reply {
  member.post("{study}/survey/answers", json.encode(SentAnswer { pair, choice: side, would_buy }))
}

pub fn take_back(member: TestClient, study: Str, pair: Int) -> Reply {
  member.post("{study}/survey/undo", json.object().put("pair", pair).finish())
}

// Answers every remaining pair with the side that `pick` returns, and returns the last reply.
pub fn finish(
  member: TestClient,
  study: Str,
  pick: fn(Reply) -> Text,
  would_buy: Bool? = none,
) -> Reply {
  var reply = member.get("{study}/survey")
  while reply.text_at("status") == "asking" {
    reply = choose(member, study, reply.int_at("pair.number"), pick(reply), would_buy)
  }

  reply
}

// Sends her exclusions, and then finishes.
pub fn take_survey(
  member: TestClient,
  study: Str,
  excluded: [Text],
  pick: fn(Reply) -> Text,
  would_buy: Bool? = none,
) -> Reply {
  _ = exclude(member, study, excluded)
  finish(member, study, pick, would_buy)
}

// Picks the lunch with this filling, and otherwise the cheaper one.
pub fn loving(filling: Str, reply: Reply) -> Text {
  ["a", "b"].min_by(side => {
    (reply.text_at("pair.{side}.options.filling") != filling, reply.int_at("pair.{side}.price"))
  }) else panic("there are two sides")
}

pub const three_fillings = `
  {
    "title": "Fillings", "prices": [500], "learning_pairs": 1, "test_pairs": 1, "points": 1,
    "features": [{"name": "filling", "options": [
      {"name": "salmon", "ingredients": ["salmon"]},
      {"name": "wagyu", "ingredients": ["beef"]},
      {"name": "tofu", "ingredients": ["soy"]}]}]
  }
  `

pub const salmon_or_wagyu = `
  {"lunches": [
    {"options": {"filling": "salmon"}, "price": 500},
    {"options": {"filling": "wagyu"}, "price": 500}
  ]}
  `

// Completes a survey of `three_fillings`. Her exclusions leave one pair at a time, so her lesson is
// salmon or tofu, and her test is salmon or wagyu.
pub fn choose_fillings(member: TestClient, study: Str, lesson: Str, tested: Str) -> Reply {
  first = exclude(member, study, ["beef"])
  _ = choose(member, study, first.int_at("pair.number"), loving(lesson, first))
  second = exclude(member, study, ["soy"])
  last = choose(member, study, second.int_at("pair.number"), loving(tested, second))
  expect last.text_at("status") == "complete"
  last
}

// Signs someone up, and completes her survey by always choosing the first lunch.
pub fn complete_as(name: Str, study: Str, excluded: [Text] = []) -> TestClient {
  member = start_as(name, study, excluded)
  expect finish(member, study, _ => "a").text_at("status") == "complete"
  member
}

// This many new members, whose names begin with `group`, complete the study one after another.
pub fn complete_many(
  count: Size,
  group: Str,
  study: Str,
  excluded: [Text] = [],
) -> List<TestClient> {
  List.filled_by(count, number => complete_as("{group}{number}", study, excluded))
}

// Draws what any program that matched fewer spellings could have saved, and opens it with this one.
import json { Json }
import random { Rng }
import server/http { Request, Response, SignedIn }
import server/saved_state
import server/scenarios { Reply, TestClient, start }
import server/verbs { Verbs }
import ./design { Design, Feature, Name, Option }
import ./main
import ./menu { Menu }
import ./roles { Planner }
import ./samples { study_of }
import ./scenes { admin, admin_settings, choose, serve_instead, sign_up, take_back }
import ./state { database }
import ./study { Study }

with scenarios

// Each row is one food. A study has a filling for each spelling, which is named after it.
const pantry: List<List<Text>> = [
  ["ごま油", "ごま 油", "ご ま 油"],
  ["エビ", "ｴﾋﾞ"],
  ["FINDIK", "fındık"],
  ["salmon"],
]

fn publish_as_spelled(planner: Planner, request: Request, id: Str) -> Response {
  options = pantry.join([]).map(name => Option { name, ingredients: [name] })
  design = Design { features: [Feature { name: "filling", options }], prices: [500] }
  database.write(request, planner.caller, (state, _) => {
    state.studies.insert(id, Study { ..study_of(design), learning_pairs: 2, test_pairs: 2 })
    http.empty(204)
  })
}

data Spellings is Json { exclude: List<Text> }

fn exclude_as_spelled(
  caller: SignedIn<Text>,
  request: Request,
  id: Str,
  sent: Spellings,
) -> Response {
  database.write(request, caller, (state, tx) => {
    var rng = random.new(1)
    menu = Menu(state.study(id).design, Set.of(sent.exclude), edit rng)
    _ = state.exclude(edit tx, id, Set.of(sent.exclude), menu, edit rng)
    http.empty(204)
  })
}

fn add_earlier_routes(edit router: http.Router<Text>) {
  main.add_routes(edit router)
  router.write("PUT /earlier/:id", publish_as_spelled)
  router.write("PUT /earlier/:id/survey", exclude_as_spelled)
}

// It has the studies "one" and "two". `start(["VERSION=today"])` replaces it with the real server.
fn with_earlier_server(scene: fn()) {
  scenarios.run(
    () => {
      if Env.get("VERSION") is not none { return main.main() }
      opened = database.open() catch _ { return 1 }
      with saved_state.Store = take opened { serve_instead(add_earlier_routes) }
    },
    settings: admin_settings,
    () => {
      for id in ["one", "two"] { expect admin().put("/earlier/{id}", "").status() == 204 }
      scene()
    },
  )
}

// `saved` is her survey as the earlier program last showed it.
data Taken { member: TestClient, study: Text, excluded: List<Text>, saved: Reply }

// Her first answer has an idempotency key.
fn answer_first(member: TestClient, study: Str) -> Reply {
  choose(member.with_header("idempotency-key", study), study, 1, "a")
}

fn saved_survey(member: TestClient, id: Str, excluded: List<Text>, answers: Int) -> Taken {
  study = "/studies/{id}"
  expect member.put("/earlier/{id}/survey", json.encode(Spellings { exclude: excluded })).status()
    == 204
  if answers > 0 { _ = answer_first(member, study) }
  for pair in 2..=answers { _ = choose(member, study, pair, "a") }
  Taken { member, study, excluded, saved: member.get("{study}/survey") }
}

fn Taken.unwanted(self) -> List<Text> {
  pantry.filter(row => row.any(name => @excluded.has(name))).join([])
}

fn Taken.is_offered_unwanted(self, reply: Reply) -> Bool {
  reply.contains(`"pair"`)
    and ["a", "b"].any(side => @unwanted().has(reply.text_at("pair.{side}.options.filling")))
}

fn Taken.expect_covered(self) -> Reply {
  now = @member.get("{@study}/survey")
  expect json.decode<List<Text>>(now.json_at("exclude")).sorted() == @unwanted().sorted()
  expect now.int_at("answered") == @saved.int_at("answered") and not @is_offered_unwanted(now)
  if @unwanted().size == @excluded.size {
    expect now.body == @saved.body
  } else if @saved.text_at("status") == "complete" {
    expect now.int_at("points") == 50
  } else if pantry.join([]).size - @unwanted().size < 2 {
    expect now.text_at("status") == "too_few_lunches"
  } else {
    expect now.int_at("pair.number") == @saved.int_at("pair.number") + 1
  }

  now
}

fn only(filling: Str) -> Text {
  `{"lunches": [{"options": {"filling": NAME}, "price": 500}]}`.replace("NAME", json.quote(filling))
}

test "whatever was saved, she's never shown or counted for a spelling of what she excluded" (
  seed: u32,
) {
  set_time_limit(120s)
  with_earlier_server(() => {
    var rng = random.new(seed), completed = List<Taken>(), others = List<Taken>()
    for number in 0..10 {
      member = sign_up("member{number}")
      completed.push(
        saved_survey(member, "one", rng.sample(pantry.join([]), rng.below(3)), answers: 4)
      )
      others.push(
        saved_survey(member, "two", rng.sample(pantry.join([]), rng.below(5)), rng.below(4))
      )
    }

    start(["VERSION=today"])
    opened = (completed + others).map(taken => taken.expect_covered().body)
    start([])
    for at, taken in completed + others {
      expect taken.member.get("{taken.study}/survey").body == opened[at]
      expect taken.member.get("/points").int_at("total") == 50
      if taken.saved.int_at("answered") > 0 {
        expect not taken.is_offered_unwanted(answer_first(taken.member, taken.study))
      }
    }

    for taken in others {
      now = taken.member.get("{taken.study}/survey")
      if now.text_at("status") != "asking" or now.int_at("answered") == 0 { continue }
      undone = take_back(taken.member, taken.study, now.int_at("pair.number"))
      expect undone.status() == 200 and not taken.is_offered_unwanted(undone)
    }

    for filling in pantry.join([]) {
      unserved = admin().post("/studies/one/shares", only(filling)).json_at("unserved")
      expect json.decode<F64>(unserved)
        == F64(completed.count(taken => taken.unwanted().has(filling))) / 10.0
    }
  })
}

test "whatever fails as saved data is opened, each list grows just once" {
  with_earlier_server(() => {
    (ann, bo) = (sign_up("ann"), sign_up("bo"))
    surveys = [
      saved_survey(ann, "one", ["エビ"], 2),
      saved_survey(ann, "two", ["ごま油"], 4),
      saved_survey(bo, "one", ["ｴﾋﾞ"], 0),
    ]
    simulate(() => start(["VERSION=today"]))
    for taken in surveys { _ = taken.expect_covered() }
  })
}

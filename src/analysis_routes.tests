import json
import random
import tasks
import server/scenarios { Reply, TestClient, kill, move_clock, start, wait }
import ./design { Lunch }
import ./scenes {
  admin, asking, choose, choose_fillings, complete_as, complete_many, exclude, finish, hire, loving,
  new_study, salmon_or_wagyu, sign_up, spring_bento, start_as, take_back, take_survey,
  three_fillings, two_lunches, with_server,
}
import ./simulated { Crowd, four_feature_study, survey_crowd, three_lunches, usual_crowd }

with scenarios

test "an analyst sees how well the completed surveys were predicted" {
  with_server(() => {
    (study, other, analyst) = (new_study(), new_study(), hire("al", "analyst"))
    expect analyst.get("{study}/results").json_at("hit_rate") == "null"
    for number in 0..10 {
      member = start_as("member{number}", study)
      _ = finish(member, study, reply => loving("salmon", reply))
    }

    // Di stops partway through her tests.
    di = start_as("di", study)
    for pair in 1..=14 { _ = choose(di, study, pair, "a") }

    reply = analyst.get("{study}/results")
    expect reply.int_at("started") == 11 and reply.int_at("completed") == 10
    expect ["right", "wrong", "tied"].sum(verdict => reply.int_at("tests.{verdict}")) == 30
    expect reply.int_at("tests.right") > reply.int_at("tests.wrong")
    expect analyst.get("{other}/results").int_at("started") == 0
    expect analyst.get("/studies/missing/results").status() == 404
    expect di.get("{study}/results").status() == 403
  })
}

test "respondents divide among a range by their tastes and exclusions" {
  with_server(() => {
    (study, analyst) = (new_study(), hire("al", "analyst"))
    _ = start_as("idle", study)
    expect analyst.post("{study}/shares", two_lunches).text_at("error") == "no_respondents"

    // Only the fillings of the range are left on these menus, except for Di's.
    people: List<(Text, Int, Text, List<Text>)> = [
      ("ann", 3, "salmon", ["shrimp", "beef"]),
      ("bo", 3, "tofu", ["shrimp", "beef"]),
      ("cy", 2, "salmon", ["shrimp", "beef", "salmon"]),
      ("di", 2, "wagyu", ["salmon", "soy"]),
    ]

    for (name, count, favorite, excluded) in people {
      for number in 0..count {
        member = start_as("{name}{number}", study, excluded)
        _ = finish(member, study, reply => loving(favorite, reply))
        expect member.post("{study}/shares", two_lunches).status() == 403
      }
    }

    reply = analyst.post("{study}/shares", two_lunches)
    expect reply.int_at("respondents") == 10
    expect reply.json_at("unserved") == "0.2000"

    // Twelve answers leave a little doubt, so a few of the 20,000 draws may go the other way.
    shares = [0, 1].map(at => json.decode<F64>(reply.json_at("lunches.{at}.share")).to_fixed(3))
    expect shares == ["0.300", "0.500"]
  })
}

test "a range that the study can't speak for is refused" {
  with_server(() => {
    (study, analyst) = (new_study(), hire("al", "analyst"))
    mistakes = [
      ("salmon", "wagyu"),
      ("salmon", "eel"),
      (`"portion": "large", `, ""),
      ("500", "397"),
      ("500", "699"),
    ]

    for (right, wrong) in mistakes {
      expect analyst.post("{study}/shares", two_lunches.replace(right, wrong)).status() == 400
    }

    expect analyst.post("{study}/shares", `{"lunches":[]}`).status() == 400
    expect analyst.post("/studies/missing/shares", two_lunches).status() == 404
  })
}

fn unpaid_bento() -> Text { spring_bento.replace(`"points": 50`, `"points": 0`) }

test "a survey that earns no points still has an award and counts, even the admin's" {
  with_server(() => {
    (study, boss) = (new_study(unpaid_bento()), admin())
    expect take_survey(boss, study, [], _ => "a").int_at("points") == 0
    points = boss.get("/points")
    expect ["total", "awards.size", "awards.0.points"].map(path => points.int_at(path)) == [0, 1, 0]

    _ = complete_many(9, "member", study)
    expect boss.get("{study}/results").int_at("counted") == 10
  })
}

fn large_salmons(copies: Size) -> Text {
  salmon = `{"options": {"filling": "salmon", "portion": "large"}, "price": 498}`
  `{"lunches": [LUNCHES]}`.replace("LUNCHES", List.filled(copies, salmon).join(","))
}

test "up to 20 copies of a lunch split its share, and the first gets what rounding leaves" {
  with_server(() => {
    (study, boss) = (new_study(unpaid_bento()), admin())
    _ = take_survey(boss, study, [], _ => "a")
    _ = complete_many(9, "member", study)
    for shares in [List.filled(20, "0.0500"), ["0.3334", "0.3333", "0.3333"]] {
      reply = boss.post("{study}/shares", large_salmons(shares.size))
      for at, share in shares { expect reply.json_at("lunches.{at}.share") == share }
    }

    expect boss.post("{study}/shares", large_salmons(21)).status() == 400
  })
}

// Runs a new study, and returns its hit rate and its shares.
fn analysis_after(members: [TestClient], lesson: Str, tested: Str) -> (Text, Text) {
  study = new_study(three_fillings)
  for member in members { _ = choose_fillings(member, study, lesson, tested) }

  shares = admin().post("{study}/shares", salmon_or_wagyu)
  expect shares.int_at("respondents") == members.size
  (admin().get("{study}/results").json_at("hit_rate"), shares.body)
}

test "respondents who differ only in their tests give the same shares" {
  with_server(() => {
    members = List.filled_by(10, number => sign_up("member{number}"))
    (high_rate, shares) = analysis_after(members, lesson: "salmon", tested: "salmon")
    (low_rate, same_shares) = analysis_after(members, lesson: "salmon", tested: "wagyu")
    expect high_rate == "1.0000" and low_rate == "0.0000"
    expect same_shares == shares

    // One answer is enough to move them, if it's a learning answer.
    expect analysis_after(members, lesson: "tofu", tested: "salmon").1 != shares
  })
}

const only_salmon = `{"lunches": [{"options": {"filling": "salmon"}, "price": 500}]}`

test "asking before and after one survey doesn't show what she excluded" {
  earlier = each(0, 10)
  with_server(() => {
    study = new_study(three_fillings)
    _ = complete_many(earlier, "earlier", study)
    before = admin().post("{study}/shares", only_salmon)
    _ = complete_as("ann", study, ["salmon"])
    expect admin().post("{study}/shares", only_salmon).body == before.body
  })
}

type GroupSize = Int where 1 <= it <= 9

// Those who `linger` start a survey, and `catch_up` has the first of them complete it.
type Step =
  | complete(GroupSize, avoids_salmon: Bool)
  | linger(avoids_salmon: Bool)
  | catch_up
  | leave(u8)
  | set_clock_back(far: Bool)
  | restart

type Steps = List<Step> where it.size <= 8
data Person { client: TestClient, name: Text, avoids_salmon: Bool }

fn Person.new(name: Str, study: Str, avoids_salmon: Bool) -> Person {
  client = start_as(name, study, if avoids_salmon { ["salmon"] } else { [] })
  Person { client, name, avoids_salmon }
}

// All that staff are told about a study, apart from how many have started and completed it.
fn totals_of(staff: TestClient, study: Str, range: Str = salmon_or_wagyu) -> List<Text> {
  results = json.parse(staff.get("{study}/results").body)
    .root()
    .entries()
    .filter(field => field.name != "started" and field.name != "completed")
  results.map(field => Text(field.value.json())) + [staff.post("{study}/shares", range).body]
}

test "totals are those of the earliest completed surveys, in whole tens" (steps: Steps) {
  set_time_limit(5m)
  with_server(() => {
    (study, boss) = (new_study(three_fillings), admin())
    var lingering = List<Person>(), completed = List<Person>(), counted = List<Text>()
    var totals = totals_of(boss, study)
    for at, step in [Step.complete(9, avoids_salmon: false)] + steps {
      var finishing = List<Person>()
      match step {
        :complete(count, avoids_salmon) => {
          finishing = List.filled_by(count, n => Person("member{at}x{n}", study, avoids_salmon))
        }
        :linger(avoids_salmon) => lingering.push(Person("member{at}", study, avoids_salmon))
        :catch_up => if not lingering.is_empty() { finishing.push(lingering.remove(0)) }
        :leave(which) => if not completed.is_empty() {
          expect completed.remove(which % completed.size).client.delete("/me").status() == 204
        }
        :set_clock_back(far) => move_clock(if far { -1h } else { -30s })
        :restart => {
          kill()
          start([])
        }
      }

      // The last to start is the first to complete, and her points don't wait for the others.
      for person in finishing.reversed() {
        _ = finish(person.client, study, _ => "a")
        expect person.client.get("/points").int_at("total") == 1
        completed.push(person)
      }

      earliest = completed[..completed.size - completed.size % 10]
      now = totals_of(boss, study)
      if earliest.map(person => person.name) == counted { expect now == totals }
      (counted, totals) = (earliest.map(person => person.name), now)

      results = boss.get("{study}/results")
      expect results.int_at("started") == completed.size + lingering.size
      expect results.int_at("completed") == completed.size
      expect results.int_at("counted") == earliest.size
      expect tests_in(results) == earliest.size

      shares = boss.post("{study}/shares", only_salmon)
      if earliest.is_empty() {
        expect shares.status() == 409 and results.json_at("hit_rate") == "null"
      } else {
        unserved = earliest.count(person => person.avoids_salmon)
        expect shares.int_at("respondents") == earliest.size
        expect (
          json.decode<F64>(shares.json_at("unserved")) - F64(unserved) / F64(earliest.size)
        ).abs() < 0.0001
      }
    }
  })
}

fn verdicts(results: Reply, kind: Str) -> List<Int> {
  ["right", "wrong", "tied", "skipped"].map(verdict => results.int_at("{kind}.{verdict}"))
}

fn tests_in(results: Reply) -> Int { verdicts(results, "tests").sum() }

test "a deleted account's survey has left the totals by the time that she's told" {
  with_server(() => {
    (study, boss) = (new_study(three_fillings), admin())
    members = complete_many(10, "member", study)
    results = simulate(only: [], () => {
      expect members[0].delete("/me").status() == 204
      boss.get("{study}/results")
    })

    expect ["started", "completed", "counted"].map(path => results.int_at(path)) == [9, 9, 0]
  })
}

const tempura =
  `{"lunches": [{"options": {"filling": "tempura", "portion": "large"}, "price": 498}]}`

fn tempura_or_salmon() -> Text {
  tempura.replace("]}", `, {"options": {"filling": "salmon", "portion": "small"}, "price": 450}]}`)
}

// Started, completed, counted, and the tests in all.
fn counts_of(staff: TestClient, study: Str) -> List<Int> {
  results = staff.get("{study}/results")
  ["started", "completed", "counted"].map(path => results.int_at(path)) + [tests_in(results)]
}

// The respondents, the share and the unserved, if there's only tempura.
fn tempura_shares(staff: TestClient, study: Str) -> Text {
  reply = staff.post("{study}/shares", tempura)
  ["respondents", "lunches.0.share", "unserved"].map(path => reply.json_at(path)).join(" ")
}

test "Spring bento's totals move at 10 and at 20, and go back when a member leaves" {
  set_time_limit(120s)
  range = tempura_or_salmon()
  with_server(() => {
    (study, analyst, ann) = (new_study(spring_bento), hire("al", "analyst"), sign_up("ann"))
    _ = exclude(ann, study, ["shrimp"])
    for pair in 1..=14 { _ = choose(ann, study, pair, "a") }

    nine = [complete_as("bo", study, ["shrimp"])] + complete_many(8, "early", study)
    expect counts_of(analyst, study) == [10, 9, 0, 0]
    expect analyst.get("{study}/results").json_at("hit_rate") == "null"
    refusal = analyst.post("{study}/shares", tempura)
    expect refusal.status() == 409 and refusal.text_at("error") == "no_respondents"
    for member in nine {
      expect member.get("{study}/survey").json_at("worths.portion").contains("large")
      expect member.get("/points").int_at("total") == 50
    }

    _ = complete_as("tenth", study)
    expect counts_of(analyst, study) == [11, 10, 10, 30]
    expect tempura_shares(analyst, study) == "10 0.9000 0.1000"
    at_ten = totals_of(analyst, study, range)

    expect choose(ann, study, 15, "a").int_at("points") == 50
    expect ann.get("/points").int_at("total") == 50
    expect counts_of(analyst, study) == [11, 11, 10, 30]
    expect totals_of(analyst, study, range) == at_ten
    kill()
    start([])
    expect totals_of(analyst, study, range) == at_ten

    for number in 1..=8 {
      _ = complete_as("late{number}", study, if number <= 3 { ["shrimp"] } else { [] })
      expect counts_of(analyst, study) == [11 + number, 11 + number, 10, 30]
      expect totals_of(analyst, study, range) == at_ten
    }

    _ = complete_as("twentieth", study)
    expect counts_of(analyst, study) == [20, 20, 20, 60]
    expect tempura_shares(analyst, study) == "20 0.7500 0.2500"

    expect nine[4].delete("/me").status() == 204
    expect counts_of(analyst, study) == [19, 19, 10, 30]
    expect tempura_shares(analyst, study) == "10 0.8000 0.2000"
    expect admin().post("{study}/close", "").status() == 204
    expect counts_of(analyst, study) == [19, 19, 10, 30]
    expect tempura_shares(analyst, study) == "10 0.8000 0.2000"
  })
}

test "when members complete at the same time, the first ten to be saved are the ones that count" {
  with_server(() => {
    (study, boss) = (new_study(three_fillings), admin())
    _ = complete_many(9, "early", study)
    racers = List.filled_by(3, number => {
      start_as("racer{number}", study, if number == 0 { ["salmon"] } else { [] })
    })

    for racer in racers { _ = choose(racer, study, 1, "a") }

    // Each is followed by an analyst's question, and all three come after the tenth.
    seen = simulate(only: [], () => tasks.map_index(3, at => {
      expect choose(racers[at], study, 2, "a").int_at("points") == 1
      boss.post("{study}/shares", only_salmon).body
    }))

    last = boss.post("{study}/shares", only_salmon)
    expect last.int_at("respondents") == 10 and seen.all(body => body == last.body)
  })
}

test "with three lunches and six tests, each member has two comparisons to be judged on" {
  with_server(() => {
    study = new_study(three_fillings.replace(`"test_pairs": 1`, `"test_pairs": 6`))
    for number in 0..10 {
      member = start_as("member{number}", study)
      _ = finish(member, study, reply => ["a", "b"][(number >> (reply.int_at("answered") / 2)) % 2])
    }

    results = admin().get("{study}/results")
    expect ["right", "wrong", "tied"].sum(verdict => results.int_at("tests.{verdict}")) == 20
    expect results.int_at("tests.skipped") == 40
  })
}

test "a study that doesn't ask has no totals about buying" {
  with_server(() => {
    study = new_study(three_fillings)
    _ = complete_many(10, "member", study)
    expect not admin().get("{study}/results").contains("buy")
    expect not admin().post("{study}/shares", only_salmon).contains("no_purchase")
  })
}

// Completes a survey by always choosing the cheaper lunch.
fn economize(name: Str, study: Str, would_buy: Bool, excluded: [Text] = []) {
  member = start_as(name, study, excluded)
  _ = finish(member, study, reply => loving("", reply), would_buy)
  expect member.get("/points").int_at("total") == 50
}

test "totals about buying move at ten, and not at eleven" {
  with_server(() => {
    (study, analyst) = (new_study(asking(spring_bento)), hire("al", "analyst"))
    for number in 0..9 {
      economize("member{number}", study, would_buy: false, if number < 2 { ["shrimp"] } else { [] })
    }

    at_nine = analyst.get("{study}/results")
    expect verdicts(at_nine, "buy_tests") == [0, 0, 0, 0]
    expect at_nine.json_at("buy_hit_rate") == "null"

    economize("tenth", study, would_buy: false)
    expect verdicts(analyst.get("{study}/results"), "buy_tests").sum() == 30
    shares = analyst.post("{study}/shares", tempura)
    [share, no_purchase, unserved] = ["lunches.0.share", "no_purchase", "unserved"].map(path => {
      json.decode<Fraction>(shares.json_at(path))
    }) else panic("there are three")

    expect unserved == 0.2 and share + no_purchase == 0.8 and no_purchase >= 0.7

    ranges = [tempura, tempura.replace("498", "398"), tempura_or_salmon()]
    at_ten = ranges.map(range => totals_of(analyst, study, range))
    economize("eleventh", study, would_buy: true)
    expect counts_of(analyst, study) == [11, 11, 10, 30]
    expect ranges.map(range => totals_of(analyst, study, range)) == at_ten
    kill()
    start([])
    expect ranges.map(range => totals_of(analyst, study, range)) == at_ten
  })
}

const two_fillings = `
  {
    "title": "Fillings", "prices": [500], "learning_pairs": 4, "test_pairs": 1, "points": 1,
    "features": [{"name": "filling", "options": [
      {"name": "salmon", "ingredients": ["salmon"]},
      {"name": "tofu", "ingredients": ["soy"]}]}]
  }
  `

// She chooses salmon and wouldn't buy it, until she chooses tofu in her test.
fn switch_to_tofu(member: TestClient, study: Str, would_buy: Bool) -> Reply {
  var reply = exclude(member, study, [])
  for pair in 1..=4 {
    reply = choose(member, study, pair, loving("salmon", reply), false)
  }

  choose(member, study, 5, loving("tofu", reply), would_buy)
}

test "what she says about buying in a test is judged, and changes nothing else" {
  with_server(() => {
    members = List.filled_by(10, number => sign_up("member{number}"))
    ranges = [
      only_salmon,
      only_salmon.replace("salmon", "tofu"),
      salmon_or_wagyu.replace("wagyu", "tofu"),
    ]
    var ends = List<Reply>(), estimates = List<List<Text>>()
    for would_buy in [false, true] {
      study = new_study(asking(two_fillings))
      for member in members { ends.push(switch_to_tofu(member, study, would_buy)) }

      results = admin().get("{study}/results")
      expect verdicts(results, "buy_tests") == if would_buy { [0, 10, 0, 0] } else { [10, 0, 0, 0] }
      expect results.json_at("buy_hit_rate") == if would_buy { "0.0000" } else { "1.0000" }
      expect verdicts(results, "tests") == [0, 0, 0, 10]
      estimates.push(ranges.map(range => admin().post("{study}/shares", range).body))
    }

    expect estimates[0] == estimates[1] and estimates[0].all(body => body.contains("no_purchase"))
    expect ends.all(end => end.body == ends[0].body) and ends[0].contains("would_pay")
    worths = json.decode<Map<Text, F64>>(ends[0].json_at("worths.filling"))
    expect worths.values().sum().abs() <= 0.01
  })
}

fn first_in_alphabet(reply: Reply) -> Text {
  is_a_first = reply.text_at("pair.a.options.filling") < reply.text_at("pair.b.options.filling")
  if is_a_first { "a" } else { "b" }
}

test "with three lunches and six tests, each member has one purchase to be judged on" {
  with_server(() => {
    sent = three_fillings.replace("wagyu", "beef").replace(`"test_pairs": 1`, `"test_pairs": 6`)
    study = new_study(asking(sent))
    for number in 0..10 {
      member = sign_up("member{number}")
      var reply = exclude(member, study, [])
      for pair in 1..=7 {
        would_buy = (number >> (pair / 2)) % 2 == 0
        reply = choose(member, study, pair, first_in_alphabet(reply), would_buy)
      }
    }

    results = admin().get("{study}/results")
    (buying, choosing) = (verdicts(results, "buy_tests"), verdicts(results, "tests"))
    expect buying[..3].sum() == 10 and buying[3] == 50
    expect choosing[..3].sum() == 20 and choosing[3] == 40
  })
}

// Chooses the lunch that isn't on this side, says that she would buy it, and takes that back.
fn slip_past(member: TestClient, study: Str, asked: Reply, side: Str) -> Reply {
  pair = asked.int_at("pair.number")
  _ = choose(member, study, pair, if side == "a" { "b" } else { "a" }, would_buy: true)
  reply = take_back(member, study, pair + 1)
  expect reply.status() == 200
  reply
}

test "a learning answer that was taken back counts for nothing" {
  with_server(() => {
    members = List.filled_by(10, number => sign_up("member{number}"))
    ranges = [
      only_salmon,
      only_salmon.replace("salmon", "tofu"),
      salmon_or_wagyu.replace("wagyu", "tofu"),
    ]

    var ends = List<Reply>(), totals = List<List<Text>>()
    for slips in [false, true] {
      study = new_study(asking(two_fillings.replace(`: 4,`, `: 1,`)))
      for member in members {
        first = exclude(member, study, [])
        if slips { _ = slip_past(member, study, first, loving("salmon", first)) }
        ends.push(finish(member, study, reply => loving("salmon", reply), would_buy: false))
      }

      expect counts_of(admin(), study) == [10, 10, 10, 10]
      totals.push(ranges.flat_map(range => totals_of(admin(), study, range)))
    }

    expect ends.all(end => end.body == ends[0].body) and ends[0].contains("would_pay")
    expect totals[0] == totals[1] and totals[0].count(total => total.contains("no_purchase")) == 3
  })
}

test "a test that was taken back isn't judged, and doesn't make a later one a repeat" {
  with_server(() => {
    sent = three_fillings.replace("wagyu", "beef").replace(`"test_pairs": 1`, `"test_pairs": 2`)
    study = new_study(asking(sent))
    for number in 0..10 {
      member = sign_up("member{number}")
      first = exclude(member, study, [])
      tested = choose(member, study, 1, first_in_alphabet(first), would_buy: true)
      _ = slip_past(member, study, tested, first_in_alphabet(tested))
      _ = finish(member, study, reply => first_in_alphabet(reply), would_buy: true)
    }

    results = admin().get("{study}/results")
    (choosing, buying) = (verdicts(results, "tests"), verdicts(results, "buy_tests"))
    expect choosing[..3].sum() == 20 and choosing[3] == 0
    expect buying[..3].sum() == 10 and buying[3] == 10
  })
}

test "raising a price ten at a time never raises its share, or lowers no_purchase" {
  set_time_limit(20m)
  study = four_feature_study(ask_to_buy: true)
  var rng = random.new(1)
  (respondents, _) = survey_crowd(study, Crowd { ..usual_crowd, would_pay: 400.0 }, 2_000, edit rng)
  var shares_seen = List<Fraction>(), refusals = List<Fraction>()
  for price in 398..=698 by 10 {
    lunches = ([Lunch { ..three_lunches[0], price }] + three_lunches[1..]).map(lunch => {
      NamedLunch { options: wording.name_options(study.design, lunch), price: lunch.price }
    })

    reply = shares_among(respondents, study, Proposal { lunches })
    no_purchase = reply.no_purchase else panic("the study asks")
    expect reply.lunches.sum(lunch => lunch.share) + reply.unserved + no_purchase == 1
    shares_seen.push(reply.lunches[0].share)
    refusals.push(no_purchase)
  }

  for step in 1..=30 {
    expect shares_seen[step] <= shares_seen[step - 1] + 0.0001
    expect refusals[step] >= refusals[step - 1] - 0.0001
  }

  expect shares_seen[30] < shares_seen[0] and refusals[30] > refusals[0]
}

// Draws studies as a planner would send them, and compares what people read with what was sent. It
// works in names throughout, and shares no code or types with the server.
import json { Json }
import random { Rng }
import server/scenarios { Reply, TestClient }
import ./scenes { admin, choose, exclude, sign_up, take_survey, with_server }

with scenarios

// Each row is one food, in the ways that people might type it. The last differ in how é is encoded.
const pantry: List<List<Text>> = [
  ["egg", "Egg", " EGG "],
  ["eggplant", "Eggplant"],
  ["soy", "soy\u{3000}"],
  ["えび"],
  ["p\u{e2}t\u{e9}", "PA\u{302}TE\u{301}"],
]

// Features share these with each other and with the pantry, so that a name could be taken for
// another.
const words: List<Text> = ["egg", "plain", "large", "Rice \"B\"", "1"]

fn food_of(spelling: Str) -> Int {
  pantry.find_where(row => row.has(spelling)) else panic("it's from the pantry")
}

fn some_foods(most: Int, edit rng: Rng) -> List<Text> {
  List.filled_by(rng.between(0, most), _ => {
    row = pantry[rng.below(pantry.size)]
    row[rng.below(row.size)]
  })
}

data SentOption { name: Text, ingredients: List<Text> }
data SentFeature { name: Text, options: List<SentOption> }
data SentBan { options: Map<Text, Text>, price_below: Int? }

data SentStudy is Json {
  title: Text = "Drawn",
  features: List<SentFeature>,
  prices: List<Int>,
  impossible: List<SentBan>,
  learning_pairs: Int = 3,
  test_pairs: Int = 2,
  points: Int = 1,
}

data ReadLunch is Json { options: Map<Text, Text>, price: Int }

fn random_study(edit rng: Rng) -> SentStudy {
  features = rng.sample(words, rng.between(1, 3)).map(name => SentFeature {
    name,
    options: rng.sample(words, rng.between(1, 4))
      .map(option => SentOption { name: option, ingredients: some_foods(2, edit rng) }),
  })

  impossible = List.filled_by(rng.below(4), _ => SentBan {
    options: random_options(rng.sample(features, rng.between(1, features.size)), edit rng),
    price_below: if rng.chance(0.5) { rng.choice([400, 401, 500, 600]) } else { none },
  })

  SentStudy { features, prices: rng.sample([400, 500, 600], rng.between(1, 3)), impossible }
}

fn random_options(features: [SentFeature], edit rng: Rng) -> Map<Text, Text> {
  var options = Map<Text, Text>()
  for feature in features {
    options[feature.name] = feature.options[rng.below(feature.options.size)].name
  }

  options
}

fn SentStudy.every_lunch(self) -> List<ReadLunch> {
  var lunches = @prices.map(price => ReadLunch { options: Map(), price })
  for feature in @features {
    lunches = lunches.flat_map(lunch => feature.options.map(option => {
      var longer = copy lunch
      longer.options[feature.name] = option.name
      longer
    }))
  }

  lunches
}

fn SentStudy.bans(self, lunch: ReadLunch) -> Bool {
  @impossible.any(ban => {
    ban.options.all((feature, option) => lunch.options.get(feature) == option)
      and lunch.price < (ban.price_below else 9999)
  })
}

fn SentStudy.foods_in(self, lunch: ReadLunch) -> Set<Int> {
  var foods = Set<Int>()
  for feature in @features {
    for option in feature.options {
      if lunch.options.get(feature.name) == option.name {
        foods.add_all(foods_of(option.ingredients))
      }
    }
  }

  foods
}

fn foods_of(spellings: [Text]) -> Set<Int> { Set.of(spellings.map(spelling => food_of(spelling))) }

fn SentStudy.lunches_without(self, foods: Set<Int>) -> List<ReadLunch> {
  @every_lunch().filter(lunch => not @bans(lunch) and not @foods_in(lunch).has_any(foods))
}

// She's shown two of the lunches that she may be, whenever there are two.
fn expect_right_pair(sent: SentStudy, excluded: Set<Int>, reply: Reply) {
  allowed = sent.lunches_without(excluded)
  expect foods_of(json.decode<List<Text>>(reply.json_at("exclude"))) == excluded
  expect reply.text_at("status") == if allowed.size < 2 { "too_few_lunches" } else { "asking" }
  if allowed.size < 2 { return }

  expect reply.json_at("pair.a") != reply.json_at("pair.b")
  for side in ["a", "b"] {
    lunch = json.decode<ReadLunch>(reply.json_at("pair.{side}"))
    expect allowed.has(lunch)
    expect foods_of(json.decode<List<Text>>(reply.json_at("pair.{side}.ingredients")))
      == sent.foods_in(lunch)
  }
}

data SentRange is Json { lunches: List<ReadLunch> }

// Every respondent excluded these foods.
fn expect_right_shares(sent: SentStudy, excluded: Set<Int>, ask: fn(Text) -> Reply, edit rng: Rng) {
  // An analyst may name the features in any order.
  proposals =
    SentStudy { ..sent, features: rng.sample(sent.features, sent.features.size) }.every_lunch()
  for lunch in rng.sample(proposals.filter(lunch => sent.bans(lunch)), 3) {
    expect ask(json.encode(SentRange { lunches: [lunch] })).text_at("error") == "impossible"
  }

  lunches = rng.sample(proposals.filter(lunch => not sent.bans(lunch)), 3)
  reply = ask(json.encode(SentRange { lunches }))
  is_excluded = lunches.map(lunch => sent.foods_in(lunch).has_any(excluded))
  expect reply.json_at("unserved") == if is_excluded.has(false) { "0.0000" } else { "1.0000" }
  for at, lunch in lunches {
    expect json.decode<ReadLunch>(reply.json_at("lunches.{at}")) == lunch
    if is_excluded[at] { expect reply.json_at("lunches.{at}.share") == "0.0000" }
  }
}

// Ann takes the survey, and changes her exclusions as she goes. Nine others make up her ten, with
// the exclusions that she ended on, and then a range is proposed for them.
fn try_study(
  sent: SentStudy,
  boss: TestClient,
  ann: TestClient,
  others: [TestClient],
  edit rng: Rng,
) {
  published = boss.post("/studies", json.encode(sent))
  expect published.status() == if sent.lunches_without(Set()).size < 2 { 400 } else { 201 }
  if published.status() == 400 { return }

  study = "/studies/{published.text_at("id")}"
  var listed = Set<Int>(), excluded = Set<Int>()
  for lunch in sent.every_lunch() { listed.add_all(sent.foods_in(lunch)) }

  var reply = exclude(ann, study, [])
  while reply.text_at("status") != "complete" {
    expect_right_pair(sent, excluded, reply)
    if reply.text_at("status") == "asking" and rng.chance(0.6) {
      reply =
        choose(ann, study, reply.int_at("pair.number"), if rng.chance(0.5) { "a" } else { "b" })
      continue
    }

    names = some_foods(2, edit rng)
    is_known = listed.has_all(foods_of(names))
    expect exclude(ann, study, names).status() == if is_known { 200 } else { 400 }
    if is_known { excluded = foods_of(names) }
    reply = ann.get("{study}/survey")
  }

  hers = json.decode<List<Text>>(reply.json_at("exclude"))
  for other in others { _ = take_survey(other, study, hers, _ => "a") }

  expect_right_shares(sent, excluded, lunches => boss.post("{study}/shares", lunches), edit rng)
}

test "in any study, what people read agrees with the names that were sent" (seed: u32) {
  set_time_limit(120s)
  with_server(() => {
    (boss, ann) = (admin(), sign_up("ann"))
    others = List.filled_by(9, number => sign_up("other{number}"))
    var rng = random.new(seed)
    for _ in 0..8 {
      try_study(random_study(edit rng), boss, ann, others, edit rng)
    }
  })
}

// Some letters take far longer to match than others. The last stands for 18.
test "a study with the most ingredients, in any script, can be published and all excluded" {
  set_time_limit(120s)
  letter = each("e", "\u{c9}", "ｴ", "\u{fdfa}")
  features = List.filled_by(10, feature => SentFeature {
    name: "{feature}",
    options: List.filled_by([20, 20, 20, 20, 6].get(feature) else 1, option => SentOption {
      name: "{option}",
      ingredients: List.filled_by(30, at => {
        "{feature}{option.zero_pad(2)}{at.zero_pad(2)}{letter.repeat(75)}"
      }),
    }),
  })

  sent = SentStudy { features, prices: [500], impossible: [] }
  with_server(() => {
    published = admin().post("/studies", json.encode(sent))
    expect published.status() == 201
    everything = json.decode<List<Text>>(published.json_at("ingredients"))
    reply = exclude(sign_up("ann"), "/studies/{published.text_at("id")}", everything)
    expect reply.status() == 200 and reply.int_at("exclude.size") == 2_730
  })
}

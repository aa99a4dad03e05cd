import tasks
import server/scenarios { Reply, TestClient, kill, stored_rows, wait }
import ./scenes {
  admin, asking, bento, choose, exclude, finish, loving, new_study, short_bento, sign_up,
  spring_bento, start_as, take_back, take_survey, with_server,
}

with scenarios

fn shows(reply: Reply, word: Str) -> Bool { reply.json_at("pair").contains(word) }

test "a member starts a survey, and sees the same pair until she answers" {
  with_server(() => {
    (ann, study) = (sign_up("ann"), new_study())
    expect ann.get("{study}/survey").status() == 404
    started = exclude(ann, study, [])
    expect started.text_at("status") == "asking" and started.int_at("pair.number") == 1
    expect ann.get("{study}/survey").body == started.body
    expect exclude(ann, study, []).body == started.body
    expect sign_up("bo").get("{study}/survey").status() == 404
    expect admin().get("{study}/survey").status() == 404
    expect exclude(ann, "/studies/missing", []).status() == 404
  })
}

test "an exclusion covers every spelling of its ingredient" {
  with_server(() => {
    (ann, study) = (sign_up("ann"), new_study())
    expect ann.get(study).json_at("ingredients")
      == `["salmon","Shrimp","wheat","beef","soy","egg","pork"]`
    for _ in 0..10 {
      _ = exclude(ann, study, [])
      reply = exclude(ann, study, [" SHRIMP"])
      expect reply.json_at("exclude") == `["Shrimp"]`
      expect not shows(reply, "tempura") and not shows(reply, "shumai")
    }
  })
}

test "an exclusion covers a spelling that differs in width, spacing or what can't be seen" {
  (excluded, other) = each(
    ("エビ", "ｴﾋﾞ"),
    ("egg", "ｅｇｇ"),
    ("egg", "egg\u{200b}"),
    ("soy sauce", "soy\u{a0}sauce"),
    ("soy sauce", "soy  sauce"),
  )

  with_server(() => {
    study = new_study(bento.replace("Shrimp", excluded).replace("shrimp", other))
    ann = sign_up("ann")
    expect exclude(ann, study, [excluded]).status() == 200
    _ = finish(ann, study, reply => {
      expect not shows(reply, "tempura") and not shows(reply, "shumai")
      "a"
    })
  })
}

// Namul has the first of these ingredients, and karaage the second.
fn namul_and_karaage(first: Str, second: Str) -> Text {
  `
    {
      "title": "Fillings", "prices": [500], "points": 1,
      "features": [{"name": "filling", "options": [
        {"name": "namul", "ingredients": [FIRST]},
        {"name": "karaage", "ingredients": [SECOND]},
        {"name": "plain", "ingredients": []}]}]
    }
    `
    .replace("FIRST", json.quote(first))
    .replace("SECOND", json.quote(second))
}

test "names that differ in spaces, control characters, an i or an apostrophe are one ingredient" {
  (first, second) = each(
    ("ごま油", "ごま 油"),
    ("soy sauce", "soysauce"),
    ("soy sauce", "soy\u{200b}sauce"),
    ("egg", "egg\u{0}"),
    ("egg", "egg\u{7f}"),
    ("FINDIK", "fındık"),
    ("İNCİR", "incir"),
    ("cow's milk", "cow’s milk"),
  )

  with_server(() => {
    study = new_study(namul_and_karaage(first, second))
    for at, name in [first, second] {
      reply = exclude(sign_up("member{at}"), study, [name])
      expect reply.text_at("status") == "too_few_lunches"
    }

    expect admin().get(study).int_at("ingredients.size") == 1
  })
}

test "a longer name or a synonym is another ingredient" {
  (first, second) = each(("egg", "eggplant"), ("shrimp", "prawn"))
  with_server(() => {
    study = new_study(namul_and_karaage(first, second))
    reply = exclude(sign_up("ann"), study, [first])
    expect shows(reply, "karaage") and shows(reply, "plain")
  })
}

test "a list of foods in one name is one ingredient" {
  with_server(() => {
    study = new_study(`
      {
        "title": "Fillings", "prices": [500], "points": 1,
        "features": [{"name": "filling", "options": [
          {"name": "omelet", "ingredients": ["egg"]},
          {"name": "quiche", "ingredients": ["egg, milk"]},
          {"name": "plain", "ingredients": []}]}]
      }
      `)

    ann = sign_up("ann")
    expect ann.get(study).json_at("ingredients") == `["egg","egg, milk"]`
    reply = exclude(ann, study, ["egg"])
    expect shows(reply, "quiche") and shows(reply, "plain")

    refusal = exclude(ann, study, ["milk"])
    expect refusal.status() == 400 and refusal.text_at("error") == "unknown_name"
    expect refusal.text_at("field") == "milk"
  })
}

test "sending the same ingredients again changes nothing, even once her survey is complete" {
  with_server(() => {
    (ann, study) = (sign_up("ann"), new_study(spring_bento))
    first = exclude(ann, study, ["shrimp", "wheat"])
    expect first.int_at("pair.number") == 1
    expect exclude(ann, study, ["WHEAT", "shrimp", "shrimp"]).body == first.body

    last = finish(ann, study, _ => "a")
    again = exclude(ann, study, ["wheat", "shrimp"])
    expect again.status() == 200 and again.text_at("status") == "complete"
    expect again.body == last.body and balance(ann) == 50
    expect is_conflict(exclude(ann, study, ["shrimp"]), "complete")
  })
}

test "exclusions that are missing or misspelled are refused" {
  with_server(() => {
    (ann, study) = (sign_up("ann"), new_study())
    expect ann.put("{study}/survey", `{}`).status() == 400
    reply = exclude(ann, study, ["egg", "prawn"])
    expect reply.status() == 400 and reply.text_at("field") == "prawn"
    expect ann.get("{study}/survey").status() == 404
  })
}

test "exclusions that are longer than any study's are refused before they're matched" {
  with_server(() => {
    (ann, study) = (sign_up("ann"), new_study())
    for names in [["a" + "\u{301}\u{323}".repeat(990_000)], List.filled(6_001, Text("egg"))] {
      reply = exclude(ann, study, names)
      expect reply.status() == 400 and reply.text_at("error") == "bad_request"
    }

    expect exclude(ann, study, List.filled(6_000, "egg".pad_end(80))).status() == 200
  })
}

test "exclusions that leave no pair are kept, and the survey waits" {
  with_server(() => {
    (ann, study) = (sign_up("ann"), new_study())
    _ = exclude(ann, study, [])
    _ = exclude(ann, study, ["salmon", "shrimp", "beef", "soy"])
    expect ann.get("{study}/survey").text_at("status") == "too_few_lunches"
    expect not ann.get("{study}/survey").contains(`"pair"`)

    reply = exclude(ann, study, ["salmon", "shrimp", "beef"])
    expect reply.text_at("pair.a.options.filling") == "tofu"
    expect reply.text_at("pair.b.options.filling") == "tofu"
  })
}

test "a retry isn't sent a pair from before she changed her exclusions" {
  with_server(() => {
    (ann, study) = (sign_up("ann"), new_study())
    keyed = ann.with_header("idempotency-key", "k")
    all_but_tofu: List<Text> = ["salmon", "shrimp", "beef"]
    expect shows(exclude(keyed, study, all_but_tofu), "soy")
    _ = exclude(ann, study, ["soy"])
    expect exclude(keyed, study, all_but_tofu).status() == 409
    expect ann.get("{study}/survey").json_at("exclude") == `["soy"]`
  })
}

test "a closed study takes no new members" {
  with_server(() => {
    (ann, study) = (sign_up("ann"), new_study())
    _ = exclude(ann, study, [])
    _ = admin().post("{study}/close", "")
    expect exclude(sign_up("bo"), study, []).text_at("error") == "closed"
    expect exclude(ann, study, ["egg"]).status() == 200
    expect finish(ann, study, _ => "a").text_at("status") == "complete"
  })
}

test "a member answers to the end, and then sees what each option is worth to her" {
  with_server(() => {
    (ann, study) = (sign_up("ann"), new_study())
    expect not exclude(ann, study, ["beef"]).contains("worths")
    last = finish(ann, study, reply => loving("tofu", reply))
    expect last.int_at("answered") == 15 and last.int_at("total") == 15
    worths = json.decode<Map<Text, Money>>(last.json_at("worths.filling"))
    expect worths.keys() == ["salmon", "tempura", "tofu"]
    expect worths.entry_list().max_by(entry => entry.value)?.key == "tofu"

    expect choose(ann, study, 15, "a").text_at("error") == "complete"
    expect exclude(ann, study, []).text_at("error") == "complete"
    expect ann.get("{study}/survey").body == last.body
  })
}

test "an answer only counts for the pair that's being asked about" {
  with_server(() => {
    (ann, study) = (sign_up("ann"), new_study())
    expect choose(ann, study, 1, "a").status() == 404
    _ = exclude(ann, study, [])
    expect choose(ann, study, 1, "neither").status() == 400
    expect choose(ann, study, 2, "a").text_at("error") == "wrong_pair"
    expect choose(ann, study, 1, "a").int_at("answered") == 1
    expect choose(ann, study, 1, "b").text_at("error") == "wrong_pair"

    // A change of exclusions replaces pair 2, and keeps her answer.
    expect exclude(ann, study, ["egg"]).int_at("answered") == 1
    expect choose(ann, study, 2, "a").text_at("error") == "wrong_pair"
    expect choose(ann, study, 3, "a").int_at("answered") == 2

    _ = exclude(ann, study, ["salmon", "shrimp", "beef", "soy"])
    expect choose(ann, study, 5, "a").text_at("error") == "wrong_pair"
  })
}

test "an answer that races with an exclusion never brings the ingredient back" {
  with_server(() => {
    (ann, study) = (sign_up("ann"), new_study())
    _ = exclude(ann, study, [])
    _ = simulate(
      only: [],
      () => tasks.all(
        () => choose(ann, study, 1, "a"),
        () => exclude(ann, study, ["salmon", "shrimp", "beef"]),
      ),
    )

    for side in ["a", "b"] {
      expect ann.get("{study}/survey").text_at("pair.{side}.options.filling") == "tofu"
    }
  })
}

fn balance(member: TestClient) -> Int { member.get("/points").int_at("total") }

test "every completed survey earns its points, whatever she chose" {
  with_server(() => {
    (study, ann, bo, cy) = (new_study(), sign_up("ann"), sign_up("bo"), sign_up("cy"))
    _ = exclude(ann, study, [])
    expect choose(ann, study, 1, "a").status() == 200 and balance(ann) == 0
    expect finish(ann, study, _ => "a").int_at("points") == 50 and balance(bo) == 0

    // Bo always pays more, and Cy has so few lunches that her pairs repeat.
    _ = take_survey(bo, study, [], reply => if loving("", reply) == "a" { "b" } else { "a" })
    _ = take_survey(cy, study, ["salmon", "shrimp", "soy", "egg"], _ => "b")
    expect [ann, bo, cy].map(member => balance(member)) == [50, 50, 50]

    second = new_study(bento.replace(`"points": 50`, `"points": 7`))
    _ = take_survey(ann, second, [], _ => "b")
    kill()
    scenarios.start([])
    expect balance(ann) == 57 and ann.get("/points").int_at("awards.size") == 2
  })
}

// Returns the path of a study of two pairs, in which each of these members has answered the first.
fn nearly_complete(members: [TestClient]) -> Text {
  study = new_study(short_bento())
  for member in members {
    _ = exclude(member, study, ["soy"])
    expect choose(member, study, 1, "a").status() == 200
  }

  study
}

test "when members send their last answers twice at once, each is paid once" {
  with_server(() => {
    members = [sign_up("ann"), sign_up("bo")]
    study = nearly_complete(members)
    statuses = simulate(only: [], () => {
      tasks.map_index(4, i => choose(members[i / 2], study, 2, ["a", "b"][i % 2]).status())
    })

    expect statuses[..2].sorted() == [200, 409] and statuses[2..].sorted() == [200, 409]
    expect members.map(member => balance(member)) == [50, 50]
  })
}

test "whatever fails during the last answer, a retry leaves her paid once" {
  with_server(() => {
    ann = sign_up("ann")
    study = nearly_complete([ann])
    reply = simulate(() => choose(ann, study, 2, "a"))

    is_complete = ann.get("{study}/survey").text_at("status") == "complete"
    if reply.end is :status(200) { expect is_complete }
    expect balance(ann) == if is_complete { 50 } else { 0 }
    expect choose(ann, study, 2, "a").status() == if is_complete { 409 } else { 200 }
    expect balance(ann) == 50
  })
}

test "a member who leaves takes her surveys and points with her" {
  with_server(() => {
    ann = sign_up("ann")
    _ = choose(ann, nearly_complete([ann]), 2, "a")
    expect stored_rows("surveys").size == 1 and stored_rows("awards").size == 1
    expect ann.delete("/me").status() == 204
    wait(1m)
    expect stored_rows("surveys").is_empty() and stored_rows("awards").is_empty()
  })
}

// Chooses the first lunch of pair 1, and sends this JSON as `would_buy`.
fn say(member: TestClient, study: Str, would_buy: Str) -> Reply {
  member.post("{study}/survey/answers", "\{\"pair\":1,\"choice\":\"a\",\"would_buy\":{would_buy}}")
}

test "in a study that asks, an answer has to say whether she would buy" {
  with_server(() => {
    (ann, study) = (sign_up("ann"), new_study(asking(spring_bento)))
    expect ann.get(study).json_at("ask_to_buy") == "true"
    started = exclude(ann, study, [])
    for pair in [1, 2] {
      missing = choose(ann, study, pair, "a")
      expect missing.status() == 400 and missing.text_at("field") == "would_buy"
    }

    for unfit in [`"yes"`, `"true"`, "1", "null"] { expect say(ann, study, unfit).status() == 400 }
    expect ann.get("{study}/survey").body == started.body
    expect started.int_at("pair.number") == 1 and started.int_at("answered") == 0

    reply = say(ann, study, "false")
    expect reply.int_at("pair.number") == 2 and not reply.contains("would_pay")

    // A test needs it too.
    for pair in 2..=12 { _ = choose(ann, study, pair, "a", would_buy: true) }
    expect choose(ann, study, 13, "a").status() == 400
    expect choose(ann, study, 13, "a", would_buy: true).int_at("answered") == 13
  })
}

test "in a study that doesn't ask, an answer can't say whether she would buy" {
  with_server(() => {
    (ann, study) = (sign_up("ann"), new_study(spring_bento))
    expect ann.get(study).json_at("ask_to_buy") == "false"
    started = exclude(ann, study, [])
    for sent in ["true", "false", "null"] { expect say(ann, study, sent).status() == 400 }
    expect choose(ann, study, 2, "a", would_buy: true).text_at("error") == "unknown_name"
    expect ann.get("{study}/survey").body == started.body
    expect not finish(ann, study, _ => "a").contains("would_pay")
  })
}

test "she sees what she would pay at the end, and it's more if she would buy" {
  with_server(() => {
    study = new_study(asking(spring_bento))
    amounts = [false, true].map(would_buy => {
      member = start_as("says_{would_buy}", study)
      last = finish(member, study, reply => {
        expect not reply.contains("would_pay")
        loving("", reply)
      }, would_buy)

      expect member.get("{study}/survey").body == last.body
      json.decode<Money>(last.json_at("would_pay"))
    })

    expect amounts[0] < 398 and amounts[1] > 598
  })
}

test "she earns the same points whether or not she would buy" {
  would_buy = each(false, true)
  with_server(() => {
    (ann, study) = (sign_up("ann"), new_study(asking(spring_bento)))
    _ = exclude(ann, study, [])
    expect finish(ann, study, _ => "a", would_buy).int_at("points") == 50 and balance(ann) == 50
  })
}

// Whether this reply asks the lunches of `earlier`, on the same sides, with these counts.
fn asks_again(reply: Reply, earlier: Reply, number: Int, answered: Int) -> Bool {
  reply.status() == 200
    and reply.int_at("pair.number") == number
    and reply.int_at("answered") == answered
    and ["pair.a", "pair.b"].all(side => reply.json_at(side) == earlier.json_at(side))
}

fn is_conflict(reply: Reply, code: Str) -> Bool {
  reply.status() == 409 and reply.text_at("error") == code
}

test "she takes back an answer, and is asked its pair again under a new number" {
  with_server(() => {
    (ann, study) = (sign_up("ann"), new_study(spring_bento))
    first = exclude(ann, study, [])
    _ = choose(ann, study, 1, "a")
    reply = take_back(ann, study, 2)
    expect asks_again(reply, first, number: 3, answered: 0)
    expect reply.body == first.body.replace(`"number":1`, `"number":3`)
    for pair in [1, 2] {
      expect is_conflict(choose(ann, study, pair, "a"), "wrong_pair")
    }

    next = choose(ann, study, 3, "b")
    expect next.int_at("pair.number") == 4 and next.int_at("answered") == 1
    expect asks_again(take_back(ann, study, 4), first, number: 5, answered: 0)
  })
}

test "an undo is refused unless it names her pair, and she has an answer to take back" {
  with_server(() => {
    (ann, study) = (sign_up("ann"), new_study(spring_bento))
    expect ann.post("{study}/survey/undo", `{}`).status() == 400
    expect take_back(ann, study, 1).status() == 404
    expect take_back(ann, "/studies/missing", 1).status() == 404
    _ = exclude(ann, study, [])
    expect is_conflict(take_back(ann, study, 1), "nothing_to_undo")

    second = choose(ann, study, 1, "a")
    third = choose(ann, study, 2, "b")
    for body in [`{}`, `{"pair":null}`, `{"pair":"3"}`, `{"pair":2.5}`, ""] {
      expect ann.post("{study}/survey/undo", body).status() == 400
    }

    for pair in [-1, 0, 2, 4] {
      expect is_conflict(take_back(ann, study, pair), "wrong_pair")
    }

    expect take_back(admin(), study, 3).status() == 404
    expect ann.get("{study}/survey").body == third.body

    reply = take_back(ann, study, 3)
    expect asks_again(reply, second, number: 4, answered: 1)
    expect is_conflict(take_back(ann, study, 3), "wrong_pair")
    expect is_conflict(take_back(ann, study, 4), "nothing_to_undo")
    expect ann.get("{study}/survey").body == reply.body
  })
}

test "she can take back a test after the study closes and the server restarts, and is paid once" {
  with_server(() => {
    (ann, study) = (sign_up("ann"), new_study(spring_bento))
    var asked = exclude(ann, study, [])
    for pair in 1..=13 { asked = choose(ann, study, pair, "a") }
    _ = choose(ann, study, 14, "b")
    expect admin().post("{study}/close", "").status() == 204
    kill()
    scenarios.start([])

    expect asks_again(take_back(ann, study, 15), asked, number: 16, answered: 13)
    _ = choose(ann, study, 16, "a")
    last = choose(ann, study, 17, "a")
    expect last.text_at("status") == "complete" and last.int_at("points") == 50
    for pair in [17, 1] { expect is_conflict(take_back(ann, study, pair), "complete") }
    expect ann.get("{study}/survey").body == last.body
    expect balance(ann) == 50 and ann.get("/points").int_at("awards.size") == 1
  })
}

test "an undo never brings back an ingredient that she has since excluded" {
  (earlier, side) = (each(0, 12), each("a", "b"))
  with_server(() => {
    (ann, study) = (sign_up("ann"), new_study())
    var asked = exclude(ann, study, [])
    for pair in 1..=earlier { asked = choose(ann, study, pair, "a") }
    _ = choose(ann, study, earlier + 1, "a")
    ingredient = asked.text_at("pair.{side}.ingredients.0")
    _ = exclude(ann, study, [ingredient])

    reply = take_back(ann, study, earlier + 3)
    expect reply.int_at("answered") == earlier and reply.int_at("pair.number") == earlier + 4
    expect not shows(reply, ingredient)
    expect is_conflict(take_back(ann, study, earlier + 4), "nothing_to_undo")
    expect finish(ann, study, _ => "a").int_at("points") == 50
  })
}

test "a change of exclusions neither takes away her undo nor gives her another" {
  with_server(() => {
    (ann, study) = (sign_up("ann"), new_study())
    first = exclude(ann, study, ["egg"])
    _ = choose(ann, study, 1, "a")
    _ = exclude(ann, study, ["salmon", "shrimp", "beef", "soy"])
    for pair in [2, 3] {
      expect is_conflict(take_back(ann, study, pair), "wrong_pair")
    }

    _ = exclude(ann, study, [])
    reply = take_back(ann, study, 4)
    expect asks_again(reply, first, number: 5, answered: 0)
    kill()
    scenarios.start([])
    expect ann.get("{study}/survey").body == reply.body

    _ = exclude(ann, study, ["egg"])
    expect is_conflict(take_back(ann, study, 6), "nothing_to_undo")
  })
}

test "a pair that differs only in price is asked again, though she has since widened her menu" {
  with_server(() => {
    study = new_study(`
      {
        "title": "Fillings", "prices": [400, 500], "points": 1,
        "features": [{"name": "filling", "options": [
          {"name": "salmon", "ingredients": ["salmon"]},
          {"name": "tofu", "ingredients": ["soy"]}]}]
      }
      `)

    ann = sign_up("ann")
    first = exclude(ann, study, ["soy"])
    expect first.int_at("pair.number") == 1 and not shows(first, "tofu")
    expect shows(first, "400") and shows(first, "500")

    _ = choose(ann, study, 1, "a")
    widened = exclude(ann, study, [])
    expect widened.int_at("pair.number") == 3
    expect ["salmon", "tofu", "400", "500"].all(word => shows(widened, word))
    expect asks_again(take_back(ann, study, 3), first, number: 4, answered: 0)
  })
}

test "when members send an undo twice at once, each has one answer taken back" {
  with_server(() => {
    (members, study) = ([sign_up("ann"), sign_up("bo")], new_study())
    for member in members {
      _ = exclude(member, study, [])
      for pair in 1..=2 { _ = choose(member, study, pair, "a") }
    }

    statuses = simulate(only: [], () => {
      tasks.map_index(4, i => take_back(members[i / 2], study, 3).status())
    })

    expect statuses[..2].sorted() == [200, 409] and statuses[2..].sorted() == [200, 409]
    expect members.all(member => member.get("{study}/survey").int_at("answered") == 1)
  })
}

test "when an undo races with her last answer, just one of them counts" {
  with_server(() => {
    ann = sign_up("ann")
    study = nearly_complete([ann])
    (undone, answered) = simulate(only: [], () => {
      tasks.all(() => take_back(ann, study, 2), () => choose(ann, study, 2, "a"))
    })

    now = ann.get("{study}/survey")
    if undone.status() == 200 {
      expect is_conflict(answered, "wrong_pair") and now.body == undone.body and balance(ann) == 0
    } else {
      expect is_conflict(undone, "complete") and now.body == answered.body and balance(ann) == 50
    }
  })
}

test "whatever fails during an undo, a retry takes back just one answer, however late it comes" {
  with_server(() => {
    (ann, study) = (sign_up("ann"), new_study(spring_bento))
    _ = exclude(ann, study, [])
    second = choose(ann, study, 1, "a")
    _ = choose(ann, study, 2, "a")
    reply = simulate(() => take_back(ann, study, 3))

    is_undone = ann.get("{study}/survey").int_at("answered") == 1
    if reply.end is :status(200) { expect is_undone }
    expect take_back(ann, study, 3).status() == if is_undone { 409 } else { 200 }
    expect asks_again(ann.get("{study}/survey"), second, number: 4, answered: 1)

    next = choose(ann, study, 4, "b")
    expect is_conflict(take_back(ann, study, 3), "wrong_pair")
    expect ann.get("{study}/survey").body == next.body
  })
}

test "a retried undo isn't done again, or sent a pair from before she changed her exclusions" {
  with_server(() => {
    (ann, study) = (sign_up("ann"), new_study())
    keyed = ann.with_header("idempotency-key", "k")
    _ = exclude(ann, study, ["salmon", "shrimp", "beef"])
    _ = choose(ann, study, 1, "a")
    first = take_back(keyed, study, 2)
    _ = choose(ann, study, 3, "a")
    expect shows(first, "soy") and take_back(keyed, study, 2).body == first.body

    _ = exclude(ann, study, ["soy"])
    expect take_back(keyed, study, 2).status() == 409
    expect ann.get("{study}/survey").int_at("answered") == 1
  })
}

test "a member whose lunches all have one price still completes the survey" {
  with_server(() => {
    (ann, study) = (sign_up("ann"), new_study(spring_bento.replace("498, 598, 698", "598")))
    _ = exclude(ann, study, ["salmon", "shrimp"])
    last = finish(ann, study, reply => {
      expect ["small", "large"].all(portion => shows(reply, portion))
      for side in ["a", "b"] {
        expect reply.text_at("pair.{side}.options.filling") == "wagyu"
        expect reply.int_at("pair.{side}.price") == 598
      }

      "a"
    })

    expect last.int_at("answered") == 15 and balance(ann) == 50
  })
}

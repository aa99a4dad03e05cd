import json
import server/scenarios { anonymous }
import ./design { Feature, Option }
import ./scenes { admin, bento, hire, new_study, sign_up, spring_bento, with_server }

with scenarios

test "a planner publishes a study, and a member or an analyst can't" {
  with_server(() => {
    expect anonymous().post("/studies", bento).status() == 401
    expect sign_up("ann").post("/studies", bento).status() == 403
    expect hire("al", "analyst").post("/studies", bento).status() == 403
    reply = hire("pat", "planner").post("/studies", bento)
    expect reply.status() == 201
    expect reply.text_at("features.0.options.1.name") == "tempura"
    expect reply.json_at("impossible.0") == `{"options":{"filling":"wagyu"},"price_below":598}`
    expect reply.json_at("impossible.1") == `{"options":{"portion":"small","extra":"shumai"}}`
  })
}

test "a study with a mistake in it is refused" {
  with_server(() => {
    planner = admin()
    mistakes = [
      (`"name": "extra"`, `"name": "Filling "`),
      (`"name": "shumai"`, `"name": "omelet"`),
      (`"name": "shumai"`, `"name": " "`),
      (`, "ingredients": ["egg"]`, ""),
      ("[398, 498, 598, 698]", "[398, 698, 698]"),
      ("[398, 498, 598, 698]", "[0, 698]"),
      ("[398, 498, 598, 698]", "[]"),
      (`{"filling": "wagyu"}`, `{"filling": "waygu"}`),
      (`{"filling": "wagyu"}`, `{"main": "wagyu"}`),
      (`{"filling": "wagyu"}`, `{"filling": "wagyu", "filling": "tofu"}`),
      (`{"filling": "wagyu"}`, `{}`),
      (`"impossible"`, `"imposible"`),
      (`"title"`, `"ask_to_buy": "yes", "title"`),
    ]

    for (right, wrong) in mistakes {
      expect planner.post("/studies", bento.replace(right, wrong)).status() == 400
    }
  })
}

test "a study's pairs and points have to be within their limits" {
  with_server(() => {
    planner = admin()
    for terms in [
      `"points": 50, "learning_pairs": 0`,
      `"points": 50, "learning_pairs": 41`,
      `"points": 50, "test_pairs": 0`,
      `"points": 50, "test_pairs": 11`,
      `"points": -1`,
      `"points": 1000001`,
    ] {
      expect planner.post("/studies", spring_bento.replace(`"points": 50`, terms)).status() == 400
    }
  })
}

test "a study's options and prices can make a million lunches, and no more" {
  options = List.filled_by(10, at => Option { name: "{at}", ingredients: [] })
  features = List.filled_by(6, at => Feature { name: "{at}", options })
  sent = `{"title": "Many", "points": 1, "prices": [500], "features": FEATURES}`.replace(
    "FEATURES",
    json.encode(features),
  )

  with_server(() => {
    expect admin().post("/studies", sent).status() == 201
    expect admin().post("/studies", sent.replace("[500]", "[500, 600]")).status() == 400
  })
}

test "the list of studies starts empty, and has a study once however often it's closed" {
  with_server(() => {
    boss = admin()
    expect boss.get("/studies").body == `{"studies":[],"next":null}`
    expect [0, 201, 200].map(limit => boss.get("/studies?limit={limit}").status())
      == [400, 400, 200]

    study = new_study(spring_bento)
    for _ in 0..2 { expect boss.post("{study}/close", "").status() == 204 }
    listed = boss.get("/studies")
    expect listed.int_at("studies.size") == 1 and listed.json_at("next") == "null"
    expect listed.text_at("studies.0.title") == "Spring bento"
    expect listed.json_at("studies.0.open") == "false"
  })
}

test "members see the studies, newest first, and which are closed" {
  with_server(() => {
    (ann, spring) = (sign_up("ann"), new_study())
    _ = new_study(bento.replace("Spring", "Summer"))
    expect ann.post("{spring}/close", "").status() == 403
    expect admin().post("{spring}/close", "").status() == 204
    expect admin().post("/studies/missing/close", "").status() == 404
    expect ann.get(spring).json_at("open") == "false"

    first = ann.get("/studies?limit=1")
    expect first.text_at("studies.0.title") == "Summer bento"
    expect first.json_at("studies.0.open") == "true"
    second = ann.get("/studies?limit=1&from={first.text_at("next")}")
    expect second.text_at("studies.0.title") == "Spring bento"
  })
}

test "a study needs two lunches that can be made" {
  with_server(() => {
    no_small = bento.replace(`, "extra": "shumai"`, "")
    reply = admin().post(
      "/studies",
      no_small.replace(`{"filling": "wagyu"}, "price_below": 598`, `{"portion": "large"}`),
    )
    expect reply.status() == 400 and reply.text_at("error") == "too_few_lunches"
  })
}

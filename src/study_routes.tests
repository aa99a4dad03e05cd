import server/scenarios { anonymous }
import ./scenes { admin, bento, sign_up, with_server }

with scenarios

test "a planner publishes a study, and a member can't" {
  with_server(() => {
    expect anonymous().post("/studies", bento).status() == 401
    expect sign_up("ann").post("/studies", bento).status() == 403
    reply = admin().post("/studies", bento)
    expect reply.status() == 201
    expect reply.text_at("features.0.options.1.name") == "tempura"
  })
}

test "a study with a mistake in it is refused" {
  with_server(() => {
    planner = admin()
    mistakes = [
      (`"name": "extra"`, `"name": "Filling "`),
      (`"name": "shumai"`, `"name": "omelet"`),
      (`"name": "shumai"`, `"name": " "`),
      (`, "ingredients": ["egg"]`, ""),
      ("[398, 498, 598, 698]", "[398, 698, 698]"),
      ("[398, 498, 598, 698]", "[0, 698]"),
      ("[398, 498, 598, 698]", "[]"),
    ]

    for (right, wrong) in mistakes {
      expect planner.post("/studies", bento.replace(right, wrong)).status() == 400
    }
  })
}

// What the tests of the routes share. They run the real server on a simulated network, disk and
// clock.
import json
import server/scenarios { TestClient, anonymous, as_user }
import ./main

pub fn with_server(scene: fn()) {
  scenarios.run(main.main, settings: ["ADMIN_NAME=boss", "ADMIN_PASSWORD=boss password"], scene)
}

pub fn sign_up(name: Str) -> TestClient {
  as_user(name).with_login(anonymous().post("/join", "name={name}&password={name}+password", :form))
}

pub fn log_in(name: Str) -> TestClient {
  as_user(name)
    .with_login(anonymous().post("/login", "name={name}&password={name}+password", :form))
}

pub fn admin() -> TestClient { log_in("boss") }

pub const bento = `
  {
    "title": "Spring bento",
    "features": [
      {"name": "filling", "options": [
        {"name": "salmon", "ingredients": ["salmon"]},
        {"name": "tempura", "ingredients": ["Shrimp", "wheat"]},
        {"name": "wagyu", "ingredients": ["beef"]},
        {"name": "tofu", "ingredients": ["soy"]}]},
      {"name": "portion", "options": [
        {"name": "small", "ingredients": []},
        {"name": "large", "ingredients": []}]},
      {"name": "extra", "options": [
        {"name": "nothing", "ingredients": []},
        {"name": "omelet", "ingredients": ["egg"]},
        {"name": "shumai", "ingredients": ["shrimp", "pork"]}]}
    ],
    "prices": [398, 498, 598, 698],
    "impossible": [
      {"options": {"filling": "wagyu"}, "price_below": 598},
      {"options": {"portion": "small", "extra": "shumai"}}
    ]
  }
  `

// Returns the new study's path.
pub fn new_study(study: Str = bento) -> Text {
  reply = admin().post("/studies", study)
  expect reply.status() == 201
  "/studies/{reply.text_at("id")}"
}

// Signs someone up, and has the admin give them a role.
pub fn hire(name: Str, role: Str) -> TestClient {
  joined = anonymous().post("/join", "name={name}&password={name}+password", :form)
  body = json.object().put("role", role).finish()
  expect admin().put("/members/{joined.text_at("id")}/role", body).status() == 204
  as_user(name).with_login(joined)
}

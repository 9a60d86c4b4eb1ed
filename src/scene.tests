// What the tests of routes share. A scene runs the real server beside an empty database.
import json
import keys { FakeKeys }
import server/db { Schema }
import server/scenarios { Reply, TestClient, as_user }
import server/test_db
import ./database
import ./main

const admin_token: Str = "the admin's token for tests"

// The test database accepts any client, so its password is empty.
pub fn test_keys() -> FakeKeys {
  FakeKeys.with_keys([("DATABASE_URL", "".bytes), ("ADMIN_TOKEN", admin_token.bytes)])
}

pub fn with_server(scene: fn()) { test_db.run(main.main, database.Migrations.steps, scene) }

fn with_token(name: Str, token: Str) -> TestClient {
  as_user(name).with_header("authorization", "Bearer {token}")
}

pub fn warden() -> TestClient { with_token("admin", admin_token) }

pub fn add_person(name: Str, role: Str) -> TestClient {
  id = create("/accounts", json.object().put("name", name).put("role", role).finish())
  with_token(name, act("/accounts/{id}/token").text_at("token"))
}

// Sends a change that has to succeed.
pub fn act(path: Str, body: Str = "") -> ignorable Reply {
  reply = warden().post(path, body)
  expect reply.status() is 200..=204
  reply
}

pub fn create(path: Str, body: Str) -> Int { act(path, body).int_at("id") }

// Sends a change that has to be refused, and returns the code that says why.
pub fn refusal(path: Str, body: Str = "") -> Text {
  reply = warden().post(path, body)
  expect reply.status() == 409
  reply.text_at("code")
}

pub fn add_room(name: Str, kind: Str) -> Int {
  create("/rooms", json.object().put("name", name).put("kind", kind).finish())
}

// Helpers for the tests that run the real server on a simulated network, disk and clock.
import json
import server/scenarios { Reply, TestClient, as_user }

const staff_token = "a-token-for-recovery-staff"

pub const staff_setting = "STAFF_TOKENS=rosa:{staff_token}"

pub fn with_key(name: Str, key: Str) -> TestClient {
  as_user(name).with_header("authorization", "Bearer {key}")
}

pub fn staff() -> TestClient { with_key("rosa", staff_token) }

pub fn try_register(name: Str) -> Reply {
  staff().post("/systems", json.object().put("name", name).finish())
}

// Returns a client that has the new system's key and name.
pub fn register(name: Str) -> TestClient { with_key(name, try_register(name).text_at("key")) }

pub fn refusal(reply: Reply) -> Text { "{reply.status()} {reply.text_at("error")}" }

// Uploads a backup of the system that `client` is named after.
pub fn upload(client: TestClient, sent: Str, received: Str, contents: [u8] = "contents") -> Reply {
  path = "/systems/{client.name}/backups?sent={sent}&received={received}"
  client.call_with_bytes("POST", path, contents)
}

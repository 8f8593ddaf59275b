// Helpers for the tests that run the real server on a simulated network, disk and clock.
import json { Json }
import server/scenarios { Reply, TestClient, as_user }
import ./main

const staff_token = "a-token-for-recovery-staff"
const staff_setting = "STAFF_TOKENS=rosa:{staff_token}"

// Runs the steps against a fresh vault, whose folder is `data`.
pub fn with_server(steps: fn()) { scenarios.run(main.main, settings: [staff_setting], steps) }

pub fn with_quota(bytes: Int, steps: fn()) {
  scenarios.run(main.main, settings: [staff_setting, "SYSTEM_QUOTA={bytes}"], steps)
}

pub fn with_key(name: Str, key: Str) -> TestClient {
  as_user(name).with_header("authorization", "Bearer {key}")
}

pub fn staff() -> TestClient { with_key("rosa", staff_token) }

pub fn try_register(name: Str) -> Reply {
  staff().post("/systems", json.object().put("name", name).finish())
}

// Returns a client that has the new system's key and name.
pub fn register(name: Str) -> TestClient { with_key(name, try_register(name).text_at("key")) }

pub fn refusal(reply: Reply) -> Text { "{reply.status()} {reply.text_at("error")}" }

// Uploads a backup of the system that `client` is named after. If `restore` is none, the request
// leaves it out.
pub fn upload(
  client: TestClient,
  sent: Str,
  received: Str,
  contents: [u8] = "contents",
  restore: Int? = none,
) -> Reply {
  var path = "/systems/{client.name}/backups?sent={sent}&received={received}"
  if restore is some(number) { path += "&restore={number}" }
  client.call_with_bytes("POST", path, contents)
}

// Gives three systems two backups each, and returns purchasing's client. The stockroom's newest has
// orders that purchasing's never sent, and payroll's newest has what the stockroom sent after
// those.
pub fn set_up_hospital() -> TestClient {
  purchasing = register("purchasing")
  (stockroom, payroll) = (register("stockroom"), register("payroll"))
  replies = [
    upload(purchasing, "stockroom:4", "", "purchasing on Monday"),
    upload(stockroom, "payroll:2", "purchasing:4", "stockroom on Monday"),
    upload(payroll, "", "stockroom:1", "payroll on Monday"),
    upload(purchasing, "stockroom:10", "", "purchasing on Tuesday"),
    upload(stockroom, "payroll:5", "purchasing:12", "stockroom on Tuesday"),
    upload(payroll, "", "stockroom:5", "payroll on Tuesday"),
  ]

  expect replies.all(reply => reply.status() == 201)
  purchasing
}

// Purchasing backs up three times, and the stockroom seven times over the same 30 orders. Returns
// their clients.
pub fn set_up_orders() -> (TestClient, TestClient) {
  (purchasing, stockroom) = (register("purchasing"), register("stockroom"))
  for sent in [10, 20, 30] {
    expect upload(purchasing, "stockroom:{sent}", "", "sent {sent}").status() == 201
  }

  for received in [5, 10, 15, 20, 25, 28, 30] {
    expect upload(stockroom, "", "purchasing:{received}", "received {received}").status() == 201
  }

  expect chosen() == "purchasing 3, stockroom 7"
  (purchasing, stockroom)
}

// Names the backups in one of a reply's lists, as in "payroll 1, purchasing 2".
pub fn named_in(reply: Reply, list: Str) -> Text { names_in(reply, list).join(", ") }

pub fn names_in(reply: Reply, list: Str) -> List<Text> {
  List.filled_by(reply.int_at("{list}.size"), at => {
    "{reply.text_at("{list}.{at}.system")} {reply.int_at("{list}.{at}.number")}"
  })
}

// Names the members of the current set.
pub fn chosen() -> Text { named_in(staff().get("/recovery-set"), "members") }

pub fn mark_damaged(system: Str, number: Int) -> Reply {
  staff().post("/systems/{system}/backups/{number}/damaged", "")
}

// The request leaves out a field that's none.
data Policy is Json { keep_older: Int, keep_seconds: Int?, undone: Bool? }

pub fn prune(keep: Int, seconds: Int? = none, undone: Bool? = none) -> Reply {
  staff().post("/prune", json.encode(Policy { keep_older: keep, keep_seconds: seconds, undone }))
}

pub fn open_restore(body: Str = `{}`) -> Reply { staff().post("/restores", body) }

pub fn show_restore(number: Int) -> Reply { staff().get("/restores/{number}") }

pub fn cancel_restore(number: Int) -> Reply { staff().post("/restores/{number}/cancel", "") }

pub fn finish_restore(number: Int, members: Str) -> Reply {
  staff().post("/restores/{number}/finish", "\{\"members\":{members}}")
}

// Names the system's undone backups, oldest first.
pub fn undone(system: Str) -> Text {
  list = staff().get("/systems/{system}/backups?limit=200")
  var found = List<Text>()
  for at, name in reverse names_in(list, "backups") {
    if list.json_at("backups.{at}.undone") != "false" { found.push(name) }
  }

  found.join(", ")
}

// Purchasing has sent 10, and the stockroom's backups have received 4 and 12. Returns their
// clients.
pub fn set_up_pair() -> (TestClient, TestClient) {
  (purchasing, stockroom) = (register("purchasing"), register("stockroom"))
  expect upload(purchasing, "stockroom:10", "").status() == 201
  for received in [4, 12] {
    expect upload(stockroom, "", "purchasing:{received}", "received {received}").status() == 201
  }

  (purchasing, stockroom)
}

// After that, restore 1 is finished with the first backup of each.
pub fn set_up_restored() -> (TestClient, TestClient) {
  (purchasing, stockroom) = set_up_pair()
  expect open_restore().status() == 201
  expect resent(finish_restore(1, `{"purchasing":1,"stockroom":1}`)) == "5 to 10"
  (purchasing, stockroom)
}

// After that, purchasing's 2 has sent 13, and the stockroom's 3 has received 11.
pub fn set_up_carried_on() -> (TestClient, TestClient) {
  (purchasing, stockroom) = set_up_restored()
  expect upload(purchasing, "stockroom:13", "", restore: 1).int_at("number") == 2
  expect upload(stockroom, "", "purchasing:11", restore: 1).int_at("number") == 3
  (purchasing, stockroom)
}

// The reply's only range, which is from purchasing to the stockroom.
pub fn resent(reply: Reply) -> Text {
  expect reply.int_at("resend.size") == 1
  expect reply.text_at("resend.0.from") == "purchasing"
  expect reply.text_at("resend.0.to") == "stockroom"
  "{reply.int_at("resend.0.first")} to {reply.int_at("resend.0.last")}"
}

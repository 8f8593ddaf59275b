// Scenes about who may call, and about the list of systems.
import json
import tasks
import server/access_test { Customer }
import server/request_search
import server/scenarios { anonymous, count_writes_containing, kill, start, wait }
import ./scene { refusal, register, staff, with_server, try_register, upload, with_key }

with scenarios

test "a registered system's name is still taken after a kill, and its key isn't stored" {
  with_server(() => {
    reply = try_register("payroll")
    expect reply.status() == 201 and reply.text_at("name") == "payroll"
    expect count_writes_containing(reply.text_at("key")) == 0

    kill()
    start([])
    expect refusal(try_register("payroll")) == "409 name_taken"
  })
}

test "only staff register systems" {
  with_server(() => {
    body = `{"name":"stockroom"}`
    expect anonymous().post("/systems", body).status() == 401
    expect with_key("eve", "a-key-that-was-never-issued").post("/systems", body).status() == 401
    expect register("payroll").post("/systems", body).status() == 403
  })
}

test "a name has to fit in a path and in a list of counts" {
  with_server(() => {
    for name in ["", "Payroll", "a/b", "a:b", "a,b", "..", "é", "a".repeat(65)] {
      expect try_register(name).status() == 400
    }

    for name in ["a", "ward-7_lab", "a".repeat(64)] { expect try_register(name).status() == 201 }
  })
}

test "the vault holds 50 systems" {
  with_server(() => {
    for number in 0..50 { expect try_register("s{number}").status() == 201 }
    expect refusal(try_register("one-more")) == "409 too_many_systems"
  })
}

test "a new key replaces the old one, even during an upload" {
  with_server(() => {
    a = register("a")
    expect upload(a, "", "").status() == 201
    (slow, key) = tasks.all(
      () => upload(a.with_slow_body(10s), "", ""),
      () => {
        wait(2s)
        staff().post("/systems/a/key", "").text_at("key")
      },
    )

    expect refusal(slow) == "401 key_revoked"
    expect upload(a, "", "").status() == 401
    expect upload(with_key("a", key), "", "").int_at("number") == 2
    expect staff().post("/systems/b/key", "").status() == 404
  })
}

test "a system that was registered by mistake can be removed, and no other can" {
  with_server(() => {
    (a, _, _, typo) = (register("a"), register("b"), register("c"), register("typo"))
    expect upload(a, "b:1", "c:1").status() == 201
    for name in ["a", "b", "c"] {
      expect refusal(staff().delete("/systems/{name}")) == "409 in_use"
    }

    expect staff().delete("/systems/typo").status() == 204
    expect staff().delete("/systems/typo").status() == 404
    expect upload(typo, "", "").status() == 401
    expect staff().get("/systems").json_at("systems")
      == `[{"name":"a","backups":1},{"name":"b","backups":0},{"name":"c","backups":0}]`
  })
}

test "a removed system's name can be registered again, and only the new key works" {
  with_server(() => {
    first = register("lab")
    expect staff().delete("/systems/lab").status() == 204
    again = try_register("lab")
    expect again.status() == 201
    expect upload(first, "", "").status() == 401
    expect upload(with_key("lab", again.text_at("key")), "", "").int_at("number") == 1
  })
}

test "a system can't list or manage the systems" {
  with_server(() => {
    a = register("a")
    for reply in [a.get("/systems"), a.post("/systems/a/key", ""), a.delete("/systems/a")] {
      expect reply.status() == 403
    }
  })
}

// Takes a pair of systems through each route, for the search to replay with changes.
fn use_every_route(name: Str) -> Customer {
  (sender, receiver) = (register("{name}-a"), register("{name}-b"))
  since = staff().get("/restores").int_at("restores.size")  // Each set-up ends with a finish.
  for count in 1..=3 {
    _ = upload(sender, "{receiver.name}:{count}", "", restore: since)
    _ = upload(receiver, "", "{sender.name}:{count}", restore: since)
  }

  _ = scene.mark_damaged(sender.name, 3)
  _ = scene.prune(1)
  _ = register("{name}-c")
  _ = staff().post("/systems/{name}-c/key", "")
  _ = staff().delete("/systems/{name}-c")
  _ = register("{name}-d")  // This one stays awaiting.
  drill = scene.open_restore().int_at("number")
  _ = staff().delete("/systems/{name}-d")
  _ = scene.cancel_restore(drill)

  opened = scene.open_restore("\{\"at_most\":\{\"{sender.name}\":1}}")
  var members = Map<Text, Int>()
  for at in 0..opened.int_at("members.size") {
    members[opened.text_at("members.{at}.system")] = opened.int_at("members.{at}.number")
  }

  number = opened.int_at("number")
  _ = scene.finish_restore(number, json.encode(members))

  // The uploads above would be refused from now on, so give the search some that aren't.
  _ = upload(sender, "{receiver.name}:3", "", restore: number)
  _ = upload(receiver, "", "{sender.name}:3", restore: number)
  Customer { people: [staff(), sender, receiver] }
}

test "no sequence of requests breaks a rule, panics or gets a 500" (seed: request_search.Seed) {
  request_search.run(with_server, seed, use_every_route)
}

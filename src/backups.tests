import tasks
import server/scenarios { Reply, TestClient, anonymous, kill, power_loss, start }
import ./scene { refusal, register, staff, with_server }

with scenarios

test "each system's backups are numbered from 1, across a restart" {
  with_server(() => {
    (purchasing, stockroom) = (register("purchasing"), register("stockroom"))
    first = scene.upload(purchasing, "stockroom:3", "", "abc")
    expect first.status() == 201 and first.int_at("number") == 1 and first.int_at("size") == 3
    expect first.json_at("sent") == `{"stockroom":3}` and first.json_at("received") == `{}`
    expect first.text_at("sha256")
      == "ba7816bf8f01cfea414140de5dae2223b00361a396177a9cb410ff61f20015ad"

    kill()
    start([])
    expect scene.upload(purchasing, "stockroom:3", "").int_at("number") == 2
    expect scene.upload(stockroom, "", "").int_at("number") == 1
  })
}

test "only a system uploads its own backups" {
  with_server(() => {
    (_, other) = (register("payroll"), register("stockroom"))
    path = "/systems/payroll/backups?sent=&received="
    expect anonymous().post(path, "x", :text).status() == 401
    expect refusal(other.post(path, "x", :text)) == "403 not_this_system"
    expect refusal(staff().post(path, "x", :text)) == "403 not_this_system"
  })
}

test "an upload needs contents, and both lists of counts, about other registered systems" {
  with_server(() => {
    (a, _) = (register("a"), register("b"))
    for query in [
      "sent=", "sent=&recieved=b:1", "sent=b:-1&received=", "sent=&received=b:1&received=",
    ] {
      expect a.post("/systems/a/backups?{query}", "x", :text).status() == 400
    }

    for list in ["a:1", "c:1"] {
      expect refusal(scene.upload(a, list, "")) == "400 unknown_peer"
      expect refusal(scene.upload(a, "", list)) == "400 unknown_peer"
    }

    expect refusal(scene.upload(a, "", "", "")) == "400 empty_backup"
    expect scene.upload(a, "", "").int_at("number") == 1
  })
}

test "an unknown peer is refused ahead of a wrong restore, and an empty backup after it" {
  with_server(() => {
    payroll = register("payroll")
    expect refusal(scene.upload(payroll, "nobody:1", "", restore: 1)) == "400 unknown_peer"
    expect refusal(scene.upload(payroll, "", "", "", restore: 1)) == "409 wrong_restore"
    expect refusal(scene.upload(payroll, "", "", "")) == "400 empty_backup"
    expect scene.upload(payroll, "", "").int_at("number") == 1
  })
}

test "counts don't go back" {
  with_server(() => {
    (a, _) = (register("a"), register("b"))
    expect scene.upload(a, "b:1", "b:1").status() == 201
    expect scene.upload(a, "b:5", "b:5").status() == 201
    expect refusal(scene.upload(a, "b:4", "b:6")) == "409 counts_went_back"
    expect refusal(scene.upload(a, "b:6", "")) == "409 counts_went_back"
  })
}

test "of two uploads at once, the one with lower counts never lands second" {
  with_server(() => {
    (a, _) = (register("a"), register("b"))
    replies = simulate(only: [], () => tasks.map_index(2, i => scene.upload(a, "b:{i}", "")))
    if replies[0].status() == 201 {
      expect replies[0].int_at("number") == 1 and replies[1].int_at("number") == 2
    } else {
      expect refusal(replies[0]) == "409 counts_went_back" and replies[1].int_at("number") == 1
    }
  })
}

test "one system can't use more than its quota" {
  scene.with_quota(10, () => {
    (a, b) = (register("a"), register("b"))
    expect scene.upload(a, "", "", "0123456789").status() == 201
    expect refusal(scene.upload(a, "", "", "x")) == "403 over_quota"
    expect scene.upload(b, "", "", "x").status() == 201
  })
}

test "staff download a backup byte for byte, even after a power loss" {
  with_server(() => {
    contents = List.filled_by(70_000, i => u8(i % 256))
    path = scene.upload(register("a"), "", "", contents).text_at("download")

    power_loss()
    start([])
    expect staff().get(path).bytes() == contents
    for missing in ["a/backups/2", "a/backups/-1", "a/backups/x", "b/backups/1", "b/backups"] {
      expect staff().get("/systems/{missing}").status() == 404
    }
  })
}

test "a download resumes only with a Range, and an If-Range that has its ETag" {
  with_server(() => {
    path = scene.upload(register("payroll"), "", "", "0123456789").text_at("download")
    ranged = staff().with_header("range", "bytes=4-")
    resumed = ranged.with_header("if-range", staff().get(path).header("etag")).get(path)
    expect resumed.status() == 206 and resumed.body == "456789"

    for whole in [ranged.get(path), ranged.with_header("if-range", `"x"`).get(path)] {
      expect whole.status() == 200 and whole.body == "0123456789"
    }
  })
}

test "a system's key can't read any backup, even its own" {
  with_server(() => {
    a = register("a")
    for path in [scene.upload(a, "", "").text_at("download"), "/systems/a/backups"] {
      expect a.get(path).status() == 403 and anonymous().get(path).status() == 401
    }
  })
}

test "a system's backups are listed in pages, newest first" {
  with_server(() => {
    (a, ab) = (register("a"), register("ab"))
    for client in [a, ab, a, a] { expect scene.upload(client, "", "").status() == 201 }

    first = staff().get("/systems/a/backups?limit=2")
    expect first.int_at("backups.0.number") == 3 and first.int_at("backups.1.number") == 2
    last = staff().get("/systems/a/backups?limit=2&from={first.text_at("next")}")
    expect last.int_at("backups.size") == 1 and last.int_at("backups.0.number") == 1
    expect last.json_at("next") == "null"
  })
}

fn numbers_in(page: Reply) -> List<Int> {
  List.filled_by(page.int_at("backups.size"), at => page.int_at("backups.{at}.number"))
}

test "a page has 50 backups, unless it's given a limit from 1 to 200" {
  with_server(() => {
    (payroll, path) = (register("payroll"), "/systems/payroll/backups")
    for _ in 1..=51 { expect scene.upload(payroll, "", "").status() == 201 }

    first = staff().get(path)
    expect numbers_in(first) == List.filled_by(50, at => 51 - at)
    last = staff().get("{path}?from={first.text_at("next")}")
    expect numbers_in(last) == [1] and last.json_at("next") == "null"

    expect numbers_in(staff().get("{path}?limit=200")) == List.filled_by(51, at => 51 - at)
    for limit in [0, 201] { expect staff().get("{path}?limit={limit}").status() == 400 }
  })
}

fn upload_under_key(client: TestClient, i: Int) -> Reply {
  scene.upload(client.with_header("idempotency-key", "key-{i}"), "", "", "contents {i}")
}

test "whatever fails, an accepted backup is kept, and a retry doesn't store it twice" {
  set_time_limit(5m)
  with_server(() => {
    a = register("a")
    replies = simulate(() => tasks.map_index(2, i => upload_under_key(a, i)))
    for i, reply in replies {
      if reply.end is :status(201) {
        expect staff().get(reply.text_at("download")).body == "contents {i}"
      }
    }

    for i in 0..2 {
      expect staff().get(upload_under_key(a, i).text_at("download")).body == "contents {i}"
    }

    expect staff().get("/systems/a/backups").int_at("backups.size") == 2
  })
}

test "an idempotency key can't pass one backup off as another" {
  with_server(() => {
    (a, _) = (register("a").with_header("idempotency-key", "k"), register("b"))
    expect scene.upload(a, "b:1", "", "first").status() == 201
    expect refusal(scene.upload(a, "b:2", "", "first")) == "409 key_reused"
    expect refusal(scene.upload(a, "b:1", "", "other")) == "409 key_reused"
  })
}

import tasks
import server/scenarios { anonymous, kill, start }
import ./main
import ./scene { refusal, register, staff, staff_setting }

with scenarios

fn with_server(steps: fn()) { scenarios.run(main.main, settings: [staff_setting], steps) }

test "each system's backups are numbered from 1, across a restart" {
  with_server(() => {
    (purchasing, stockroom) = (register("purchasing"), register("stockroom"))
    first = scene.upload(purchasing, "stockroom:3", "", "abc")
    expect first.status() == 201 and first.int_at("number") == 1 and first.int_at("size") == 3
    expect first.json_at("sent") == `{"stockroom":3}` and first.json_at("received") == `{}`
    expect first.text_at("sha256")
      == "ba7816bf8f01cfea414140de5dae2223b00361a396177a9cb410ff61f20015ad"

    kill()
    start([])
    expect scene.upload(purchasing, "stockroom:3", "").int_at("number") == 2
    expect scene.upload(stockroom, "", "").int_at("number") == 1
  })
}

test "only a system uploads its own backups" {
  with_server(() => {
    (_, other) = (register("payroll"), register("stockroom"))
    path = "/systems/payroll/backups?sent=&received="
    expect anonymous().post(path, "x", :text).status() == 401
    expect refusal(other.post(path, "x", :text)) == "403 not_this_system"
    expect refusal(staff().post(path, "x", :text)) == "403 not_this_system"
  })
}

test "an upload needs contents, and both lists of counts, about other registered systems" {
  with_server(() => {
    (a, _) = (register("a"), register("b"))
    for query in [
      "sent=", "sent=&recieved=b:1", "sent=b:-1&received=", "sent=&received=b:1&received=",
    ] {
      expect a.post("/systems/a/backups?{query}", "x", :text).status() == 400
    }

    for list in ["a:1", "c:1"] {
      expect refusal(scene.upload(a, list, "")) == "400 unknown_peer"
      expect refusal(scene.upload(a, "", list)) == "400 unknown_peer"
    }

    expect refusal(scene.upload(a, "", "", "")) == "400 empty_backup"
    expect scene.upload(a, "", "").int_at("number") == 1
  })
}

test "counts don't go back" {
  with_server(() => {
    (a, _) = (register("a"), register("b"))
    expect scene.upload(a, "b:1", "b:1").status() == 201
    expect scene.upload(a, "b:5", "b:5").status() == 201
    expect refusal(scene.upload(a, "b:4", "b:6")) == "409 counts_went_back"
    expect refusal(scene.upload(a, "b:6", "")) == "409 counts_went_back"
  })
}

test "of two uploads at once, the one with lower counts never lands second" {
  with_server(() => {
    (a, _) = (register("a"), register("b"))
    replies = simulate(only: [], () => tasks.map_index(2, i => scene.upload(a, "b:{i}", "")))
    if replies[0].status() == 201 {
      expect replies[0].int_at("number") == 1 and replies[1].int_at("number") == 2
    } else {
      expect refusal(replies[0]) == "409 counts_went_back" and replies[1].int_at("number") == 1
    }
  })
}

test "one system can't use more than its quota" {
  scenarios.run(main.main, settings: [staff_setting, "SYSTEM_QUOTA=10"], () => {
    (a, b) = (register("a"), register("b"))
    expect scene.upload(a, "", "", "0123456789").status() == 201
    expect refusal(scene.upload(a, "", "", "x")) == "403 over_quota"
    expect scene.upload(b, "", "", "x").status() == 201
  })
}

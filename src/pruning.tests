import tasks
import server/scenarios { anonymous, becomes_true, count_files_containing, wait }
import ./scene {
  chosen, mark_damaged, named_in, register, set_up_hospital, set_up_orders, staff, with_server,
  upload,
}

with scenarios

// Names what one request removes, which has to be all that there is to remove.
fn removed_by_pruning(keep: Int, seconds: Int? = none, undone: Bool? = none) -> Text {
  reply = scene.prune(keep, seconds, undone)
  expect reply.status() == 200 and reply.json_at("more") == "false"
  named_in(reply, "removed")
}

test "pruning leaves the set and what's newer, and frees the disk" {
  with_server(() => {
    _ = set_up_hospital()
    expect count_files_containing("purchasing on Monday") == 1
    expect removed_by_pruning(0) == "purchasing 1"
    expect chosen() == "payroll 1, purchasing 2, stockroom 1"
    expect staff().get("/systems/purchasing/backups/1").status() == 404
    expect staff().get("/systems/stockroom/backups/2").body == "stockroom on Tuesday"
    expect becomes_true(1m, () => count_files_containing("purchasing on Monday") == 0)
  })
}

test "keep_older 1 leaves a set to fall back on if a member is marked" {
  with_server(() => {
    _ = set_up_orders()
    expect removed_by_pruning(1) == "purchasing 1, stockroom 1, stockroom 2, stockroom 3"
    expect removed_by_pruning(1) == ""

    expect mark_damaged("purchasing", 3).status() == 200
    report = staff().get("/recovery-set")
    expect named_in(report, "members") == "purchasing 2, stockroom 4"
    expect report.json_at("resend") == "[]"
    expect named_in(report, "stepped_over") == "stockroom 5, stockroom 6, stockroom 7"
  })
}

test "keep_older 2 leaves a set after two marks" {
  with_server(() => {
    _ = set_up_orders()
    expect removed_by_pruning(2) == "stockroom 1"
    for number in [3, 2] { expect mark_damaged("purchasing", number).status() == 200 }
    expect chosen() == "purchasing 1, stockroom 2"
  })
}

test "a huge keep_older keeps everything, and 0 keeps just the set" {
  with_server(() => {
    _ = set_up_orders()
    for keep in [1_000_000, Int.max_value()] { expect removed_by_pruning(keep) == "" }
    expect removed_by_pruning(0)
      == "purchasing 1, purchasing 2, "
        + "stockroom 1, stockroom 2, stockroom 3, stockroom 4, stockroom 5, stockroom 6"
  })
}

test "a system that can't go back doesn't stop the others" {
  with_server(() => {
    _ = set_up_orders()
    expect upload(register("payroll"), "", "").status() == 201
    expect removed_by_pruning(1) == "purchasing 1, stockroom 1, stockroom 2, stockroom 3"
  })
}

test "a system's last few backups stay even if they fit no set" {
  with_server(() => {
    (purchasing, stockroom) = (register("purchasing"), register("stockroom"))
    for sent in [10, 20, 30] {
      expect upload(purchasing, "stockroom:{sent}", "").status() == 201
    }

    expect upload(stockroom, "", "purchasing:30").status() == 201
    expect removed_by_pruning(1) == "purchasing 1"
  })
}

test "damaged backups go, don't count as kept, and their numbers aren't used again" {
  with_server(() => {
    a = register("a")
    for _ in 1..=6 { expect upload(a, "", "").status() == 201 }
    for number in [4, 6] { expect mark_damaged("a", number).status() == 200 }

    expect removed_by_pruning(Int.max_value()) == "a 4, a 6"
    expect removed_by_pruning(2) == "a 1"
    expect removed_by_pruning(2) == ""
    expect upload(a, "", "").int_at("number") == 7
  })
}

test "while there's no set, only damaged backups go" {
  with_server(() => {
    _ = set_up_hospital()
    expect mark_damaged("payroll", 1).status() == 200
    expect removed_by_pruning(0) == "payroll 1"
  })
}

test "a system with nothing but damaged backups keeps them all, until it has another" {
  with_server(() => {
    payroll = register("payroll")
    for number, day in ["Monday", "Tuesday"] {
      expect upload(payroll, "", "", day).status() == 201
      expect mark_damaged("payroll", number + 1).status() == 200
    }

    expect removed_by_pruning(3) == ""
    expect staff().get("/systems/payroll/backups/2").body == "Tuesday"
    expect scene.refusal(staff().get("/recovery-set")) == "409 no_recovery_set"

    expect upload(payroll, "", "").int_at("number") == 3
    expect removed_by_pruning(3) == "payroll 1, payroll 2"
  })
}

test "an undone backup stays until staff ask, and its restore goes on showing what it was" {
  with_server(() => {
    _ = scene.set_up_carried_on()
    expect removed_by_pruning(1) == ""
    expect removed_by_pruning(0) == "purchasing 1, stockroom 1"
    expect staff().get("/systems/stockroom/backups/2").body == "received 12"

    restore = scene.show_restore(1)
    expect named_in(restore, "members") == "purchasing 1, stockroom 1"
    expect scene.resent(restore) == "5 to 10"
    expect removed_by_pruning(0, undone: true) == "stockroom 2"
  })
}

test "an undone backup goes once it's marked, however many are kept" {
  with_server(() => {
    _ = scene.set_up_carried_on()
    expect mark_damaged("stockroom", 2).status() == 200
    expect removed_by_pruning(9) == "stockroom 2"
  })
}

test "a system with only damaged and undone backups keeps them all, even if asked" {
  with_server(() => {
    payroll = register("payroll")
    for _ in 1..=3 { expect upload(payroll, "", "").status() == 201 }
    expect scene.open_restore(`{"at_most":{"payroll":1}}`).status() == 201
    expect scene.finish_restore(1, `{"payroll":1}`).status() == 200
    expect mark_damaged("payroll", 1).status() == 200
    expect scene.refusal(staff().get("/recovery-set")) == "409 no_recovery_set"
    expect removed_by_pruning(1) == ""

    expect removed_by_pruning(1, undone: true) == ""
    expect scene.undone("payroll") == "payroll 2, payroll 3"
    expect removed_by_pruning(0, undone: true) == "payroll 1, payroll 2, payroll 3"
  })
}

test "a burst of bad uploads doesn't push out the backups that keep_seconds keeps" {
  with_server(() => {
    payroll = register("payroll")
    for _ in 1..=30 { expect upload(payroll, "", "").status() == 201 }
    for _ in 1..=4 { expect upload(payroll, "", "", "x").status() == 201 }
    expect removed_by_pruning(3, seconds: 86_400) == ""
    expect named_in(scene.open_restore(`{"at_most":{"payroll":30}}`), "members") == "payroll 30"
    expect scene.cancel_restore(1).status() == 200

    expect mark_damaged("payroll", 5).status() == 200
    expect removed_by_pruning(3, seconds: 86_400) == "payroll 5"

    wait(48h)
    others = List.filled_by(30, at => at + 1).filter(number => number != 5)
    expect removed_by_pruning(3, seconds: 86_400)
      == others.map(number => "payroll {number}").join(", ")
  })
}

test "keep_seconds is any whole number from 0 up, and may be left out" {
  with_server(() => {
    payroll = register("payroll")
    for _ in 1..=2 { expect upload(payroll, "", "").status() == 201 }
    wait(240h)
    for _ in 3..=6 { expect upload(payroll, "", "").status() == 201 }
    for seconds in ["-1", "1.5", "null", "true", `"60"`, "[60]"] {
      expect staff().post("/prune", "\{\"keep_older\":1,\"keep_seconds\":{seconds}}").status()
        == 400
    }

    for seconds in [1_000_000_000_000, Int.max_value()] {
      expect removed_by_pruning(1, seconds) == ""
    }

    expect removed_by_pruning(1, seconds: 604_800) == "payroll 1, payroll 2"
    expect removed_by_pruning(1) == "payroll 3, payroll 4"
  })
}

test "only staff prune, and they have to say how much to keep" {
  with_server(() => {
    expect set_up_hospital().post("/prune", `{"keep_older":0}`).status() == 403
    expect anonymous().post("/prune", `{"keep_older":0}`).status() == 401
    for body in [`{}`, `{"keep_older":-1}`] { expect staff().post("/prune", body).status() == 400 }
  })
}

test "pruning goes by the set as it is when a mark arrives at the same time" {
  with_server(() => {
    a = register("a")
    for _ in 1..=2 { expect upload(a, "", "").status() == 201 }
    (removed, marked) = simulate(only: [], () => {
      tasks.all(() => removed_by_pruning(0), () => mark_damaged("a", 2).status())
    })

    // If the mark came first, backup 1 is the member and has to stay.
    expect marked == 200
    expect removed == "a 1" or (removed == "a 2" and chosen() == "a 1")
  })
}

test "whatever fails while pruning, the set can still be downloaded" {
  set_time_limit(5m)
  with_server(() => {
    _ = set_up_hospital()
    _ = simulate(() => scene.prune(0))
    report = staff().get("/recovery-set")
    for at, contents in ["payroll on Monday", "purchasing on Tuesday", "stockroom on Monday"] {
      expect staff().get(report.text_at("members.{at}.download")).body == contents
    }
  })
}

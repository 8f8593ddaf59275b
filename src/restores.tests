import tasks
import server/scenarios { Reply, kill, power_loss, start, stored_rows, wait }
import ./scene {
  cancel_restore, chosen, finish_restore, mark_damaged, named_in, open_restore, refusal, register,
  set_up_orders, show_restore, staff, with_server, undone, upload, resent,
}

with scenarios

fn members(reply: Reply) -> Text { named_in(reply, "members") }

fn listed() -> Text { staff().get("/restores").json_at("restores") }

fn expect_blocked_by(number: Int, reply: Reply) {
  expect refusal(reply) == "409 restore_open" and reply.int_at("number") == number
}

test "a drill holds its set while uploads go on, and changes nothing once it's canceled" {
  with_server(() => {
    (purchasing, stockroom) = set_up_orders()
    opened = open_restore()
    expect opened.status() == 201 and opened.int_at("number") == 1
    expect opened.text_at("status") == "open" and members(opened) == "purchasing 3, stockroom 7"
    for field in ["members", "awaiting", "resend", "stepped_over"] {
      expect opened.json_at(field) == staff().get("/recovery-set").json_at(field)
    }

    expect upload(purchasing, "stockroom:40", "").status() == 201
    expect upload(stockroom, "", "purchasing:35").status() == 201
    expect chosen() == "purchasing 4, stockroom 8"

    kill()
    start([])
    shown = show_restore(1)
    expect shown.status() == 200 and members(shown) == "purchasing 3, stockroom 7"
    expect named_in(shown, "stepped_over") == "purchasing 4, stockroom 8"
    for reply in [scene.prune(0), scene.try_register("payroll"), open_restore()] {
      expect_blocked_by(1, reply)
    }

    expect cancel_restore(1).body == `{"number":1,"status":"canceled"}`
    expect show_restore(1).body == `{"number":1,"status":"canceled"}`
    expect chosen() == "purchasing 4, stockroom 8"
    expect undone("purchasing") == "" and undone("stockroom") == ""
    expect upload(purchasing, "stockroom:40", "").status() == 201
    expect refusal(finish_restore(1, `{"purchasing":3,"stockroom":7}`)) == "409 not_open"
    expect refusal(cancel_restore(1)) == "409 not_open"
    expect open_restore().int_at("number") == 2
    expect listed() == `[{"number":2,"status":"open"},{"number":1,"status":"canceled"}]`
  })
}

test "limits choose an earlier set" {
  with_server(() => {
    _ = set_up_orders()
    first = open_restore(`{"at_most":{"purchasing":2}}`)
    expect members(first) == "purchasing 2, stockroom 4" and first.json_at("resend") == "[]"
    expect cancel_restore(1).status() == 200

    second = open_restore(`{"at_most":{"stockroom":3}}`)
    expect members(second) == "purchasing 3, stockroom 3"
    expect second.json_at("resend")
      == `[{"from":"purchasing","to":"stockroom","first":16,"last":30}]`
    expect cancel_restore(2).status() == 200

    for body in [
      `{"at_most":{"payroll":1}}`,
      `{"at_most":{"payroll":0}}`,
      `{"at_most":{"purchasing":-1}}`,
      `{"at_most":{"purchasing":null}}`,
      `{"at_mots":{"purchasing":1}}`,
      `{"purchasing":1}`,
    ] {
      expect open_restore(body).status() == 400
    }

    // All the stockroom's backups have heard from purchasing.
    expect refusal(open_restore(`{"at_most":{"purchasing":0}}`)) == "409 no_recovery_set"

    expect mark_damaged("purchasing", 1).status() == 200
    refused = open_restore(`{"at_most":{"purchasing":1}}`)
    expect refusal(refused) == "409 no_recovery_set" and refused.text_at("system") == "purchasing"
    expect staff().get("/restores").int_at("restores.size") == 2
    expect open_restore().int_at("number") == 3
  })
}

test "a limit beyond a system's last backup doesn't let a later upload in" {
  with_server(() => {
    (purchasing, _) = set_up_orders()
    expect open_restore(`{"at_most":{"purchasing":9223372036854775807}}`).status() == 201
    expect upload(purchasing, "stockroom:40", "").status() == 201
    expect members(show_restore(1)) == "purchasing 3, stockroom 7"
  })
}

test "an upload doesn't bring a backup that was stepped over into an open restore" {
  with_server(() => {
    purchasing = scene.set_up_hospital()
    expect open_restore().status() == 201
    expect upload(purchasing, "stockroom:12", "").status() == 201
    expect chosen() == "payroll 2, purchasing 3, stockroom 2"
    expect members(show_restore(1)) == "payroll 1, purchasing 2, stockroom 1"
  })
}

test "a mark moves the restore back, and finishing with its new set undoes all that's newer" {
  with_server(() => {
    (purchasing, _) = set_up_orders()
    expect open_restore().status() == 201
    expect upload(purchasing, "stockroom:40", "").status() == 201
    expect mark_damaged("purchasing", 3).status() == 200
    expect chosen() == "purchasing 4, stockroom 7"
    expect members(show_restore(1)) == "purchasing 2, stockroom 4"

    for named in [
      `{"purchasing":3,"stockroom":7}`,
      `{"purchasing":2}`,
      `{"purchasing":2,"stockroom":3}`,
      `{"purchasing":2,"payroll":4}`,
      `{"purchasing":2,"stockroom":4,"payroll":1}`,
      `{}`,
    ] {
      expect refusal(finish_restore(1, named)) == "409 set_changed"
    }

    expect staff().post("/restores/1/finish", `{}`).status() == 400
    expect undone("stockroom") == ""

    finished = finish_restore(1, `{"stockroom":4,"purchasing":2}`)
    expect finished.status() == 200 and finished.text_at("status") == "finished"
    expect undone("purchasing") == "purchasing 3, purchasing 4"
    expect undone("stockroom") == "stockroom 5, stockroom 6, stockroom 7"
    expect chosen() == "purchasing 2, stockroom 4"
    expect staff().get("/recovery-set").json_at("stepped_over") == "[]"

    expect refusal(finish_restore(1, `{"purchasing":2,"stockroom":4}`)) == "409 not_open"
    expect refusal(cancel_restore(1)) == "409 not_open"
    expect show_restore(1).body == finished.body
    expect listed() == `[{"number":1,"status":"finished"}]`
  })
}

test "a restore that has run out of sets is still open, and can be canceled" {
  with_server(() => {
    payroll = register("payroll")
    expect upload(payroll, "", "").status() == 201 and open_restore().status() == 201
    expect upload(payroll, "", "").status() == 201 and mark_damaged("payroll", 1).status() == 200
    expect chosen() == "payroll 2"
    expect refusal(show_restore(1)) == "409 no_recovery_set"
    for named in [`{"payroll":1}`, `{"payroll":2}`] {
      expect refusal(finish_restore(1, named)) == "409 no_recovery_set"
    }

    expect listed() == `[{"number":1,"status":"open"}]`
    expect cancel_restore(1).text_at("status") == "canceled"
  })
}

test "a new vault has no restores, and none opens while there's no set" {
  with_server(() => {
    expect listed() == "[]"
    for number in [-1, 0, 1] {
      expect show_restore(number).status() == 404 and cancel_restore(number).status() == 404
      expect finish_restore(number, `{}`).status() == 404
    }

    expect upload(register("payroll"), "", "").status() == 201
    expect mark_damaged("payroll", 1).status() == 200
    expect refusal(open_restore()) == "409 no_recovery_set" and listed() == "[]"
  })
}

test "pruning and registering go on once the restore has ended, and keys can be replaced before" {
  with_server(() => {
    _ = set_up_orders()
    expect open_restore().status() == 201
    expect staff().post("/systems/stockroom/key", "").status() == 200
    expect refusal(staff().delete("/systems/stockroom")) == "409 in_use"
    expect cancel_restore(1).status() == 200
    expect scene.prune(0).int_at("removed.size") == 8
    expect scene.try_register("payroll").status() == 201
  })
}

test "of two restores, a pruning and a registration at once, none spoils another" {
  head_start = each(0ms, 1s)  // Pruning has files to open first, so it needs one to win.
  with_server(() => {
    _ = set_up_orders()
    earlier = `{"at_most":{"purchasing":2}}`
    [first, second, pruned, registered] = simulate(only: [], () => {
      tasks.map_index(4, at => match at {
        0 | 1 => {
          wait(head_start)
          open_restore(earlier)
        }
        2 => scene.prune(0)
        else => scene.try_register("payroll")
      })
    }) else panic("there were four requests")

    if first.status() == 201 or second.status() == 201 {
      for reply in [if first.status() == 201 { second } else { first }, pruned] {
        expect_blocked_by(1, reply)
      }

      expect members(show_restore(1)) == "purchasing 2, stockroom 4"
      if registered.status() == 201 {
        expect show_restore(1).json_at("awaiting") == `["payroll"]`
      } else {
        expect_blocked_by(1, registered)
        expect show_restore(1).json_at("awaiting") == "[]"
      }
    } else {
      // Pruning took the earlier set away.
      expect refusal(first) == "409 no_recovery_set" and refusal(second) == "409 no_recovery_set"
      expect pruned.status() == 200 and registered.status() == 201
    }
  })
}

test "an undone backup can be downloaded and marked, and stays undone" {
  with_server(() => {
    _ = scene.set_up_restored()
    power_loss()
    start([])
    expect staff().get("/systems/stockroom/backups/2").body == "received 12"
    marked = mark_damaged("stockroom", 2)
    expect marked.json_at("damaged") == "true" and marked.json_at("undone") == "true"
    expect mark_damaged("stockroom", 1).json_at("undone") == "false"

    // What was restored is on record, whatever is marked afterwards.
    expect show_restore(1).json_at("members")
      == `[{"system":"purchasing","number":1},{"system":"stockroom","number":1}]`
  })
}

test "a mark that arrives with the finish either changes the set or comes after it" {
  with_server(() => {
    _ = set_up_orders()
    expect open_restore(`{"at_most":{"purchasing":2}}`).status() == 201
    (finished, _) = simulate(only: [], () => {
      tasks.all(
        () => finish_restore(1, `{"purchasing":2,"stockroom":4}`),
        () => mark_damaged("purchasing", 2),
      )
    })

    if finished.status() == 200 {
      expect undone("purchasing") == "purchasing 3" and chosen() == "purchasing 1, stockroom 2"
    } else {
      expect refusal(finished) == "409 set_changed" and undone("purchasing") == ""
    }
  })
}

test "whatever fails, a restore is finished all at once or not at all" {
  set_time_limit(5m)
  with_server(() => {
    _ = set_up_orders()
    expect open_restore(`{"at_most":{"purchasing":2}}`).status() == 201
    reply = simulate(() => finish_restore(1, `{"purchasing":2,"stockroom":4}`))
    (shown, lost) = (show_restore(1), [undone("purchasing"), undone("stockroom")])
    expect members(shown) == "purchasing 2, stockroom 4"
    if shown.text_at("status") == "finished" {
      expect lost == ["purchasing 3", "stockroom 5, stockroom 6, stockroom 7"]
    } else {
      expect shown.text_at("status") == "open" and lost == ["", ""]
      expect reply.end is not :status(200)
    }
  })
}

test "after a restore, the set never takes a backup that remembers different orders" {
  with_server(() => {
    (purchasing, stockroom) = scene.set_up_restored()
    expect upload(purchasing, "stockroom:13", "", restore: 1).int_at("number") == 2
    expect chosen() == "purchasing 2, stockroom 1"
    expect resent(staff().get("/recovery-set")) == "5 to 13"

    late = upload(stockroom, "", "purchasing:12")
    expect refusal(late) == "409 wrong_restore" and not late.body.contains("1")
    for number in [0, 2] {
      expect upload(stockroom, "", "purchasing:12", restore: number).body == late.body
    }

    expect upload(stockroom, "", "purchasing:12", restore: -1).status() == 400

    expect refusal(upload(stockroom, "", "purchasing:3")) == "409 wrong_restore"
    expect refusal(upload(stockroom, "", "purchasing:3", restore: 1)) == "409 counts_went_back"

    accepted = upload(stockroom, "", "purchasing:11", restore: 1)
    expect accepted.int_at("number") == 3 and accepted.json_at("undone") == "false"
    expect chosen() == "purchasing 2, stockroom 3"
    expect resent(staff().get("/recovery-set")) == "12 to 13"
  })
}

test "an upload that's under way when a second restore finishes is refused" {
  with_server(() => {
    (purchasing, _) = scene.set_up_carried_on()
    opened = open_restore(`{"at_most":{"purchasing":1}}`)
    expect opened.int_at("number") == 2 and members(opened) == "purchasing 1, stockroom 1"
    expect named_in(opened, "stepped_over") == "purchasing 2, stockroom 3"

    (slow, _) = tasks.all(
      () => upload(purchasing.with_slow_body(10s), "stockroom:14", "", restore: 1),
      () => {
        wait(2s)
        expect finish_restore(2, `{"purchasing":1,"stockroom":1}`).status() == 200
      },
    )

    expect refusal(slow) == "409 wrong_restore" and stored_rows("backups").size == 5

    kill()
    start([])
    expect undone("purchasing") == "purchasing 2"
    expect undone("stockroom") == "stockroom 2, stockroom 3"
    expect upload(purchasing, "stockroom:10", "", restore: 2).int_at("number") == 3
  })
}

test "a limit doesn't bring back an undone backup, and a finish can be repeated under its key" {
  with_server(() => {
    payroll = register("payroll")
    for _ in 1..=3 { expect upload(payroll, "", "").status() == 201 }
    expect open_restore(`{"at_most":{"payroll":1}}`).status() == 201
    expect finish_restore(1, `{"payroll":1}`).status() == 200
    expect upload(payroll, "", "", restore: 1).int_at("number") == 4

    opened = open_restore(`{"at_most":{"payroll":3}}`)
    expect opened.int_at("number") == 2 and members(opened) == "payroll 1"
    expect named_in(opened, "stepped_over") == "payroll 4"

    (repeating, named) = (staff().with_header("idempotency-key", "k"), `{"members":{"payroll":1}}`)
    finished = repeating.post("/restores/2/finish", named)
    repeated = repeating.post("/restores/2/finish", named)
    expect finished.status() == 200 and repeated.status() == 200 and repeated.body == finished.body
    expect refusal(finish_restore(2, `{"payroll":1}`)) == "409 not_open"
  })
}

test "uploads go by the last finished restore, and not by one that's open or canceled" {
  with_server(() => {
    (purchasing, _) = scene.set_up_restored()
    expect open_restore().int_at("number") == 2
    expect refusal(upload(purchasing, "stockroom:10", "", restore: 2)) == "409 wrong_restore"
    expect upload(purchasing, "stockroom:10", "", restore: 1).status() == 201
    expect cancel_restore(2).status() == 200
    expect refusal(upload(purchasing, "stockroom:10", "", restore: 2)) == "409 wrong_restore"

    payroll = register("payroll")
    expect refusal(upload(payroll, "", "")) == "409 wrong_restore"
    expect upload(payroll, "", "", restore: 1).status() == 201
  })
}

test "an upload that arrives with the finish is either undone or refused" {
  head_start = each(0ms, 1ms, 10ms, 1s)
  with_server(() => {
    (purchasing, _) = set_up_orders()
    expect open_restore().status() == 201
    (uploaded, finished) = simulate(only: [], () => {
      tasks.all(
        () => upload(purchasing, "stockroom:40", ""),
        () => {
          wait(head_start)
          finish_restore(1, `{"purchasing":3,"stockroom":7}`)
        },
      )
    })

    expect finished.status() == 200 and chosen() == "purchasing 3, stockroom 7"
    if uploaded.status() == 201 {
      expect undone("purchasing") == "purchasing 4"
    } else {
      expect refusal(uploaded) == "409 wrong_restore" and undone("purchasing") == ""
    }
  })
}

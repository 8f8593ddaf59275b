// Scenes about systems that are awaiting a backup.
import tasks
import server/scenarios { Reply, TestClient, kill, start, wait }
import ./scene {
  cancel_restore, chosen, finish_restore, mark_damaged, named_in, open_restore, prune, refusal,
  register, resent, set_up_pair, show_restore, staff, with_server, undone, upload,
}

with scenarios

fn report() -> Reply { staff().get("/recovery-set") }

fn awaiting() -> Text { report().json_at("awaiting") }

test "registering a system adds it to awaiting, and changes nothing else in the set" {
  with_server(() => {
    _ = set_up_pair()
    before = report()
    expect named_in(before, "members") == "purchasing 1, stockroom 1"
      and resent(before) == "5 to 10"
    expect named_in(before, "stepped_over") == "stockroom 2" and before.json_at("awaiting") == "[]"

    _ = (register("payroll"), register("lab"))
    expected = before.body.replace(`"awaiting":[]`, `"awaiting":["lab","payroll"]`)
    expect report().body == expected

    kill()
    start([])
    expect report().body == expected
  })
}

test "a system is awaiting until an upload is accepted, and no mark or pruning brings that back" {
  with_server(() => {
    _ = set_up_pair()
    (payroll, _) = (register("payroll"), register("lab"))
    expect refusal(upload(payroll, "", "", "")) == "400 empty_backup"
    expect awaiting() == `["lab","payroll"]`

    expect upload(payroll, "", "").status() == 201
    expect chosen() == "payroll 1, purchasing 1, stockroom 1" and awaiting() == `["lab"]`
    expect staff().delete("/systems/lab").status() == 204 and awaiting() == "[]"

    expect mark_damaged("payroll", 1).status() == 200
    marked = report()
    expect refusal(marked) == "409 no_recovery_set" and marked.text_at("system") == "payroll"
    expect named_in(prune(0), "removed") == "payroll 1"
    expect report().status() == 409 and report().body == marked.body
  })
}

test "if every system is awaiting, the set has no members" {
  with_server(() => {
    _ = register("lab")
    expect report().status() == 200
    expect report().body == `{"members":[],"awaiting":["lab"],"resend":[],"stepped_over":[]}`
    expect prune(0).body == `{"removed":[],"more":false}`
  })
}

test "pruning goes by the set while a system is awaiting" {
  with_server(() => {
    (purchasing, stockroom) = (register("purchasing"), register("stockroom"))
    for count in [10, 20, 30] {
      expect upload(purchasing, "stockroom:{count}", "").status() == 201
      expect upload(stockroom, "", "purchasing:{count}").status() == 201
    }

    _ = register("lab")
    expect named_in(prune(1), "removed") == "purchasing 1, stockroom 1"
    expect chosen() == "purchasing 3, stockroom 3" and awaiting() == `["lab"]`
  })
}

test "no member remembers a message from an awaiting system, and all that it was sent is resent" {
  with_server(() => {
    (lab, stockroom) = (register("lab"), register("stockroom"))
    expect upload(stockroom, "lab:5", "lab:0").status() == 201
    expect upload(stockroom, "lab:7", "lab:3").status() == 201
    expect chosen() == "stockroom 1" and named_in(report(), "stepped_over") == "stockroom 2"
    expect report().json_at("resend") == `[{"from":"stockroom","to":"lab","first":1,"last":5}]`
    expect named_in(prune(0), "removed") == ""

    expect mark_damaged("stockroom", 1).status() == 200
    refused = report()
    expect refusal(refused) == "409 no_recovery_set"
    expect refused.text_at("system") == "stockroom" and refused.text_at("sender") == "lab"

    expect upload(lab, "stockroom:3", "stockroom:7").status() == 201
    expect chosen() == "lab 1, stockroom 2" and report().json_at("resend") == "[]"
  })
}

test "a first backup is needed even if it leaves no set" {
  with_server(() => {
    _ = set_up_pair()
    expect upload(register("lab"), "", "purchasing:1").status() == 201
    expect refusal(report()) == "409 no_recovery_set" and report().text_at("system") == "lab"
  })
}

const pair = `{"purchasing":1,"stockroom":1}`

test "a restore opens and finishes without the awaiting systems, and goes on showing them" {
  with_server(() => {
    _ = set_up_pair()
    (_, lab) = (register("payroll"), register("lab"))
    opened = open_restore(`{"at_most":{"lab":1}}`)
    expect opened.int_at("number") == 1
      and named_in(opened, "members") == "purchasing 1, stockroom 1"
    expect opened.json_at("awaiting") == `["lab","payroll"]`

    for named in [
      `{"purchasing":1,"stockroom":1,"lab":1}`,
      `{"purchasing":1,"stockroom":1,"lab":0}`,
    ] {
      expect refusal(finish_restore(1, named)) == "409 set_changed"
    }

    finished = finish_restore(1, pair)
    expect finished.status() == 200 and undone("stockroom") == "stockroom 2"
    expect named_in(finished, "members") == "purchasing 1, stockroom 1"
    expect finished.json_at("awaiting") == `["lab","payroll"]`

    expect refusal(upload(lab, "", "")) == "409 wrong_restore" and awaiting() == `["lab","payroll"]`
    expect upload(lab, "", "", restore: 1).status() == 201
    expect chosen() == "lab 1, purchasing 1, stockroom 1" and awaiting() == `["payroll"]`
    expect show_restore(1).body == finished.body

    expect staff().delete("/systems/payroll").status() == 204
    kill()
    start([])
    expect show_restore(1).body == finished.body
  })
}

test "a first backup doesn't get into an open restore, and finishing undoes it" {
  body = each(`{}`, `{"at_most":{"lab":1}}`)
  with_server(() => {
    (purchasing, _) = set_up_pair()
    lab = register("lab")
    expect open_restore(body).status() == 201
    expect upload(purchasing, "stockroom:10,lab:2", "").status() == 201
    expect upload(lab, "", "purchasing:2").status() == 201
    expect chosen() == "lab 1, purchasing 2, stockroom 1" and awaiting() == "[]"

    shown = show_restore(1)
    expect named_in(shown, "members") == "purchasing 1, stockroom 1"
    expect shown.json_at("awaiting") == `["lab"]`
    expect named_in(shown, "stepped_over") == "lab 1, purchasing 2, stockroom 2"
    expect finish_restore(1, pair).json_at("awaiting") == `["lab"]` and undone("lab") == "lab 1"

    // These aren't the two messages that the lab's backup remembers.
    expect upload(purchasing, "stockroom:10,lab:2", "", restore: 1).status() == 201
    expect chosen() == "purchasing 3, stockroom 1" and awaiting() == `["lab"]`
    expect upload(lab, "", "", restore: 1).status() == 201
    expect chosen() == "lab 2, purchasing 3, stockroom 1"
  })
}

test "a system whose uploads a finish undid is awaiting again, until its next" {
  with_server(() => {
    (payroll, lab) = (register("payroll"), register("lab"))
    expect upload(payroll, "", "").status() == 201 and open_restore().status() == 201
    expect upload(lab, "", "").int_at("number") == 1
    expect finish_restore(1, `{"payroll":1}`).status() == 200
    expect report().status() == 200 and chosen() == "payroll 1" and awaiting() == `["lab"]`

    second = open_restore()
    expect named_in(second, "members") == "payroll 1" and second.json_at("awaiting") == `["lab"]`
    expect cancel_restore(2).status() == 200
    expect refusal(staff().delete("/systems/lab")) == "409 in_use"

    expect named_in(prune(1, undone: true), "removed") == ""
    expect named_in(prune(0, undone: true), "removed") == "lab 1" and awaiting() == `["lab"]`
    expect refusal(staff().delete("/systems/lab")) == "409 in_use"

    expect upload(lab, "", "", restore: 1).status() == 201
    expect chosen() == "lab 2, payroll 1" and awaiting() == "[]"
    expect mark_damaged("lab", 2).status() == 200
    expect refusal(report()) == "409 no_recovery_set" and report().text_at("system") == "lab"
  })
}

test "a system that's awaiting again is held so by the next restore, whatever its limit" {
  body = each(`{}`, `{"at_most":{"lab":1}}`, `{"at_most":{"lab":9}}`)
  with_server(() => {
    _ = set_up_pair()
    lab = register("lab")
    for number in 1..=2 {
      expect open_restore(body).status() == 201
      expect upload(lab, "", "", restore: number - 1).int_at("number") == number
      expect show_restore(number).json_at("awaiting") == `["lab"]` and awaiting() == "[]"
      expect finish_restore(number, pair).status() == 200

      kill()
      start([])
      expect chosen() == "purchasing 1, stockroom 1" and awaiting() == `["lab"]`
    }
  })
}

test "a limit of 0 restores to before a system joined" {
  with_server(() => {
    (purchasing, lab) = (register("purchasing"), register("lab"))
    for sent in ["", "lab:5"] { expect upload(purchasing, sent, "").status() == 201 }
    expect upload(lab, "", "purchasing:5").status() == 201
    expect open_restore(`{"at_most":{"lab":-1}}`).status() == 400

    first = open_restore(`{"at_most":{"lab":0}}`)
    expect first.status() == 201 and first.int_at("number") == 1
    expect named_in(first, "members") == "purchasing 2" and first.json_at("awaiting") == `["lab"]`
    expect first.json_at("resend") == `[{"from":"purchasing","to":"lab","first":1,"last":5}]`
    expect named_in(first, "stepped_over") == "lab 1" and chosen() == "lab 1, purchasing 2"
    expect cancel_restore(1).status() == 200 and chosen() == "lab 1, purchasing 2"

    expect refusal(open_restore(`{"at_most":{"purchasing":1}}`)) == "409 no_recovery_set"
    second = open_restore(`{"at_most":{"purchasing":1,"lab":0}}`)
    expect second.int_at("number") == 2 and named_in(second, "members") == "purchasing 1"
    expect second.json_at("awaiting") == `["lab"]` and second.json_at("resend") == "[]"
    expect finish_restore(2, `{"purchasing":1}`).status() == 200
    expect undone("lab") == "lab 1" and undone("purchasing") == "purchasing 2"

    restored = report()
    expect chosen() == "purchasing 1" and awaiting() == `["lab"]`
    expect restored.json_at("stepped_over") == "[]"

    kill()
    start([])
    expect report().body == restored.body
  })
}

test "a limit of 0 gets round a first backup that leaves no set" {
  with_server(() => {
    (purchasing, lab) = (register("purchasing"), register("lab"))
    expect upload(purchasing, "", "").status() == 201
    expect upload(lab, "", "purchasing:5").status() == 201
    refused = open_restore()
    expect refusal(refused) == "409 no_recovery_set"
    expect refused.text_at("system") == "lab" and refused.text_at("sender") == "purchasing"

    opened = open_restore(`{"at_most":{"lab":0}}`)
    expect opened.status() == 201 and opened.int_at("number") == 1
    expect named_in(opened, "members") == "purchasing 1" and opened.json_at("awaiting") == `["lab"]`
    expect named_in(opened, "stepped_over") == "lab 1"
    expect refusal(report()) == "409 no_recovery_set"
  })
}

test "a system that a limit of 0 left at its quota is freed without removing a sound backup" {
  scene.with_quota(10, () => {
    (lab, payroll) = (register("lab"), register("payroll"))
    expect upload(lab, "", "", "0123456789").status() == 201
    for _ in 1..=3 { expect upload(payroll, "", "", "x").status() == 201 }
    expect open_restore(`{"at_most":{"lab":0,"payroll":2}}`).status() == 201
    expect finish_restore(1, `{"payroll":2}`).status() == 200
    expect refusal(upload(lab, "", "", "x", restore: 1)) == "403 over_quota"

    pruned = prune(0, seconds: 1_000_000_000_000, undone: true)
    expect named_in(pruned, "removed") == "lab 1, payroll 3"
    expect upload(lab, "", "", "x", restore: 1).status() == 201
    expect chosen() == "lab 2, payroll 2"
  })
}

test "a drill leaves a first backup alone, and no system is removed until it ends" {
  with_server(() => {
    (lab, _) = (register("lab"), register("typo"))
    opened = open_restore()
    expect opened.json_at("members") == "[]" and opened.json_at("awaiting") == `["lab","typo"]`
    refused = staff().delete("/systems/typo")
    expect refusal(refused) == "409 restore_open" and refused.int_at("number") == 1

    expect upload(lab, "", "").status() == 201 and cancel_restore(1).status() == 200
    expect staff().delete("/systems/typo").status() == 204
    expect chosen() == "lab 1" and awaiting() == "[]"
  })
}

test "a first backup that arrives with the finish is either undone or refused" {
  head_start = each(0ms, 1ms, 10ms, 1s)
  with_server(() => {
    _ = set_up_pair()
    lab = register("lab")
    expect open_restore().status() == 201
    (uploaded, finished) = simulate(only: [], () => {
      tasks.all(
        () => upload(lab, "", ""),
        () => {
          wait(head_start)
          finish_restore(1, pair)
        },
      )
    })

    expect finished.status() == 200 and finished.json_at("awaiting") == `["lab"]`
    if uploaded.status() == 201 {
      expect undone("lab") == "lab 1"
    } else {
      expect refusal(uploaded) == "409 wrong_restore"
    }

    expect chosen() == "purchasing 1, stockroom 1" and awaiting() == `["lab"]`
  })
}

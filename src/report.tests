import server/scenarios { anonymous, power_loss, start }
import ./scene {
  chosen, mark_damaged, named_in, refusal, register, set_up_hospital, staff, with_server, upload,
}

with scenarios

test "the set steps back from an order that was never sent, and says what to resend" {
  with_server(() => {
    _ = set_up_hospital()
    expect chosen() == "payroll 1, purchasing 2, stockroom 1"

    report = staff().get("/recovery-set")
    expect staff().get(report.text_at("members.2.download")).body == "stockroom on Monday"
    expect report.int_at("resend.size") == 2
    expect report.json_at("resend.0")
      == `{"from":"purchasing","to":"stockroom","first":5,"last":10}`
    expect report.json_at("resend.1") == `{"from":"stockroom","to":"payroll","first":2,"last":2}`
  })
}

test "a sender's new backup lets the others move forward" {
  with_server(() => {
    expect upload(set_up_hospital(), "stockroom:12", "").status() == 201
    expect chosen() == "payroll 2, purchasing 3, stockroom 2"
    expect staff().get("/recovery-set").json_at("resend") == "[]"
  })
}

test "when there's no set, the reply says which system is in the way" {
  with_server(() => {
    (a, b) = (register("a"), register("b"))
    expect upload(a, "b:1", "").status() == 201
    expect upload(b, "", "").status() == 201 and mark_damaged("b", 1).status() == 200
    missing = staff().get("/recovery-set")
    expect refusal(missing) == "409 no_recovery_set" and missing.text_at("system") == "b"

    expect upload(b, "", "a:2").status() == 201
    ahead = staff().get("/recovery-set")
    expect refusal(ahead) == "409 no_recovery_set"
    expect ahead.text_at("system") == "b" and ahead.text_at("sender") == "a"
  })
}

test "only staff see the set" {
  with_server(() => {
    expect set_up_hospital().get("/recovery-set").status() == 403
    expect anonymous().get("/recovery-set").status() == 401
  })
}

test "marking a backup damaged steps back the systems that depended on it, for good" {
  with_server(() => {
    expect upload(set_up_hospital(), "stockroom:12", "").status() == 201
    for _ in 0..2 {
      expect mark_damaged("purchasing", 3).json_at("damaged") == "true"
    }

    expect chosen() == "payroll 1, purchasing 2, stockroom 1"

    power_loss()
    start([])
    expect chosen() == "payroll 1, purchasing 2, stockroom 1"
    expect staff().get("/systems/purchasing/backups/3").body == "contents"

    expect mark_damaged("payroll", 1).status() == 200
    expect refusal(staff().get("/recovery-set")) == "409 no_recovery_set"
  })
}

test "only staff mark a backup damaged, and it has to exist" {
  with_server(() => {
    purchasing = set_up_hospital()
    expect purchasing.post("/systems/purchasing/backups/2/damaged", "").status() == 403
    expect mark_damaged("purchasing", 3).status() == 404
    expect mark_damaged("laundry", 1).status() == 404
  })
}

test "once a system's stepped-over backups are marked, it can carry on from lower counts" {
  with_server(() => {
    (a, b) = (register("a"), register("b"))
    expect upload(a, "b:5", "").status() == 201
    for count in [3, 7, 8] { expect upload(b, "", "a:{count}").status() == 201 }
    expect named_in(staff().get("/recovery-set"), "stepped_over") == "b 2, b 3"
    expect refusal(upload(b, "", "a:5")) == "409 counts_went_back"

    for number in [2, 3] { expect mark_damaged("b", number).status() == 200 }
    expect named_in(staff().get("/recovery-set"), "stepped_over") == ""

    // These aren't the messages 6 to 8 that b's marked backups remember.
    expect upload(a, "b:8", "").status() == 201
    expect chosen() == "a 2, b 1"
    expect upload(b, "", "a:5").status() == 201
    expect chosen() == "a 2, b 4"
  })
}

test "the system that's named is the one that ran out, and not one that only stepped back" {
  with_server(() => {
    (a, b, c, d) = (register("a"), register("b"), register("c"), register("d"))
    replies = [
      upload(a, "", ""),
      upload(b, "c:1", ""),
      upload(b, "c:5", "d:9"),
      upload(c, "", "b:2"),
      upload(c, "", "b:5"),
      upload(d, "b:8", ""),
    ]

    expect replies.all(reply => reply.status() == 201)
    report = staff().get("/recovery-set")
    expect refusal(report) == "409 no_recovery_set"
    expect report.text_at("system") == "c" and report.text_at("sender") == "b"
  })
}

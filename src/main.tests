// Scenes about who may call, and about the list of systems.
import server/scenarios { anonymous, count_writes_containing, kill, start }
import ./scene { refusal, register, staff_setting, try_register, with_key }

with scenarios

fn with_server(steps: fn()) { scenarios.run(main, settings: [staff_setting], steps) }

test "a system's name is taken for good, and its key isn't stored" {
  with_server(() => {
    reply = try_register("payroll")
    expect reply.status() == 201 and reply.text_at("name") == "payroll"
    expect count_writes_containing(reply.text_at("key")) == 0

    kill()
    start([])
    expect refusal(try_register("payroll")) == "409 name_taken"
  })
}

test "only staff register systems" {
  with_server(() => {
    body = `{"name":"stockroom"}`
    expect anonymous().post("/systems", body).status() == 401
    expect with_key("eve", "a-key-that-was-never-issued").post("/systems", body).status() == 401
    expect register("payroll").post("/systems", body).status() == 403
  })
}

test "a name has to fit in a path and in a list of counts" {
  with_server(() => {
    for name in ["", "Payroll", "a/b", "a:b", "a,b", "..", "é", "a".repeat(65)] {
      expect try_register(name).status() == 400
    }

    for name in ["a", "ward-7_lab", "a".repeat(64)] { expect try_register(name).status() == 201 }
  })
}

test "the vault holds 50 systems" {
  with_server(() => {
    for number in 0..50 { expect try_register("s{number}").status() == 201 }
    expect refusal(try_register("one-more")) == "409 too_many_systems"
  })
}

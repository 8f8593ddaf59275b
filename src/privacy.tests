// These find the server's routes by themselves, so they cover any that's added later.
import server/scenarios { Reply, TestClient, anonymous, fill_in_path, served_routes }
import server/two_worlds
import ./scene { mark_damaged, prune, register, staff, with_server, upload, with_key }

with scenarios

fn stranger() -> TestClient { with_key("eve", "a-key-that-was-never-issued") }

test "only staff get into any route but the upload and the health check" {
  with_server(() => {
    (a, b, replaced) = (register("a"), register("b"), register("c"))
    named_as_staff = register("rosa")
    expect upload(a, "b:1", "").status() == 201
    expect staff().post("/systems/c/key", "").status() == 200

    for (method, pattern) in served_routes() {
      if "{method} {pattern}" is "POST /systems/:name/backups" | "GET /healthz" { continue }
      for path in fill_in_path(pattern, ["a", "1"]) {
        for system in [a, b, named_as_staff] {
          expect system.call(method, path, "").status() == 403
        }

        for other in [anonymous(), stranger(), replaced] {
          expect other.call(method, path, "").status() == 401
        }
      }
    }
  })
}

// Uploads that are refused for each reason, and one that's accepted.
fn probe(system: TestClient, peer: Str) {
  for count in [0, 6, 100] {
    _ = upload(system, "{peer}:{count}", "{peer}:{count}", "")
    _ = upload(TestClient { ..system, name: peer }, "{system.name}:{count}", "")
  }

  _ = upload(system, "nobody:1", "")
  _ = upload(system, "{peer}:100", "{peer}:100", restore: 1)
  expect upload(system, "{peer}:0", "{peer}:0").status() == 409
  expect upload(system, "{peer}:100", "{peer}:100").status() == 201
}

fn try_restoring(outsider: TestClient) {
  _ = outsider.post("/restores", `{"at_most":{"a":1}}`)
  _ = outsider.post("/restores/1/finish", `{"members":{"a":2,"b":1}}`)
}

type Secret = uploaded | counts | marked | pruned | restoring

test "nobody but staff can tell anything about another system's backups" {
  set_time_limit(5m)
  secret = each(Secret.all)
  two_worlds.run(with_server, worlds => {
    (a, b) = (register("a"), register("b"))
    for system in [a, a] { expect upload(system, "b:1", "b:1").status() == 201 }
    expect upload(b, "a:1", "a:1").status() == 201

    outsiders = [b, anonymous(), stranger()]
    _ = match secret {
      :uploaded => worlds.secretly(staff(), outsiders, () => upload(a, "b:7", "b:7"))
      :counts => worlds.secretly_either(
        staff(),
        outsiders,
        () => upload(a, "b:5", "b:9", "Monday"),
        () => upload(a, "b:70", "b:2", "Wednesday"),
      )
      :marked => worlds.secretly(staff(), outsiders, () => mark_damaged("a", 2))
      :pruned => worlds.secretly(staff(), outsiders, () => prune(0))
      :restoring => worlds.secretly(staff(), outsiders, () => scene.open_restore())
    }

    probe(b, "a")
    for outsider in outsiders { try_restoring(outsider) }
  })
}

test "a system's key doesn't reveal what its own earlier backups hold" {
  set_time_limit(5m)
  two_worlds.run(with_server, worlds => {
    (a, _) = (register("a"), register("b"))
    _ = worlds.secretly_either(
      staff(),
      [a],
      () => upload(a, "b:7", "b:9", "Monday"),
      () => upload(a, "b:70", "b:12", "Wednesday"),
    )

    probe(a, "b")
    try_restoring(a)
  })
}

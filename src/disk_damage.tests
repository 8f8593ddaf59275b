// Scenes in which a stored backup's file is changed or lost behind the server's back.
import json
import tasks
import server/scenarios {
  Reply, TestClient, anonymous, kill, read_file_bytes, remove_file, set_disk_fault, start,
  start_command, stored_rows, wait, write_file,
}
import ./scene {
  chosen, mark_damaged, named_in, prune, refusal, register, set_up_orders, staff, with_server,
  upload,
}

with scenarios

data Stored { download: Text, file: Text }

fn stored(system: Str, number: Int) -> Stored {
  rows = stored_rows("backups")
  row = rows.first_where(each => each.key == "\"{system}\", {number}") else panic("it isn't stored")
  name = json.parse(row.value).at("file").at("blob").at("blob$").text()
  Stored { download: "/systems/{system}/backups/{number}", file: "data/blobs/{name}" }
}

fn store(client: TestClient, contents: [u8]) -> Stored {
  reply = upload(client, "", "", contents)
  Stored { ..stored(client.name, reply.int_at("number")), download: reply.text_at("download") }
}

fn Stored.on_disk(self) -> List<u8> { read_file_bytes(@file) else panic("the file isn't there") }

fn flipped(take bytes: List<u8>, at: Int) -> List<u8> {
  bytes[at] ^= 1
  bytes
}

type Harm = changed | cut_short | added_to | emptied | swapped | removed

fn Stored.suffer(self, harm: Harm, other: Stored) {
  bytes = @on_disk()
  match harm {
    :changed => write_file(@file, flipped(bytes, 0))
    :cut_short => write_file(@file, bytes[..bytes.size - 1])
    :added_to => write_file(@file, concat([bytes, "x"]))
    :emptied => write_file(@file, "")
    :swapped => write_file(@file, other.on_disk())
    :removed => remove_file(@file)
  }
}

test "a backup whose file is harmed gets 503, and staff can fall back on an older one" {
  (harm, restarts) = (each(Harm.all), each(false, true))
  with_server(() => {
    a = register("a")
    (older, newer) = (store(a, "Monday"), store(a, "Friday"))
    expect staff().get(newer.download).body == "Friday"

    newer.suffer(harm, older)
    if restarts {
      kill()
      start([])
    }

    expect staff().get(newer.download).status() == 503

    // The vault can't tell this from a disk that will come back, so marking it is up to staff.
    expect chosen() == "a 2"
    expect mark_damaged("a", 2).status() == 200
    expect chosen() == "a 1" and staff().get(older.download).body == "Monday"
    expect staff().get(newer.download).status() == 503
  })
}

test "a change to any byte of the file is noticed, and the file works again once it's put back" {
  with_server(() => {
    backup = store(register("a"), "Monday")
    whole = backup.on_disk()
    for at in 0..whole.size {
      write_file(backup.file, flipped(whole, at))
      expect staff().get(backup.download).status() == 503
    }

    write_file(backup.file, whole)
    expect staff().get(backup.download).body == "Monday"
  })
}

// The status has been sent by the time that the server reads that far.
test "a long download breaks off before a changed byte, even when it's resumed" {
  at = each(140_000, 199_999)
  with_server(() => {
    contents = List.filled_by(200_000, i => u8(i % 251))
    backup = store(register("a"), contents)
    resuming = staff().with_header("if-range", staff().get(backup.download).header("etag"))
    write_file(backup.file, flipped(backup.on_disk(), at))

    for from, client in [staff(), resuming.with_header("range", "bytes=1-")] {
      reply = client.get(backup.download)
      expect reply.end is :truncated and contents[from..at].starts_with(reply.bytes())
    }

    expect resuming.with_header("range", "bytes={at}-").get(backup.download).status() == 503
  })
}

// An upload waits while more than four of its system's files are still to be deleted.
test "backups whose files are gone can be pruned, and don't hold up the next upload" {
  with_server(() => {
    a = register("a")
    for number in 1..=6 {
      remove_file(store(a, "lost").file)
      expect mark_damaged("a", number).status() == 200
    }

    expect named_in(prune(0), "removed") == "a 1, a 2, a 3, a 4, a 5, a 6"
    expect staff().get(store(a, "Monday").download).body == "Monday"
  })
}

// What pruning removed, or else the member that stopped it.
fn outcome(reply: Reply) -> Text {
  if reply.status() == 200 { return named_in(reply, "removed") }
  expect refusal(reply) == "409 member_unreadable"
  "stopped by {reply.text_at("system")} {reply.int_at("number")}"
}

test "pruning removes nothing until every member's file is back" {
  with_server(() => {
    _ = set_up_orders()
    (purchasing, stockroom) = (stored("purchasing", 3), stored("stockroom", 7))
    (sent, received) = (purchasing.on_disk(), stockroom.on_disk())
    for member in [purchasing, stockroom] { remove_file(member.file) }
    expect outcome(prune(0)) == "stopped by purchasing 3"

    write_file(purchasing.file, sent)
    expect outcome(prune(0)) == "stopped by stockroom 7"

    write_file(stockroom.file, received[..received.size - 1])
    expect outcome(prune(0)) == "stopped by stockroom 7"
    for (system, count) in [("purchasing", 3), ("stockroom", 7)] {
      list = staff().get("/systems/{system}/backups")
      expect list.int_at("backups.size") == count and not list.contains(`"damaged":true`)
    }

    write_file(stockroom.file, received)
    expect outcome(prune(0))
      == "purchasing 1, purchasing 2, "
        + "stockroom 1, stockroom 2, stockroom 3, stockroom 4, stockroom 5, stockroom 6"
  })
}

test "a bad request is refused ahead of an open restore, and that ahead of other conflicts" {
  with_server(() => {
    member = store(register("payroll"), "Monday")
    expect scene.open_restore().int_at("number") == 1
    remove_file(member.file)

    expect refusal(scene.open_restore(`{"at_most":{"nobody":1}}`)) == "400 unknown_system"
    expect prune(-1).status() == 400
    expect refusal(scene.try_register("payroll")) == "409 restore_open"
    expect refusal(prune(0)) == "409 restore_open"

    expect scene.cancel_restore(1).status() == 200
    expect refusal(scene.try_register("payroll")) == "409 name_taken"
    expect refusal(prune(0)) == "409 member_unreadable"
  })
}

test "once a member whose file is gone is marked, pruning goes by the set behind it" {
  with_server(() => {
    _ = set_up_orders()
    remove_file(stored("purchasing", 3).file)
    expect mark_damaged("purchasing", 3).status() == 200
    expect scene.names_in(prune(0), "removed").sorted().join(", ")
      == "purchasing 1, purchasing 3, stockroom 1, stockroom 2, stockroom 3"
    expect staff().get("/systems/purchasing/backups/2").body == "sent 20"
    expect staff().get("/systems/stockroom/backups/4").body == "received 20"
  })
}

test "pruning leaves a marked backup that still downloads, until there's a sound one" {
  with_server(() => {
    payroll = register("payroll")
    (monday, tuesday) = (store(payroll, "Monday"), store(payroll, "Tuesday"))
    remove_file(tuesday.file)
    for number in [1, 2] { expect mark_damaged("payroll", number).status() == 200 }
    for keep in [3, 1] { expect prune(keep).body == `{"removed":[],"more":false}` }
    expect staff().get(monday.download).body == "Monday"

    _ = store(payroll, "Wednesday")
    expect outcome(prune(3)) == "payroll 1, payroll 2"
  })
}

fn count_stored() -> Int { stored_rows("backups").size }

type Role = older | member | stepped_over | marked

test "a file that's gone or has the wrong length stops pruning just if it's a member's" {
  (harm, role) = (each(Harm.cut_short, :added_to, :emptied, :removed), each(Role.all))
  (size, keep) = (each(1, 65_536, 200_000), each(0, 1))
  with_server(() => {
    (b, a) = (register("b"), register("a"))
    other = store(a, "other")
    contents = List.filled(size, u8(7))
    for received in ["", "", "", "a:1", "a:1"] {
      expect upload(b, "", received, contents).status() == 201
    }

    expect mark_damaged("b", 5).status() == 200
    number = match role {
      :older => 2
      :member => 3
      :stepped_over => 4
      :marked => 5
    }

    stored("b", number).suffer(harm, other)

    if role is :member {
      expect outcome(prune(keep)) == "stopped by b 3" and count_stored() == 6
      expect chosen() == "a 1, b 3"
    } else {
      expect outcome(prune(keep)) == if keep == 0 { "b 5, b 1, b 2" } else { "b 5, b 1" }
    }
  })
}

test "pruning notices a change to any byte of a short member, or another file in its place" {
  with_server(() => {
    a = register("a")
    (older, member) = (store(a, "Monday"), store(a, "Friday"))
    whole = member.on_disk()
    for at in 0..whole.size {
      write_file(member.file, flipped(whole, at))
      expect outcome(prune(0)) == "stopped by a 2"
    }

    member.suffer(:swapped, older)
    expect outcome(prune(0)) == "stopped by a 2"

    write_file(member.file, whole)
    expect outcome(prune(0)) == "a 1"
  })
}

test "pruning checks the first 64 KiB of a member of any length, and no further" {
  size = each(65_535, 65_536, 65_537, 131_072, 131_073)
  with_server(() => {
    a = register("a")
    (_, member) = (store(a, "Monday"), store(a, List.filled_by(size, i => u8(i % 251))))
    whole = member.on_disk()
    write_file(member.file, flipped(whole, min(size, 65_536) - 1))
    expect outcome(prune(0)) == "stopped by a 2"

    write_file(member.file, if size > 65_536 { flipped(whole, 65_536) } else { whole })
    expect outcome(prune(0)) == "a 1"
  })
}

// Pruning checks a file by beginning its download, and these headers would change a download.
test "a download's headers never make pruning blame a good file, or pass a bad one" {
  range = each("bytes=1-", "bytes=6-", "bytes=99-")
  with_server(() => {
    a = register("a")
    (_, member) = (store(a, "Monday"), store(a, "Friday"))
    (whole, tag) = (member.on_disk(), staff().get(member.download).header("etag"))
    for (name, value) in [("if-none-match", "*"), ("if-none-match", tag[..]), ("if-match", `"x"`)] {
      reply = staff().with_header(name, value).post("/prune", `{"keep_older":0}`)
      expect reply.status() == 412 and count_stored() == 2
    }

    resuming = staff().with_header("if-range", tag).with_header("range", range)
    write_file(member.file, flipped(whole, 0))
    expect outcome(resuming.post("/prune", `{"keep_older":0}`)) == "stopped by a 2"

    write_file(member.file, whole)
    expect outcome(resuming.post("/prune", `{"keep_older":0}`)) == "a 1"
  })
}

test "of several unreadable members, pruning names the first by name, with nothing to remove" {
  with_server(() => {
    for name in ["c", "b", "d"] { remove_file(store(register(name), "lost").file) }
    _ = store(register("a"), "whole")
    expect outcome(prune(0)) == "stopped by b 1"
  })
}

test "pruning is stopped by a member that a mark brings into the set at the same time" {
  with_server(() => {
    a = register("a")
    backups = ["Monday", "Tuesday", "Wednesday"].map(day => store(a, day))
    remove_file(backups[1].file)
    (pruned, _) = simulate(only: [], () => {
      tasks.all(() => outcome(prune(0)), () => mark_damaged("a", 3))
    })

    // In the first, pruning came before the mark.
    expect pruned is "a 1, a 2" | "stopped by a 2"
  })
}

test "pruning is stopped by a member that an upload lets into the set at the same time" {
  with_server(() => {
    (a, b) = (register("a"), register("b"))
    for system in [a, a, b] { _ = store(system, "whole") }
    expect upload(b, "", "a:1").status() == 201
    remove_file(stored("b", 2).file)
    (pruned, _) = simulate(only: [], () => {
      tasks.all(() => outcome(prune(0)), () => upload(a, "b:1", ""))
    })

    // In the first, pruning came before the upload.
    expect pruned is "a 1" | "stopped by b 2"
  })
}

test "pruning looks again if the set moves while it opens a file, even under a key" {
  (is_lost, has_key) = (each(false, true), each(false, true))
  with_server(() => {
    a = register("a")
    backups = ["Monday", "Tuesday", "Wednesday"].map(day => store(a, day))
    if is_lost { remove_file(backups[1].file) }
    client = if has_key { staff().with_header("idempotency-key", "tonight") } else { staff() }

    set_disk_fault(:stalled(backups[2].file))
    (reply, _) = tasks.all(
      () => client.post("/prune", `{"keep_older":0}`),
      () => {
        wait(2s)
        expect mark_damaged("a", 3).status() == 200
        set_disk_fault(:ok)
      },
    )

    expect outcome(reply) == if is_lost { "stopped by a 2" } else { "a 3, a 1" }
    if has_key {
      expect client.post("/prune", `{"keep_older":0}`).body == reply.body
    }
  })
}

test "a refused pruning can be repeated under its key, and one that's done gets its first answer" {
  with_server(() => {
    a = register("a")
    (_, member) = (store(a, "Monday"), store(a, "Friday"))
    (whole, repeating) = (member.on_disk(), staff().with_header("idempotency-key", "tonight"))
    remove_file(member.file)
    expect outcome(repeating.post("/prune", `{"keep_older":0}`)) == "stopped by a 2"

    write_file(member.file, whole)
    expect outcome(repeating.post("/prune", `{"keep_older":0}`)) == "a 1"

    remove_file(member.file)
    expect outcome(repeating.post("/prune", `{"keep_older":0}`)) == "a 1"
  })
}

test "if a member's disk hangs, pruning times out and removes nothing" {
  with_server(() => {
    a = register("a")
    (_, member) = (store(a, "Monday"), store(a, "Friday"))
    set_disk_fault(:stalled(member.file))
    (reply, _) = tasks.all(
      () => prune(0),
      () => {
        wait(40s)
        set_disk_fault(:ok)
      },
    )

    expect reply.status() == 503 and count_stored() == 2
  })
}

// Whether a vault that's started with this setting exits, and blames the backups' folder.
fn refuses_to_start(setting: Str) -> Bool {
  vault = start_command(setting)
  if vault.wait_for_exit(1m) is some(code) {
    expect code == 2 and vault.stderr().contains("data/blobs") and vault.stdout() == ""
    return true
  }

  expect anonymous().get("/healthz").status() == 200
  vault.signal(:term)
  expect vault.wait_for_exit(1m) == 0
  false
}

// Of payroll's backups, 1 is marked and 3 is undone, and they're on record like any other.
test "DATA_THERE stops the vault just when it has backups on record, and none of their files" {
  is_lost = List.filled_by(each(0..4), _ => each(false, true))
  stray = each("", "lost+found/{"a".repeat(32)}", "{"a".repeat(32)}/notes", "z".repeat(32), "cafe")
  with_server(() => {
    payroll = register("payroll")
    backups = is_lost.map(_ => store(payroll, "contents"))
    if backups.size == 3 {
      expect scene.open_restore(`{"at_most":{"payroll":2}}`).status() == 201
      expect scene.finish_restore(1, `{"payroll":2}`).status() == 200
    }

    if backups.size > 0 { expect mark_damaged("payroll", 1).status() == 200 }
    listed = staff().get("/systems/payroll/backups").body
    kill()

    for at, backup in backups {
      if is_lost[at] { remove_file(backup.file) }
    }

    if stray != "" { write_file("data/blobs/{stray}", "this isn't a backup") }
    for setting in ["DATA_THERE=1", "DATA_THERE=true"] {
      expect refuses_to_start(setting) == (is_lost.has(true) and not is_lost.has(false))
    }

    expect not refuses_to_start("DATA_THERE=0")
    start([])
    expect staff().get("/systems/payroll/backups").body == listed
    for at, backup in backups {
      expect staff().get(backup.download).status() == if is_lost[at] { 503 } else { 200 }
    }
  })
}

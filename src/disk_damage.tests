// Scenes in which a stored backup's file is changed or lost behind the server's back.
import json
import server/scenarios {
  Reply, TestClient, kill, read_file_bytes, remove_file, start, stored_rows, write_file,
}
import ./main
import ./scene {
  chosen, mark_damaged, named_in, prune, refusal, register, set_up_orders, staff, staff_setting,
  upload,
}

with scenarios

fn with_server(steps: fn()) {
  scenarios.run(main.main, settings: [staff_setting, "DATA=data"], steps)
}

data Stored { download: Text, file: Text }

fn stored(system: Str, number: Int) -> Stored {
  rows = stored_rows("backups")
  row = rows.first_where(each => each.key == "\"{system}\", {number}") else panic("it isn't stored")
  name = json.parse(row.value).at("file").at("blob").at("blob$").text()
  Stored { download: "/systems/{system}/backups/{number}", file: "data/blobs/{name}" }
}

fn store(client: TestClient, contents: [u8]) -> Stored {
  reply = upload(client, "", "", contents)
  Stored { ..stored(client.name, reply.int_at("number")), download: reply.text_at("download") }
}

fn Stored.on_disk(self) -> List<u8> { read_file_bytes(@file) else panic("the file isn't there") }

fn flipped(take bytes: List<u8>, at: Int) -> List<u8> {
  bytes[at] ^= 1
  bytes
}

type Harm = changed | cut_short | added_to | emptied | swapped | removed

fn Stored.suffer(self, harm: Harm, other: Stored) {
  bytes = @on_disk()
  match harm {
    :changed => write_file(@file, flipped(bytes, 0))
    :cut_short => write_file(@file, bytes[..bytes.size - 1])
    :added_to => write_file(@file, concat([bytes, "x"]))
    :emptied => write_file(@file, "")
    :swapped => write_file(@file, other.on_disk())
    :removed => remove_file(@file)
  }
}

test "a backup whose file is harmed gets 503, and staff can fall back on an older one" {
  (harm, restarts) = (each(Harm.all), each(false, true))
  with_server(() => {
    a = register("a")
    (older, newer) = (store(a, "Monday"), store(a, "Friday"))
    expect staff().get(newer.download).body == "Friday"

    newer.suffer(harm, older)
    if restarts {
      kill()
      start([])
    }

    expect staff().get(newer.download).status() == 503

    // The vault can't tell this from a disk that will come back, so marking it is up to staff.
    expect chosen() == "a 2"
    expect mark_damaged("a", 2).status() == 200
    expect chosen() == "a 1" and staff().get(older.download).body == "Monday"
    expect staff().get(newer.download).status() == 503
  })
}

test "a change to any byte of the file is noticed, and the file works again once it's put back" {
  with_server(() => {
    backup = store(register("a"), "Monday")
    whole = backup.on_disk()
    for at in 0..whole.size {
      write_file(backup.file, flipped(whole, at))
      expect staff().get(backup.download).status() == 503
    }

    write_file(backup.file, whole)
    expect staff().get(backup.download).body == "Monday"
  })
}

// The status has been sent by the time that the server reads that far.
test "a long download breaks off before a changed byte, even when it's resumed" {
  at = each(140_000, 199_999)
  with_server(() => {
    contents = List.filled_by(200_000, i => u8(i % 251))
    backup = store(register("a"), contents)
    resuming = staff().with_header("if-range", staff().get(backup.download).header("etag"))
    write_file(backup.file, flipped(backup.on_disk(), at))

    for from, client in [staff(), resuming.with_header("range", "bytes=1-")] {
      reply = client.get(backup.download)
      expect reply.end is :truncated and contents[from..at].starts_with(reply.bytes())
    }

    expect resuming.with_header("range", "bytes={at}-").get(backup.download).status() == 503
  })
}

// An upload waits while more than four of its system's files are still to be deleted.
test "backups whose files are gone can be pruned, and don't hold up the next upload" {
  with_server(() => {
    a = register("a")
    for number in 1..=6 {
      remove_file(store(a, "lost").file)
      expect mark_damaged("a", number).status() == 200
    }

    expect named_in(prune(0), "removed") == "a 1, a 2, a 3, a 4, a 5, a 6"
    expect staff().get(store(a, "Monday").download).body == "Monday"
  })
}

// What pruning removed, or else the member that stopped it.
fn outcome(reply: Reply) -> Text {
  if reply.status() == 200 { return named_in(reply, "removed") }
  expect refusal(reply) == "409 member_unreadable"
  "stopped by {reply.text_at("system")} {reply.int_at("number")}"
}

test "pruning removes nothing until every member's file is back" {
  with_server(() => {
    set_up_orders()
    (purchasing, stockroom) = (stored("purchasing", 3), stored("stockroom", 7))
    (sent, received) = (purchasing.on_disk(), stockroom.on_disk())
    for member in [purchasing, stockroom] { remove_file(member.file) }
    expect outcome(prune(0)) == "stopped by purchasing 3"

    write_file(purchasing.file, sent)
    expect outcome(prune(0)) == "stopped by stockroom 7"

    write_file(stockroom.file, received[..received.size - 1])
    expect outcome(prune(0)) == "stopped by stockroom 7"
    for (system, count) in [("purchasing", 3), ("stockroom", 7)] {
      list = staff().get("/systems/{system}/backups")
      expect list.int_at("backups.size") == count and not list.contains(`"damaged":true`)
    }

    write_file(stockroom.file, received)
    expect outcome(prune(0))
      == "purchasing 1, purchasing 2, "
        + "stockroom 1, stockroom 2, stockroom 3, stockroom 4, stockroom 5, stockroom 6"
  })
}

test "once a member whose file is gone is marked, pruning goes by the set behind it" {
  with_server(() => {
    set_up_orders()
    remove_file(stored("purchasing", 3).file)
    expect mark_damaged("purchasing", 3).status() == 200
    expect scene.names_in(prune(0), "removed").sorted().join(", ")
      == "purchasing 1, purchasing 3, stockroom 1, stockroom 2, stockroom 3"
    expect staff().get("/systems/purchasing/backups/2").body == "sent 20"
    expect staff().get("/systems/stockroom/backups/4").body == "received 20"
  })
}

// The routes for one system's backups.
import error
import json { Json }
import server/attachments
import server/http { Request, Response, SignedIn, Staff }
import server/rules
import server/verbs { Verbs }
import ./access
import ./counts { Count, Counts, is_list, lists, parse_list }
import ./state { Backup, database, max_backups_per_system, State }

const max_backup_bytes = 1 << 40

pub fn add_routes(edit router: http.Router<Text>) {
  router.with(http.Options { max_body: max_backup_bytes, stream_body: true }, group => {
    group.write_stream("POST /systems/:name/backups", upload)
  })

  router.read("GET /systems/:name/backups", list)
  router.stream("GET /systems/:name/backups/:number", download)
  router.write("POST /systems/:name/backups/:number/damaged", mark_damaged)
}

pub data BackupId is Json { system: Text, number: Int }

pub data BackupView is Json {
  system: Text,
  number: Int,
  uploaded_at: Moment,
  size: Int,
  sha256: Text,
  sent: Map<Text, Count>,
  received: Map<Text, Count>,
  damaged: Bool,
  undone: Bool,
  download: Text,
}

pub fn view(state: State, system: Str, number: Int, backup: Backup) -> BackupView {
  claim result.describes(state, system, number, backup)

  BackupView {
    system,
    number,
    uploaded_at: backup.uploaded_at,
    size: backup.file.blob.size,
    sha256: backup.file.sha256,
    sent: backup.counts.sent,
    received: backup.counts.received,
    damaged: backup.is_damaged,
    undone: state.is_undone(system, number),
    download: "/systems/{system}/backups/{number}",
  }
}

pub spec fn BackupView.describes(
  self,
  state: State,
  system: Str,
  number: Int,
  backup: Backup,
) -> Bool {
  @system == system
    and @number == number
    and @download == "/systems/{system}/backups/{number}"
    and @uploaded_at == backup.uploaded_at
    and @size == backup.file.blob.size
    and @sha256 == backup.file.sha256
    and identical(@sent, backup.counts.sent)
    and identical(@received, backup.counts.received)
    and @damaged == backup.is_damaged
    and @undone == state.has_undone(system, number)
}

// Both are required, even when empty. Otherwise a misspelled `received` would be ignored, and the
// backup would seem to agree with anything.
data CountLists is http.Query { sent: Text, received: Text }

// The last restore that had finished when the backup was taken.
data Taken is http.Query { restore: Count = 0 }

fn CountLists.parse(self) -> Counts {
  claim succeeds == @are_well_formed()
  claim if succeeds { @spell(result) }

  shape: Literal = "must be a list like stockroom:12,payroll:3, with each name once"
  Counts {
    sent: error.check_field("sent", parse_list(@sent), shape),
    received: error.check_field("received", parse_list(@received), shape),
  }
}

spec fn CountLists.are_well_formed(self) -> Bool { is_list(@sent) and is_list(@received) }

spec fn CountLists.spell(self, counts: Counts) -> Bool {
  lists(@sent, counts.sent) and lists(@received, counts.received)
}

fn upload(
  caller: SignedIn<Text>,
  edit out: http.Stream,
  request: Request,
  name: Str,
  query: CountLists,
  taken: Taken,
) {
  // A system's own request is taken up, and nobody else's is.
  claim if access.is_system(caller, name) and query.are_well_formed() { attachments.receive called }
  claim before attachments.receive { access.is_system(caller, name) and query.are_well_formed() }

  // It's judged and stored under that system's name, with the counts and the restore that it gave.
  claim before check_upload(_, system, given, restore) {
    system == name and query.spell(given) and restore == taken.restore
  }

  claim before accept(_, system, given, restore, _, _) {
    system == name and query.spell(given) and restore == taken.restore
  }

  access.check_is_system(caller, name)
  counts = query.parse()
  attachments.receive(
    request,
    rules.caller(caller),
    database.upload_folder(),
    max_backup_bytes,
    edit out,
    database,
    // This saves reading a large body that would be refused anyway.
    (state, _) => {
      claim if fails { check_upload failed _ }

      check_upload(state, name, counts, taken.restore)
      name
    },
    (state, tx, file) => {
      claim if fails {
        accept failed _
      } else {
        accept.calls.size == 1 and any accept(_, _, _, _, stored, now) returned reply {
          identical(stored, file) and now == tx.now and identical(reply, result)
        }
      }

      accept(edit state, name, counts, taken.restore, file, tx.now)
    },
  )
}

pub fn check_upload(state: State, name: Str, counts: Counts, restore: Count) {
  claim if state.counts_never_shrink() { succeeds == may_upload(state, name, counts, restore) }

  if counts.peers().any(peer => peer == name or not state.systems.has(peer)) {
    fail error.bad_request("counts must be for other registered systems", code: "unknown_peer")
  }

  // This doesn't say which is right, since a backup from an undone history could be retried with
  // it.
  if restore != state.last_finished {
    fail error.conflict("that isn't the last finished restore", code: "wrong_restore")
  }

  if not state.counts_carry_on(name, counts) {
    fail error.conflict("a count is lower than in an earlier backup", code: "counts_went_back")
  }

  if state.backups.count_under(name) >= max_backups_per_system {
    fail error.conflict("this system's backups need pruning", code: "too_many_backups")
  }
}

// Stores the file as the system's next backup, and returns the reply.
pub fn accept(
  edit state: State,
  name: Str,
  counts: Counts,
  restore: Count,
  file: attachments.File,
  now: Moment,
) -> Response {
  // It's refused only for one of these reasons.
  claim if (old state).counts_never_shrink() {
    succeeds
      == (file.blob.size > 0
        and (old state).systems.row(name) is not none
        and may_upload(old state, name, counts, restore))
  }

  // It's stored as it was sent, the reply says so, and no other backup changes.
  claim if succeeds {
    state.systems.row(name) is some(system)
      and (old state).systems.row(name)?.last_number == system.last_number - 1
      and (old state).backups.row((name, system.last_number)) is none
      and state.backups.differs_only_at(old state.backups, (name, system.last_number))
      and state.backups.row((name, system.last_number)) is some(row)
      and identical(row.counts.value, counts)
      and identical(row.file, file)
      and row.uploaded_at == now
      and row.restore == restore
      and not row.is_damaged
      and result.status == 201
      and shows(result, state, name, system.last_number, row)
  }

  // A dump that failed often leaves an empty file, which mustn't take a real backup's place.
  if file.blob.size == 0 {
    fail error.bad_request("the backup is empty", code: "empty_backup")
  }

  check_upload(state, name, counts, restore)

  var system = error.found(state.systems.get(name))
  system.last_number += 1
  number = system.last_number
  state.systems.put(name, system)

  backup = Backup { counts: Frozen.of(counts), file, uploaded_at: now, restore }
  state.backups.insert((name, number), backup)
  http.json_of(201, view(state, name, number, backup))
}

// From NOTES.md, with its limit written out.
spec fn may_upload(state: State, name: Str, counts: Counts, restore: Int) -> Bool {
  (every peer: Text {
    if counts.sent.has(peer) or counts.received.has(peer) {
      peer != name and state.systems.row(peer) is not none
    }
  })
    and restore == state.last_finished
    and state.has_none_higher(name, counts)
    and state.backups.count_in(:under(name)) < 2_000
}

spec fn shows(reply: Response, state: State, system: Str, number: Int, backup: Backup) -> Bool {
  reply.bytes() is some(body) and any shown: BackupView {
    json.spells(body, shown) and shown.describes(state, system, number, backup)
  }
}

type PageSize = Int where 1 <= it <= 200
data Wanted is http.Query { from: Text = "", limit: PageSize = 50 }

data BackupPage { backups: List<BackupView>, next: Text? }
BackupPage is Json { writes_null = true }

// The newest come first.
fn list(_: Staff<Text>, request: Request, name: Str, wanted: Wanted) -> BackupPage {
  database.read(request, state => {
    if not state.systems.has(name) { fail error.not_found() }
    rows = state.backups.all().under(name).reversed()
    page = rows.page(
      wanted.from,
      wanted.limit,
      ((_, number), backup) => some(view(state, name, number, backup)),
    )
    BackupPage { backups: page.items, next: page.next }
  })
}

// A damaged or undone backup can be downloaded too, since it may be all that there is to salvage.
fn download(_: Staff<Text>, edit out: http.Stream, request: Request, name: Str, number: Int) {
  claim before attachments.send(_, _, sent, _, _, _) {
    any file_of(_, system, wanted) returned stored {
      system == name and wanted == number and identical(stored, sent)
    }
  }

  claim if succeeds { attachments.send returned _ }

  file = database.read(request, state => file_of(state, name, number))
  attachments.send(
    request,
    database.upload_folder(),
    file,
    "application/octet-stream",
    "{name}-{number}.backup",
    edit out,
  )
}

pub fn file_of(state: State, name: Str, number: Int) -> attachments.File {
  claim match state.backups.row((name, number)) {
    some(backup) => succeeds and identical(result, backup.file)
    none => fails
  }

  error.found(state.backups.get((name, number))).file
}

// There's no way back, since later uploads may have lower counts than this backup has.
fn mark_damaged(caller: Staff<Text>, request: Request, name: Str, number: Int) -> Response {
  claim before mark(_, system, wanted) { system == name and wanted == number }

  database.write(request, caller, (state, _) => {
    claim if fails {
      mark failed _
    } else {
      any mark returned reply { identical(reply, result) }
    }

    mark(edit state, name, number)
  })
}

fn mark(edit state: State, name: Str, number: Int) -> Response {
  claim match (old state).backups.row((name, number)) {
    some(was) => succeeds
      and state.backups.differs_only_at(old state.backups, (name, number))
      and state.backups.row((name, number)) is some(row)
      and identical(row, Backup { ..was, is_damaged: true })
      and result.status == 200
      and shows(result, state, name, number, row)
    none => fails
  }

  var backup = error.found(state.backups.get((name, number)))
  backup.is_damaged = true
  state.backups.put((name, number), backup)
  http.json_of(200, view(state, name, number, backup))
}

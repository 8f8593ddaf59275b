// The routes with which staff hold a set while they restore it, and then say how that ended.
import error
import format
import json { Json }
import server/http { Request, Response, Staff }
import server/verbs { Verbs }
import ./backups { BackupId }
import ./current_set
import ./report { Report }
import ./resend { Resend }
import ./state { database, Restore, Restored, Span, State }

pub fn add_routes(edit router: http.Router<Text>) {
  // These search for a set, as pruning and /recovery-set do, and need the same allowances.
  router.with(http.Options { cpu: 10s }, group => {
    group.write("POST /restores", handle_open)
    group.write("POST /restores/:number/finish", handle_finish)
  })

  router.with(http.Options { slow: :finish }, group => group.read("GET /restores/:number", show))

  router.read("GET /restores", list)
  router.write("POST /restores/:number/cancel", handle_cancel)
}

type Status = open | canceled | finished

data Summary is Json { number: Int, status: Status }
data RestoreList is Json { restores: List<Summary> }
data OpenView is Json { number: Int, status: Status, report: format.Flat<Report> }

data FinishedView is Json {
  number: Int,
  status: Status,
  members: List<BackupId>,
  resend: List<Resend>,
}

type Limit = Int where it >= 1
data Limits is Json { at_most: Map<Text, Limit> = Map() }

// The number of the backup that staff restored, for each system.
data Named is Json { members: Map<Text, Int> }

// It has the fields of any other error, and says which restore.
data StillOpen is Json { error: Text, message: Text, number: Int }

fn handle_open(caller: Staff<Text>, request: Request, limits: Limits) -> Response {
  database.write(request, caller, (state, _) => open(edit state, limits))
}

fn open(edit state: State, limits: Limits) -> Response {
  if limits.at_most.any((system, _) => not state.systems.has(system)) {
    fail error.bad_request("limits must be for registered systems", code: "unknown_system")
  }

  if state.open_restore() is some(number) { return still_open(number) }

  // Every system gets a limit, which keeps later uploads out.
  var at_most = Map<Text, Int>()
  for (name, system) in state.systems.all().to_list() {
    at_most[name] = min(system.last_number, limits.at_most.get(name) else system.last_number)
  }

  number = state.restores.size() + 1
  reply = show_open(state, number, at_most, 201)
  if reply.status == 201 { state.restores.insert(number, :open(at_most)) }
  reply
}

pub fn still_open(number: Int) -> Response {
  claim says_still_open(result, number)

  message = "finish or cancel the open restore first"
  http.json(409, json.encode(StillOpen { error: "restore_open", message, number }))
}

fn show(_: Staff<Text>, request: Request, number: Int) -> Response {
  database.read(request, state => view(state, number))
}

fn view(state: State, number: Int) -> Response {
  match error.found(state.restores.get(number)) {
    :open(at_most) => show_open(state, number, at_most, 200)
    :canceled => http.json_of(200, Summary { number, status: :canceled })
    :finished(Restored { members, resend }) => {
      http.json_of(200, FinishedView { number, status: :finished, members, resend })
    }
  }
}

fn show_open(state: State, number: Int, at_most: Map<Text, Int>, status: http.Success) -> Response {
  verdict = current_set.within(state, at_most)
  :found(members) = verdict else return report.why_none(verdict)
  set = format.Flat(report.report_on(state, members))
  http.json_of(status, OpenView { number, status: :open, report: set })
}

// The newest come first.
fn list(_: Staff<Text>, request: Request) -> RestoreList {
  database.read(request, state => {
    rows = state.restores.all().reversed()
    RestoreList {
      restores: rows.map(row => Summary { number: row.key(), status: row.read(status_of) }),
    }
  })
}

table status_of(restore: Restore) -> Status {
  :open(_)     => :open
  :canceled    => :canceled
  :finished(_) => :finished
}

fn handle_cancel(caller: Staff<Text>, request: Request, number: Int) -> Response {
  database.write(request, caller, (state, _) => cancel(edit state, number))
}

fn cancel(edit state: State, number: Int) -> Response {
  _ = limits_if_open(state, number)
  state.restores.put(number, :canceled)
  view(state, number)
}

fn handle_finish(caller: Staff<Text>, request: Request, number: Int, named: Named) -> Response {
  database.write(request, caller, (state, _) => finish(edit state, number, named))
}

fn finish(edit state: State, number: Int, named: Named) -> Response {
  verdict = current_set.within(state, limits_if_open(state, number))
  :found(members) = verdict else return report.why_none(verdict)
  ids = members.map(member => BackupId { system: member.system, number: member.backup.number })
  if named.members.size != ids.size or ids.any(id => named.members.get(id.system) != id.number) {
    fail error.conflict("those aren't the restore's members", code: "set_changed")
  }

  for id in ids { undo_after(edit state, id) }

  state.restores.put(number, :finished(Restored { members: ids, resend: resend.ranges(members) }))
  state.last_finished = number
  view(state, number)
}

fn undo_after(edit state: State, member: BackupId) {
  var system = state.systems.get(member.system) else panic("a member's system is registered")
  if system.last_number <= member.number { return }
  system.undone.push(Span { after: member.number, through: system.last_number })
  state.systems.put(member.system, system)
}

fn limits_if_open(state: State, number: Int) -> Map<Text, Int> {
  :open(at_most) = error.found(state.restores.get(number))
    else fail error.conflict("this restore was finished or canceled", code: "not_open")
  at_most
}

pub spec fn says_still_open(reply: Response, number: Int) -> Bool {
  reply.status == 409 and reply.bytes() is some(body) and any sent: StillOpen {
    json.spells(body, sent) and sent.error == "restore_open" and sent.number == number
  }
}

// The routes with which staff hold a set while they restore it, and then say how that ended.
part proofs/restores

import error
import json { Json }
import server/http { Request, Response, Staff }
import server/verbs { Verbs }
import ./backups { BackupId, BackupView }
import ./current_set
import ./recovery { Member }
import ./report { Report }
import ./resend { Resend }
import ./scope { blank_number, Scope }
import ./state { database, Restore, Restored, Span, State }

pub fn add_routes(edit router: http.Router<Text>) {
  // These search for a set, as pruning and /recovery-set do, and need the same allowances.
  router.with(http.Options { cpu: 10s }, group => {
    group.write("POST /restores", handle_open)
    group.write("POST /restores/:number/finish", handle_finish)
  })

  router.with(http.Options { slow: :finish }, group => group.read("GET /restores/:number", show))

  router.read("GET /restores", list)
  router.write("POST /restores/:number/cancel", handle_cancel)
}

type Status = open | canceled | finished

data Summary is Json { number: Int, status: Status }
data RestoreList is Json { restores: List<Summary> }

data OpenView is Json {
  number: Int,
  status: Status,
  members: List<BackupView>,
  awaiting: List<Text>,
  resend: List<Resend>,
  stepped_over: List<BackupId>,
}

data FinishedView is Json {
  number: Int,
  status: Status,
  members: List<BackupId>,
  awaiting: List<Text>,
  resend: List<Resend>,
}

// A limit of 0 has its system awaiting in that restore.
type Limit = Int where it >= 0
data Limits is Json { at_most: Map<Text, Limit> = Map() }

// The number of the backup that staff restored, for each system.
data Named is Json { members: Map<Text, Int> }

// It has the fields of any other error, and says which restore.
data StillOpen is Json { error: Text, message: Text, number: Int }

fn handle_open(caller: Staff<Text>, request: Request, limits: Limits) -> Response {
  database.write(request, caller, (state, _) => open(edit state, limits))
}

fn open(edit state: State, limits: Limits) -> Response {
  claim identical(state, State { ..old state, restores: state.restores })
  claim if fails or result.status != 201 { identical(state, old state) }

  // It's refused only for an unknown system, another restore, or having no set.
  claim succeeds == every system: Text {
    if limits.at_most.has(system) { state.systems.row(system) is not none }
  }

  claim if succeeds {
    match (old state).open_restore() {
      some(other) => says_still_open(result, other)
      none => any at_most: Map<Text, Int> {
        are_limits_at(old state, limits, at_most)
          and shows_open(result, old state, (old state).restores.size() + 1, at_most, 201)
          and if result.status == 201 {
            state.restores.row(state.restores.size()) is some(:open(saved))
              and identical(saved, at_most)
          }
      }
    }
  }

  if limits.at_most.any((system, _) => not state.systems.has(system)) {
    fail error.bad_request("limits must be for registered systems", code: "unknown_system")
  }

  if state.open_restore() is some(number) { return still_open(number) }

  at_most = limits_now(state, limits)
  number = state.restores.size() + 1
  reply = show_open(state, number, at_most, 201)
  if reply.status == 201 { state.restores.insert(number, :open(at_most)) }
  reply
}

// Every system gets a limit, which keeps later uploads out, and keeps one that's awaiting so.
fn limits_now(state: State, limits: Limits) -> Map<Text, Int> {
  claim are_limits_at(state, limits, result)

  var at_most = Map<Text, Int>()
  for row in state.systems.all() {
    invariant every name: Text {
      at_most.get(name)
        == if _rest.rows_left().has(name) { none } else { limit_at(state, limits, name) }
    }

    (name, system) = (row.key(), row.value())
    last = if system.is_awaiting() { blank_number } else { system.last_number }
    at_most[name] = min(last, limits.at_most.get(name) else last)
  }

  at_most
}

pub fn still_open(number: Int) -> Response {
  claim says_still_open(result, number)

  message = "finish or cancel the open restore first"
  http.json(409, json.encode(StillOpen { error: "restore_open", message, number }))
}

fn show(_: Staff<Text>, request: Request, number: Int) -> Response {
  database.read(request, state => view(state, number))
}

fn view(state: State, number: Int) -> Response {
  claim match state.restores.row(number) {
    some(:open(at_most)) => succeeds and shows_open(result, state, number, at_most, 200)
    some(:canceled) => succeeds and result.status == 200
    some(:finished(restored)) => succeeds and shows_finished(result, number, restored)
    none => fails
  }

  match error.found(state.restores.get(number)) {
    :open(at_most) => show_open(state, number, at_most, 200)
    :canceled => http.json_of(200, Summary { number, status: :canceled })
    :finished(Restored { members, resend, awaiting }) => {
      http.json_of(200, FinishedView { number, status: :finished, members, awaiting, resend })
    }
  }
}

fn show_open(state: State, number: Int, at_most: Map<Text, Int>, status: http.Success) -> Response {
  claim shows_open(result, state, number, at_most, status)

  verdict = current_set.of(state, :restore(at_most))
  :found(set) = verdict else return report.why_none(verdict)
  Report { members, awaiting, resend, stepped_over } = report.report_on(state, set)
  http.json_of(status, OpenView { number, status: :open, members, awaiting, resend, stepped_over })
}

// The newest come first.
fn list(_: Staff<Text>, request: Request) -> RestoreList {
  database.read(request, state => {
    rows = state.restores.all().reversed()
    RestoreList {
      restores: rows.map(row => Summary { number: row.key(), status: row.read(status_of) }),
    }
  })
}

table status_of(restore: Restore) -> Status {
  :open(_)     => :open
  :canceled    => :canceled
  :finished(_) => :finished
}

fn handle_cancel(caller: Staff<Text>, request: Request, number: Int) -> Response {
  database.write(request, caller, (state, _) => cancel(edit state, number))
}

fn cancel(edit state: State, number: Int) -> Response {
  claim succeeds == ((old state).restores.row(number) is some(:open(_)))
  claim if succeeds { state.restores.row(number) is some(:canceled) }
  claim state.restores.differs_only_at(old state.restores, number)
  claim identical(state, State { ..old state, restores: state.restores })

  _ = scope_if_open(state, number)
  state.restores.put(number, :canceled)
  view(state, number)
}

fn handle_finish(caller: Staff<Text>, request: Request, number: Int, named: Named) -> Response {
  database.write(request, caller, (state, _) => finish(edit state, number, named))
}

fn finish(edit state: State, number: Int, named: Named) -> Response {
  claim identical(state.backups, old state.backups)

  // It finishes just when it's open and staff name its set. Otherwise nothing changes.
  claim if (old state).restores.row(number) is some(:open(at_most))
      and current_set.of(old state, :restore(at_most)) is :found(held)
      and names_just(named, held) {
    succeeds
      and has_finished(old state, state, number, held)
      and state.restores.row(number) is some(:finished(restored))
      and shows_finished(result, number, restored)
  } else {
    (fails or result.status == 409) and identical(state, old state)
  }

  // Straight afterwards, the current set is the one that was restored.
  claim if (old state).is_valid()
      and (old state).restores.row(number) is some(:open(at_most))
      and current_set.of(old state, :restore(at_most)) is :found(held)
      and names_just(named, held) {
    current_set.of(state) is :found(now) and is_same_set(now, held)
  }

  scope = scope_if_open(state, number)
  verdict = current_set.of(state, scope)
  :found(set) = verdict else return report.why_none(verdict)
  members = current_set.backups_in(set)
  if not are_named(members, named) {
    fail error.conflict("those aren't the restore's members", code: "set_changed")
  }

  undo_after(edit state, set)

  awaiting = current_set.awaiting_in(set)
  state.restores.put(number, :finished(Restored { members, resend: resend.ranges(set), awaiting }))
  state.last_finished = number
  proof set_is_current(old state, state, set, scope)
  view(state, number)
}

fn are_named(ids: [BackupId], named: Named) -> Bool {
  ids.all(id => named.members.get(id.system) == id.number)
    and named.members.all((system, _) => ids.any(id => id.system == system))
}

// That takes in all that an awaiting system has uploaded since the restore opened, which may
// remember messages that the restore undoes.
fn undo_after(edit state: State, members: [Member]) {
  claim identical(state, State { ..old state, systems: state.systems })
  claim undoes_after(old state, state, members)

  for member in members {
    var system = state.systems.get(member.system) else panic("a member's system is registered")
    if system.last_number <= member.backup.number { continue }
    system.undone.push(Span { after: member.backup.number, through: system.last_number })
    state.systems.put(member.system, system)
  }
}

fn scope_if_open(state: State, number: Int) -> Scope {
  :open(at_most) = error.found(state.restores.get(number))
    else fail error.conflict("this restore was finished or canceled", code: "not_open")
  :restore(at_most)
}

pub spec fn says_still_open(reply: Response, number: Int) -> Bool {
  reply.status == 409 and reply.bytes() is some(body) and any sent: StillOpen {
    json.spells(body, sent) and sent.error == "restore_open" and sent.number == number
  }
}

// They allow just the backups that are there now, and that staff's limits allow.
spec fn are_limits_at(state: State, limits: Limits, at_most: Map<Text, Int>) -> Bool {
  every name: Text { at_most.get(name) == limit_at(state, limits, name) }
}

spec fn limit_at(state: State, limits: Limits, name: Str) -> Int? {
  last = (try state.systems.row(name)).last_number
  if state.has_awaiting(name) { return 0 }
  if limits.at_most.get(name) is some(limit) and limit < last { Int(limit) } else { Int(last) }
}

spec fn shows_open(
  reply: Response,
  state: State,
  number: Int,
  at_most: Map<Text, Int>,
  status: Int,
) -> Bool {
  verdict = current_set.of(state, :restore(at_most))
  :found(members) = verdict else return report.says_why_none(reply, verdict)
  reply.status == status and reply.bytes() is some(body) and any sent: OpenView {
    json.spells(body, sent)
      and sent.number == number
      and sent.status is :open
      and report.is_report_on(
        Report {
          members: sent.members,
          awaiting: sent.awaiting,
          resend: sent.resend,
          stepped_over: sent.stepped_over,
        },
        state,
        members,
      )
  }
}

spec fn shows_finished(reply: Response, number: Int, restored: Restored) -> Bool {
  reply.status == 200 and reply.bytes() is some(body) and any sent: FinishedView {
    json.spells(body, sent)
      and sent.number == number
      and sent.status is :finished
      and sent.members == restored.members
      and sent.awaiting == restored.awaiting
      and sent.resend == restored.resend
  }
}

// An awaiting system is blank in both.
spec fn is_same_set(set: [Member], other: [Member]) -> Bool {
  set.size == other.size and every at in 0..set.size {
    set[at].system == other[at].system and set[at].backup.number == other[at].backup.number
  }
}

spec fn names_just(named: Named, set: [Member]) -> Bool {
  (every member in set {
    member.is_blank() or named.members.get(member.system) == member.backup.number
  })
    and every system, _ in named.members {
      any member in set { member.system == system and not member.is_blank() }
    }
}

// The set and its ranges are on record, and every backup that's newer than its member is undone.
pub spec fn has_finished(before: State, after: State, number: Int, set: [Member]) -> Bool {
  after.last_finished == number
    and after.restores.row(number) is some(:finished(restored))
    and current_set.are_backups_in(restored.members, set)
    and current_set.are_awaiting_in(restored.awaiting, set)
    and resend.covers_every_gap(restored.resend, set)
    and resend.has_only_gaps(restored.resend, set)
    and resend.has_distinct_pairs(restored.resend)
    and undoes_after(before, after, set)
}

// Each number that's been used since a system's member is undone, one that has no member is
// awaiting, and nothing else about it changes.
spec fn undoes_after(before: State, after: State, members: [Member]) -> Bool {
  after.systems.entries().map(entry => entry.0) == before.systems.entries().map(entry => entry.0)
    and (every name: Text {
      after.systems.row(name)?.key_hash == before.systems.row(name)?.key_hash
        and after.last_number_of(name) == before.last_number_of(name)
        and after.has_awaiting(name)
          == (before.has_awaiting(name)
            or any member in members { member.system == name and member.is_blank() })
    })
    and every name: Text, number: Int {
      after.has_undone(name, number)
        == (before.has_undone(name, number)
          or ((any member in members { member.system == name and member.backup.number < number })
            and number <= before.last_number_of(name)))
    }
}

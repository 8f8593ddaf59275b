// The route that tells recovery staff what to restore, and what to resend.
import json { Json }
import server/http { Request, Response, Staff }
import server/verbs { Verbs }
import ./backups { BackupId, BackupView }
import ./current_set { Verdict }
import ./recovery { Member }
import ./resend { Resend }
import ./state { database, State }

pub fn add_routes(edit router: http.Router<Text>) {
  // On a full vault the search can outlast a request's CPU limit, and a busy server mustn't drop
  // it.
  router.with(http.Options { slow: :finish }, group => group.read("GET /recovery-set", show))
}

// `stepped_over` is the sound backups that are newer than their system's member, or whose system is
// awaiting in a restore. Finishing a restore undoes them.
pub data Report is Json {
  members: List<BackupView>,
  awaiting: List<Text>,
  resend: List<Resend>,
  stepped_over: List<BackupId>,
}

// It has the fields of any other error, and says where to look.
data NoSet is Json { error: Text, message: Text, system: Text, sender: Text? }

fn show(_: Staff<Text>, request: Request) -> Response {
  claim if succeeds {
    any reply_for(_) returned reply { identical(reply, result) }
  }

  database.read(request, state => reply_for(state))
}

fn reply_for(state: State) -> Response {
  claim match current_set.of(state) {
    :found(members) => result.status == 200
      and result.bytes() is some(body)
      and any report: Report {
        json.spells(body, report) and is_report_on(report, state, members)
      }
    :no_backup(system) => is_no_set(result, system, none)
    :ran_out(system, sender) => is_no_set(result, system, sender)
  }

  verdict = current_set.of(state)
  if verdict is :found(members) {
    http.json_of(200, report_on(state, members))
  } else {
    why_none(verdict)
  }
}

pub fn why_none(verdict: Verdict) -> Response {
  claim says_why_none(result, verdict)

  match verdict {
    :found(_) => panic("there's a set")
    :no_backup(system) => no_set("{system} has no usable backup", system, none)
    :ran_out(system, sender) => {
      message = "every usable backup of {system} has received more than {sender} can account for"
      no_set(message, system, sender)
    }
  }
}

fn no_set(message: Str, system: Str, take sender: Text?) -> Response {
  claim is_no_set(result, system, sender)

  http.json(409, json.encode(NoSet { error: "no_recovery_set", message, system, sender }))
}

pub fn report_on(state: State, members: [Member]) -> Report {
  proved require resend.has_distinct_systems(members)
  claim is_report_on(result, state, members)

  views = current_set.backups_in(members).map(id => {
    row = state.backups.get((id.system, id.number)) else panic("a member is stored")
    backups.view(state, id.system, id.number, row)
  })

  Report {
    members: views,
    awaiting: current_set.awaiting_in(members),
    resend: resend.ranges(members),
    stepped_over: stepped_over(state, members),
  }
}

fn stepped_over(state: State, members: [Member]) -> List<BackupId> {
  // Staff go by this to see what work a restore would lose.
  claim every id: BackupId { result.has(id) == is_stepped_over(state, members, id) }

  var found = List<BackupId>()
  for member in members { found.append(newer_than(state, member)) }

  found
}

fn newer_than(state: State, member: Member) -> List<BackupId> {
  claim every id: BackupId { result.has(id) == is_newer(state, id, member) }

  var found = List<BackupId>()
  for row in state.backups.all().under(member.system).after((member.system, member.backup.number)) {
    invariant every id in found { is_newer(state, id, member) }
    invariant every id: BackupId {
      if is_newer(state, id, member) {
        found.has(id) or _rest.rows_left().has((id.system, id.number))
      }
    }

    if not state.is_sound(member.system, row.key().1, row.value()) { continue }
    found.push(BackupId { system: member.system, number: row.key().1 })
  }

  found
}

pub spec fn is_report_on(report: Report, state: State, members: [Member]) -> Bool {
  stored = members.filter(member => not member.is_blank())
  report.members.size == stored.size
    and current_set.are_awaiting_in(report.awaiting, members)
    and (every at, member in stored {
      state.backups.row((member.system, member.backup.number)) is some(row)
        and report.members[at].describes(state, member.system, member.backup.number, row)
    })
    and resend.covers_every_gap(report.resend, members)
    and resend.has_only_gaps(report.resend, members)
    and resend.has_distinct_pairs(report.resend)
    and every id: BackupId {
      report.stepped_over.has(id) == is_stepped_over(state, members, id)
    }
}

pub spec fn says_why_none(reply: Response, verdict: Verdict) -> Bool {
  match verdict {
    :found(_) => false
    :no_backup(system) => is_no_set(reply, system, none)
    :ran_out(system, sender) => is_no_set(reply, system, sender)
  }
}

spec fn is_no_set(reply: Response, system: Str, sender: Text?) -> Bool {
  reply.status == 409 and reply.bytes() is some(body) and any sent: NoSet {
    json.spells(body, sent)
      and sent.error == "no_recovery_set"
      and sent.system == system
      and sent.sender == sender
  }
}

spec fn is_stepped_over(state: State, members: [Member], id: BackupId) -> Bool {
  any member in members { is_newer(state, id, member) }
}

// It's a sound backup of the member's system, and came after the member.
spec fn is_newer(state: State, id: BackupId, member: Member) -> Bool {
  id.system == member.system
    and id.number > member.backup.number
    and state.has_sound(id.system, id.number)
}

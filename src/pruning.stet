// The route with which staff remove the backups that recovery no longer needs. retention.stet says
// which those are, and inspection.stet checks the members' files first.
import json { Json }
import tasks
import server/http { Request, Response, Staff }
import server/verbs { Verbs }
import ./current_set
import ./inspection { Inspection }
import ./recovery { Member }
import ./restores
import ./retention { Policy, prune }
import ./state { database, State }

// Uploads wait while a change runs, so a larger job takes several requests. With its file's
// bookkeeping, each backup is five rows.
const batch_size = 1_000

pub fn add_routes(edit router: http.Router<Text>) {
  // On a full vault, the searches and the rule together can take over a change's usual second.
  // It's a stream only because checking a file takes one.
  router.with(http.Options { cpu: 10s }, group => group.write_stream("POST /prune", handle))
}

// It has the fields of any other error, and says which backup.
data Unreadable is Json { error: Text, message: Text, system: Text, number: Int }

fn handle(caller: Staff<Text>, edit out: http.Stream, request: Request, policy: Policy) {
  // A stream's own time limit would answer 504, which says that the pruning may have been done.
  out.send(tasks.limit_waits(30s, () => inspect_and_prune(caller, edit out, request, policy)))
}

fn inspect_and_prune(
  caller: Staff<Text>,
  edit out: http.Stream,
  request: Request,
  policy: Policy,
) -> Response {
  claim before reply_for(_, _, given, _) { given == policy }

  // Each time around opens a backup that was there at the start and hadn't been opened yet.
  var files = Inspection(database.state())
  loop {
    files.open_members(request, edit out)
    if try_pruning(caller, request, files, policy) is some(reply) { return reply }
  }
}

// A write has to end in a reply, so this status stands for having none. It's never sent.
const no_reply_yet = 425

// Saves what `reply_for` does. If that's none, so is this, and the request may try again.
fn try_pruning(
  caller: Staff<Text>,
  request: Request,
  files: Inspection,
  policy: Policy,
) -> Response? {
  // Even a refusal comes from the write, so that a repeated request gets its first answer.
  written = database.write(request, caller, (state, tx) => {
    claim before reply_for(_, _, _, now) { now == (old tx).now }
    claim succeeds and reply_for.calls.size == 1 and any reply_for returned reply {
      if reply is some(sent) { identical(result, sent) } else { result.status == no_reply_yet }
    }

    reply_for(edit state, files, policy, tx.now) else {
      tx.rollback()  // Without this, a request may write only once.
      http.empty(no_reply_yet)
    }
  })

  if written.status == no_reply_yet { none } else { written }
}

// It's none if the set has moved on to a backup whose file has yet to be opened.
fn reply_for(edit state: State, files: Inspection, policy: Policy, now: Moment) -> Response? {
  spec current = current_set.of(old state).members()
  spec is_free = (old state).open_restore() is none

  // It prunes by the current set, just when no restore is open and no member's file stops it.
  claim before prune(_, given, asked, time, limit) {
    identical(given, current) and asked == policy and time == now and limit == 1_000
  }

  claim if is_free and are_cleared(files, current) {
    prune.calls.size == 1 and any prune returned pruned {
      result is some(reply)
        and reply.status == 200
        and reply.bytes() is some(body)
        and json.spells(body, pruned)
    }
  } else {
    identical(state, old state)
  }

  // Otherwise it names the open restore, or else goes by the first member whose file stops it.
  claim if (old state).open_restore() is some(number) {
    result is some(reply) and restores.says_still_open(reply, number)
  }

  claim every at, member in current {
    if is_free and are_cleared(files, current[..at]) {
      match files.finding(member) {
        :readable | :just_stored | :no_file => true
        :unreadable => result is some(reply) and refuses(reply, member)
        :not_opened => result is none
      }
    }
  }

  if state.open_restore() is some(number) { return restores.still_open(number) }

  members = current_set.of(state).members()
  for at, member in members {
    invariant are_cleared(files, members[..at])

    match files.finding(member) {
      :readable | :just_stored | :no_file => {}
      :unreadable => return refusal(member)
      :not_opened => return none
    }
  }

  http.json_of(200, prune(edit state, members, policy, now, batch_size))
}

fn refusal(member: Member) -> Response {
  claim refuses(result, member)

  http.json(409, json.encode(Unreadable {
    error: "member_unreadable",
    message: "put this backup's file back or mark it damaged, and then prune again",
    system: member.system,
    number: member.backup.number,
  }))
}

spec fn are_cleared(files: Inspection, members: [Member]) -> Bool {
  every member in members { files.finding(member) is :readable | :just_stored | :no_file }
}

spec fn refuses(reply: Response, member: Member) -> Bool {
  reply.status == 409 and reply.bytes() is some(body) and any sent: Unreadable {
    json.spells(body, sent)
      and sent.error == "member_unreadable"
      and sent.system == member.system
      and sent.number == member.backup.number
  }
}

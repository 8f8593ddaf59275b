// Removes the backups that recovery no longer needs. A sound backup that's newer than the set
// always stays, because another system's next upload may let it in.
import json { Json }
import server/http { Request, Response, Staff }
import server/verbs { Verbs }
import ./backups { BackupId }
import ./current_set
import ./recovery { Member }
import ./state { database, State }

// Uploads wait while a change runs, so a larger job takes several requests. With its file's
// bookkeeping, each backup is five rows.
const batch_size = 1_000

pub fn add_routes(edit router: http.Router<Text>) {
  // On a full vault, the search and its rule together come close to a change's usual second.
  router.with(http.Options { cpu: 10s }, group => group.write("POST /prune", handle))
}

// How many sound backups to keep behind each member, in case that turns out to be damaged.
type Keep = Int where it >= 0

data Policy is Json { keep_older: Keep }
data Pruned is Json { removed: List<BackupId>, more: Bool }

fn handle(caller: Staff<Text>, request: Request, policy: Policy) -> Response {
  database.write(request, caller, (state, _) => {
    http.json_of(200, prune(edit state, policy.keep_older, batch_size))
  })
}

fn prune(edit state: State, keep: Keep, limit: Size) -> Pruned {
  claim every member in current_set.of(old state).members() {
    current_set.is_sound(state, member.system, member.backup)
  }

  // A sound backup goes only if its system's member is newer.
  claim every system: Text, number: Int {
    if state.backups.row((system, number)) is none {
      may_go(old state, current_set.of(old state).members(), system, number)
    }
  }

  // It only removes backups, and leaves the rest as they were.
  claim identical(state.systems, old state.systems)
  claim every key: (Text, Int) {
    state.backups.row(key) is none
      or identical(state.backups.row(key), (old state).backups.row(key))
  }

  members = current_set.of(state).members()
  var unneeded = damaged(state)
  for member in members {
    invariant every id in unneeded { not is_member(members, id) }
    invariant every id in unneeded { may_go(state, members, id.system, id.number) }

    unneeded.append(outdated(state, member, keep))
  }

  more = unneeded.size > limit
  unneeded.truncate(limit)
  for id in unneeded { state.backups.remove((id.system, id.number)) }

  Pruned { removed: unneeded, more }
}

fn damaged(state: State) -> List<BackupId> {
  claim every id in result {
    state.backups.row((id.system, id.number))?.is_damaged == true
  }

  var found = List<BackupId>()
  for row in state.backups.all() {
    if row.value().is_damaged {
      found.push(BackupId { system: row.key().0, number: row.key().1 })
    }
  }

  found
}

// The sound backups that are older than this member, apart from the newest `keep` of those.
fn outdated(state: State, member: Member, keep: Keep) -> List<BackupId> {
  claim every id in result {
    id.system == member.system and id.number < member.backup.number
  }

  history = current_set.history_of(state, member.system)
  var older = history.backups.filter(backup => backup.number < member.backup.number)
  older.truncate(max(older.size - keep, 0))
  older.map(backup => BackupId { system: member.system, number: backup.number })
}

spec fn is_member(members: [Member], id: BackupId) -> Bool {
  any member in members {
    member.system == id.system and member.backup.number == id.number
  }
}

spec fn may_go(state: State, members: [Member], system: Str, number: Int) -> Bool {
  row = state.backups.row((system, number)) else return true
  row.is_damaged
    or any member in members { member.system == system and number < member.backup.number }
}

// Removes the backups that recovery no longer needs. A sound backup that's newer than the set
// always stays, because another system's next upload may let it in.
import json { Json }
import server/http { Request, Response, Staff }
import server/verbs { Verbs }
import ./backups { BackupId }
import ./current_set
import ./recovery { Member }
import ./state { database, State }

// Uploads wait while a change runs, so a larger job takes several requests. With its file's
// bookkeeping, each backup is five rows.
const batch_size = 1_000

pub fn add_routes(edit router: http.Router<Text>) {
  // On a full vault, the search and its rule together come close to a change's usual second.
  router.with(http.Options { cpu: 10s }, group => group.write("POST /prune", handle))
}

// How many sound backups to keep behind each member, in case that turns out to be damaged.
type Keep = Int where it >= 0

data Policy is Json { keep_older: Keep }
data Pruned is Json { removed: List<BackupId>, more: Bool }

fn handle(caller: Staff<Text>, request: Request, policy: Policy) -> Response {
  database.write(request, caller, (state, _) => {
    http.json_of(200, prune(edit state, policy.keep_older, batch_size))
  })
}

fn prune(edit state: State, keep: Keep, limit: Size) -> Pruned {
  var unneeded = damaged(state)
  for member in current_set.of(state).members() { unneeded.append(outdated(state, member, keep)) }

  more = unneeded.size > limit
  unneeded.truncate(limit)
  for id in unneeded { state.backups.remove((id.system, id.number)) }
  Pruned { removed: unneeded, more }
}

fn damaged(state: State) -> List<BackupId> {
  var found = List<BackupId>()
  for row in state.backups.all() {
    if row.value().is_damaged {
      found.push(BackupId { system: row.key().0, number: row.key().1 })
    }
  }

  found
}

// The sound backups that are older than this member, apart from the newest `keep` of those.
fn outdated(state: State, member: Member, keep: Keep) -> List<BackupId> {
  var older = List<BackupId>()
  for row in state.backups.all().under(member.system) {
    (system, number) = row.key()
    if number < member.backup.number and not row.value().is_damaged {
      older.push(BackupId { system, number })
    }
  }

  older.truncate(max(older.size - keep, 0))
  older
}

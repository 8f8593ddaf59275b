// Proves that uploading, which is all that a system may do, doesn't show it any stored backup.
// Nothing calls this code.
import error
import server/attachments
import server/http { Response }
import server/store
import ./backups
import ./counts { Count, Counts }
import ./state { Backup, State }

type Outcome = passed | replied(Response) | refused(error.Error)

// Putting any other backups in place of the stored ones makes no difference to the outcome, unless
// it changes one of two facts about the uploader's own. `fails nothing` has refusals compared too.
pub fn upload_reveals_no_backup(
  edit state: State,
  take others: store.Table<(Text, Int), Backup>,
  name: Str,
  counts: Counts,
  restore: Count,
  file: attachments.File,
  now: Moment,
) -> ProofOnly<Bool> fails nothing {
  claim result

  original = copy state
  state.backups = others
  before = (
    early_outcome(original, name, counts, restore),
    outcome(original, name, counts, restore, file, now),
  )
  after =
    (early_outcome(state, name, counts, restore), outcome(state, name, counts, restore, file, now))
  proof_only(if may_look_alike(original, state, name, counts) { identical(before, after) })
}

// The two facts are whether it has a sound backup with a higher count, and whether it's at its
// limit.
spec fn may_look_alike(one: State, other: State, name: Str, counts: Counts) -> Bool {
  one.counts_never_shrink()
    and other.counts_never_shrink()
    and one.has_none_higher(name, counts) == other.has_none_higher(name, counts)
    and (one.backups.count_in(:under(name)) < 2_000)
      == (other.backups.count_in(:under(name)) < 2_000)
}

// Before the body is read.
fn early_outcome(state: State, name: Str, counts: Counts, restore: Count) -> Outcome {
  backups.check_upload(state, name, counts, restore) catch refusal { return :refused(refusal) }
  :passed
}

fn outcome(
  state: State,
  name: Str,
  counts: Counts,
  restore: Count,
  file: attachments.File,
  now: Moment,
) -> Outcome {
  var draft = copy state

  // allow(lost-edit): it's a dry run, of which only the reply is compared
  reply = backups.accept(edit draft, name, counts, restore, file, now) catch refusal {
    return :refused(refusal)
  }

  :replied(reply)
}

# Notes

## Rules that must always hold
1. **The set.** In a recovery set, no system remembers a message that another never sent. Every system
   that isn't awaiting gets its newest sound backup that allows such a set, and if there is a set, we
   are given it. An open restore chooses in the same way, among the backups that were there at its
   opening and that its limits allow.
2. **Lost backups stay out.** A backup that was marked damaged, or that a restore undid, is never in a
   set again. Nor is any backup from a history that a finished restore undid, however late it's
   uploaded, so long as it gives its `restore` honestly.
3. **Resending.** For any set, we are told to resend exactly the messages that were sent and not
   received: none lost, none twice.
4. **Awaiting.** A system is awaiting from its registration, or from the finish of a restore that has it
   in `awaiting`, until its next accepted upload. Marks and pruning never make it so, and a limit of 0
   makes it so in that restore. In every set that we're shown, each system that was registered at the
   time is in exactly one of `members` and `awaiting`. An awaiting system counts as having sent and
   received nothing. So a backup that has received from it is stepped over, even if that leaves no set,
   and all that a member has sent it is to be resent.
5. **Registering** a system never takes the set away, or changes its members.
6. **While a restore is open,** its set never gets newer for any system, and no backup is removed.
7. **Finishing a restore** undoes every backup that's newer than its system's member, or whose system is
   in its `awaiting`, all at once and for good, even on the fullest vault or in a crash. Straight
   afterwards, `/recovery-set` has just that restore's members and its `awaiting`.
8. **Pruning spares the set.** It never removes a member of the current set, and removes nothing while a
   member's file is missing, can't be opened or has the wrong length.
9. **Pruning keeps what it's asked to.** After pruning with `keep_older` K, marking any K backups or
   fewer gives just the set that it would have given without that pruning. With K of 1 or more, it never
   deletes all that a system has left, and a system that has no sound backup loses none. However much is
   uploaded, it never removes a sound backup that's younger than `keep_seconds`.
10. **A backup comes back** byte for byte once the vault has accepted it, even after a crash, until it's
    pruned. If its file has changed or gone, its download fails, and never passes as a good one.
11. **A missing disk stops the vault.** With `DATA_THERE=1`, it doesn't start if it has a backup on record
    and `DATA/blobs` is missing or holds no backup files. It serves nothing, and every record stays.
12. **Access.** Only a system can add its own backups, and only recovery staff can read, mark, prune or
    restore them.
13. **Crowding.** One system can't crowd out staff or another system by keeping requests open.

## Other rules

### The server
- A write that's repeated within a day under an `Idempotency-Key` is done once.
- When `DATA_THERE` stops the vault, it exits with 2 and names the folder. If that disk is really lost, it
  starts without the setting. It knows a backup file by the form of its name, so another vault's would pass.
- 50 busy systems can hold 1,000 files open for uploads alone. Past the limit on open files, uploads and
  downloads get 503.

### Systems and keys
- A system's name is 1 to 64 lowercase letters, digits, hyphens or underscores. It's free again once that
  system is removed.
- A system may have four requests open at once, and a fifth gets 429. Staff have no such limit.
- Whoever has a system's key can work out that system's latest counts, from which uploads get
  `counts_went_back`, but no other's. They can find the last finished restore's number in the same way,
  by trying each.
- Once a key is replaced, nothing more is stored under the old one. An upload that's under way gets
  401 if it ends first, or else is cut off with 504 within 30 seconds. Until then it counts as one of
  the four open requests, and toward the quota for unfinished uploads, so the new key may get 429 or 503.

### Uploads and downloads
- "Newest" means the last to be accepted, so a system should send one backup at a time. A slow or
  repeated upload of Monday's that lands after Friday's, with the same counts, is the newest. Numbers
  start at 1 and aren't used again. Limits and undoing go by numbers too, so restoring that Monday's
  wouldn't undo Friday's.
- Counts may only name other registered systems (400 `unknown_peer`). Both lists are required.
- An upload gets 409 `counts_went_back` if any count is lower than in that system's latest sound
  backup. Otherwise there might be no single newest set.
- An empty backup is refused (400 `empty_backup`), as that's what a failed dump leaves.
- At 2,000 backups an upload gets 409 `too_many_backups`, and over the quota, 403 `over_quota`.
- An upload gets 409 `wrong_restore` unless its `restore` is the last finished one, or is 0 or left out
  while none has finished. That's checked when it begins, as well as when it ends. So one that names an
  open restore is refused, and a system that's registered after a restore has finished gives its number too.
- A system compares the reply's `sha256` with its own. A `Content-Digest` header is ignored.
- A damaged or undone backup can be downloaded until it's pruned.
- A download whose file has changed or gone gets 503. If the change is past the first 64 KiB, it may
  start with 200 instead, and then breaks off before the changed bytes, short of its Content-Length.
- A system's list says whether each backup is `damaged` or `undone`. A page has 50, or its `limit`, which
  is from 1 to 200.

### Sets and restores
- With no systems, or only awaiting ones, the set has no members. If a system ran out of backups because
  they had all received too much, the 409 also names that `sender`, which may be awaiting.
- Reading `/recovery-set` doesn't reserve it, as opening a restore does. If uploads move the set on,
  pruning may remove the earlier members.
- The vault only knows of a restore that staff open and finish. After any other, or one that they
  cancel, a backup from the lost history can get into a later set with no warning.
- Until a restore ends, pruning, registering, removing an unused system and opening another get 409
  `restore_open`, with its `number`. It never times out, and opening it doesn't look at the members' files.
- A limit for an awaiting system has no effect, and it isn't named in a finish. If it uploads while the
  restore is open, it stays in that restore's `awaiting`, and those backups are `stepped_over`. To
  restore one of them, cancel the restore and open another.
- Showing or finishing an open restore that marks have left with no set gets 409 `no_recovery_set`.
  Finishing or canceling one that has ended gets 409 `not_open`.
- Restores are listed newest first, with just their `number` and `status`, and a canceled one shows no
  more. A finished one also shows its `resend`, its `awaiting`, and each member's `system` and `number`.
  One that finished before the vault had `awaiting` shows that as `[]`.

### Pruning
- Nothing is pruned unless staff ask. The reply lists what was `removed`, and `more` is true just when
  some backup that may go is left.
- Pruning with `keep_older` K takes K steps back from the current set. In a step, each system takes an
  older backup if any consistent set has one for it, and the rest stay. The step ends at the newest
  consistent set that does so. So if the stockroom backs up hourly and hears from purchasing, which backs
  up daily, each step takes it back about 24.
- A sound backup that's older than its system's member goes, unless it's at or after the end of the last
  step, or is one of the last K sound ones before the member, or its `uploaded_at` is later than
  `keep_seconds` ago.
- A damaged backup goes however young it is, unless rule 9 keeps it. An undone one counts as damaged just
  when it's marked, or the request has `"undone": true`.
- `member_unreadable` has the `system` and `number` of the first such member by system name, and marks
  nothing. Pruning doesn't look at other backups' files.
- Sound backups that are newer than the set are never thinned out. So if a system stops backing up,
  those that go on hearing from it fill up, and their uploads are refused until it backs up again.
- While there's no set, pruning removes only damaged backups, and undone ones if it's asked to.
- A backup's age goes by the vault's clock, so setting that forward ages them all. One that's dated in
  the future is kept by any `keep_seconds` but 0. A `keep_seconds` of 2^63 or more gets 400.
- Each pruning request opens the members' files just before it removes anything, so it can miss one
  that's lost in between. A member that was uploaded during the request may go unopened, as its file
  was only just written. If the disk hangs, pruning gets 503 and removes nothing.
- Pruning gets 412 if it's sent with an `If-Match` or `If-None-Match` that a member's download would
  refuse. If its client hangs up before the removal is saved, it may remove nothing.
- Pruned files are deleted in the background. That system's next upload waits for it, and gets 503
  after 20 seconds.

### The order of refusals
- A bad request gets its 400 ahead of `restore_open` or `wrong_restore`, except for an empty backup.
  The body is read last, so `empty_backup` comes after `wrong_restore`, `counts_went_back` and
  `too_many_backups`.
- Removing a system that has uploaded, or that another's backup names, gets 409 `in_use`, even while a
  restore is open. `restore_open` comes ahead of any other 409.
- Finishing gets `not_open` first, then `no_recovery_set`, and then `set_changed`.

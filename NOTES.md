# Notes

## Open questions about the spec
None.

## Rules that must always hold
1. In a recovery set, no system remembers a message that another never sent.
2. Every system that isn't awaiting gets its newest backup that allows such a set, and if there is a
   set, we are given it.
3. A backup that was marked damaged, or that a restore undid, is never in a recovery set again.
4. Pruning never removes a member of the current set, and removes nothing while a member's file is
   missing, can't be opened or has the wrong length.
5. We are told to resend exactly the messages that were sent and not received: none lost, none twice.
6. A backup that the vault accepted comes back byte for byte, even after a crash, until it's pruned.
   If its file has changed or gone, its download fails, and never passes as a good one.
7. Only a system can add its own backups, and only recovery staff can read, mark, prune or restore them.
8. One system can't crowd out staff or another system by keeping requests open.
9. After pruning with `keep_older` K, marking any K backups or fewer gives just the set that it would
   have given without that pruning.
10. Pruning with `keep_older` 1 or more never deletes all that a system has left, and a system that has no
    sound backup loses none.
11. No set ever has a backup from a history that a finished restore undid, however late it's uploaded,
    so long as it gives its `restore` honestly.
12. While a restore is open, its set never gets newer for any system, and no backup is removed.
13. An open restore's set is consistent and undamaged, is the newest that its limits allow among the
    backups there at its opening, and has exact ranges to resend. A limit of 0 puts a system in its
    `awaiting`.
14. Finishing a restore undoes every backup that's newer than its system's member, or whose system is
    in its `awaiting`, all at once and for good, even on the fullest vault or in a crash.
15. Registering a system never takes the set away, or changes its members.
16. In every set that we're shown, each system that was registered at the time is in exactly one of
    `members` and `awaiting`.
17. An awaiting system counts as having sent and received nothing. So a backup that has received from
    it is stepped over, even if that leaves no set, and all that a member has sent it is to be resent.
18. With `DATA_THERE=1`, the vault doesn't start if it has a backup on record and `DATA/blobs` is missing
    or holds no backup files. It serves nothing, and every record stays.
19. However much is uploaded, pruning never removes a sound backup that's younger than `keep_seconds`.
20. Straight after a restore finishes, `/recovery-set` has just that restore's members and its `awaiting`.
21. A system is awaiting from its registration, or from the finish of a restore that has it in `awaiting`,
    until its next accepted upload. Marks and pruning never make a system awaiting.

## Other rules
- `DATA_THERE` knows a backup file by the form of its name, so another vault's would pass.
- "Newest" means the last to be accepted, so a system should send one backup at a time. A slow or
  repeated upload of Monday's that lands after Friday's, with the same counts, is the newest. Numbers
  start at 1 and aren't used again. Limits and undoing go by numbers too, so restoring that Monday's
  wouldn't undo Friday's.
- A system compares the reply's `sha256` with its own. A `Content-Digest` header is ignored.
- The vault only knows of a restore that staff open and finish. After any other, or one that they
  cancel, a backup from the lost history can get into a later set with no warning.
- An upload's `restore` is checked when it begins, as well as when it ends. One that names a restore
  that's still open is refused, since that hadn't finished when the backup was taken.
- A system that's registered after a restore has finished gives that restore's number too.
- A canceled restore shows only its `number` and `status`, and a finished one has no `stepped_over`.
- A bad request gets its 400 ahead of `restore_open` or `wrong_restore`. `restore_open` comes ahead of
  any other 409 but `in_use`. Finishing gets `not_open` first, then `no_recovery_set`, and then
  `set_changed`.
- An open restore never times out, and neither opening nor finishing one looks at the members' files.
- Sound backups that are newer than the set are never thinned out. So if a system stops backing up,
  those that go on hearing from it fill up, and their uploads are refused until it backs up again.
- A restore that finished before the vault had `awaiting` shows it as `[]`.
- A system can't be removed once it has uploaded, or while another's backup names it (409 `in_use`).
  Any other gets 409 `restore_open` while a restore is open.
- A system can only upload its own backups, and staff do everything else. Whoever has a system's key
  can work out that system's latest counts, from which uploads get `counts_went_back`, but no other's.
  They can find the last finished restore's number in the same way, by trying each.
- A system may have four requests open at once, and a fifth gets 429. Staff have no such limit.
- An upload gets 409 `counts_went_back` if any count is lower than in that system's latest sound
  backup. Otherwise there might be no single newest set.
- Counts may only name other registered systems (400 `unknown_peer`). Both lists are required.
- An empty backup is refused (400 `empty_backup`), as that's what a failed dump leaves.
- A system's name is 1 to 64 lowercase letters, digits, hyphens or underscores.
- A damaged or undone backup can be downloaded until it's pruned.
- A download whose file has changed or gone gets 503. If the change is past the first 64 KiB, it may
  start with 200 instead, and then breaks off before the changed bytes, short of its Content-Length.
- Each pruning request opens the members' files just before it removes anything, so it can miss one
  that's lost in between. A member that was uploaded during the request may go unopened, as its file
  was only just written. If the disk hangs, pruning gets 503 and removes nothing.
- Pruning gets 412 if it's sent with an `If-Match` or `If-None-Match` that a member's download would
  refuse. If its client hangs up before the removal is saved, it may remove nothing.
- While there's no set, pruning removes only damaged backups, and undone ones if it's asked to. With
  no systems, or only awaiting ones, the set has no members.
- A backup's age goes by the vault's clock, so setting that forward ages them all. One that's dated in
  the future is kept by any `keep_seconds` but 0. A `keep_seconds` of 2^63 or more gets 400.
- Nothing is pruned unless staff ask. At 2,000 backups an upload gets 409 `too_many_backups`, and over
  the quota, 403 `over_quota`.
- Reading `/recovery-set` doesn't reserve it, as opening a restore does. If uploads move the set on,
  pruning may remove the earlier members.
- Pruned files are deleted in the background. That system's next upload waits for it, and gets 503
  after 20 seconds.
- Once a key is replaced, nothing more is stored under the old one. An upload that's under way gets
  401 if it ends first, or else is cut off with 504 within 30 seconds. Until then it counts as one of
  the four open requests, and toward the quota for unfinished uploads, so the new key may get 429 or 503.

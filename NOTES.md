# Notes

## Open questions about the spec
- **Should pruning keep whole earlier sets?** Here it keeps every sound backup that is newer than the
  set, since a later upload may let it in, and `keep_older` older ones for each system. Those needn't
  agree with one another. With one system hourly, one daily and `keep_older` 3, marking the daily
  member leaves no set, though there would be one without the pruning. Keeping sets takes more disk.
- **What happens after a restore?** The systems' counts go back, and the backups that were stepped
  over describe messages that will now be numbered again. The vault can't see a restore, so staff
  mark those backups damaged before the systems start again. If they miss one, or its upload lands
  afterwards, it gets into a later set with no warning. Should one call do that?
- **Should pruning delete every damaged backup?** Here it does, whatever `keep_older` is, even if it's
  all that a system has left, or was only marked after a restore. It could keep them for a time.
- **Should the vault look for files that have gone bad?** Here it only notices during a download, and
  leaves marking to staff, since the disk may come back. Until then the backup can be a member, and
  pruning with a low `keep_older` can remove the good ones behind it. So download the set first.
- **Should an upload say when its backup was taken, and give its hash?** Here it does neither. If a
  slow or repeated upload of Monday's lands after Friday's with the same counts, it's the newest, and
  pruning can remove Friday's. A `Content-Digest` header is ignored, so a system has to compare the
  reply's `sha256` itself.
- **What if a system stops backing up?** Those that go on hearing from it get ahead of the set, so
  their new backups can't be pruned. At 2,000, or their quota, their uploads are refused until it
  backs up again. The vault could thin them out instead.
- **What if no set exists?** Here the vault says so, and names the system that ran out of backups.
  It doesn't leave a system out, or offer to start one from nothing. So there's no set from when a
  system is registered until its first upload.
- **Can a system be retired?** Not here, once it has uploaded. One of its backups stays in every set.
  One that another's backup names can't be removed either, even if it has never uploaded.
- **Who may do what?** Here a system can only upload its own backups, and staff do everything else.
  But whoever has a system's key can work out its latest counts, by seeing which uploads get
  `counts_went_back`. Is that acceptable? It can't learn another system's that way.

## Rules that must always hold
1. In a recovery set, no system remembers a message that another never sent.
2. Every system gets its newest backup that allows such a set, and if there is a set, we are given it.
3. A backup that was marked damaged is never in a recovery set again.
4. Pruning never removes a member of the current set.
5. We are told to resend exactly the messages that were sent and not received: none lost, none twice.
6. A backup that the vault accepted comes back byte for byte, even after a crash, until it's pruned.
   If its file has changed or gone, its download fails, and never passes as a good one.
7. Only a system can add its own backups, and only recovery staff can read, mark or prune them.
8. One system can't crowd out staff or another system by keeping requests open.

## Other rules
- "Newest" means the last to be accepted, so a system should send one backup at a time. Numbers start
  at 1 and aren't used again.
- A system may have four requests open at once, and a fifth gets 429. Staff have no such limit.
- An upload gets 409 `counts_went_back` if any count is lower than in that system's latest undamaged
  backup. Otherwise there might be no single newest set.
- Counts may only name other registered systems (400 `unknown_peer`). Both lists are required.
- An empty backup is refused (400 `empty_backup`), as that's what a failed dump leaves.
- A system's name is 1 to 64 lowercase letters, digits, hyphens or underscores.
- A damaged backup can be downloaded until it's pruned.
- A download whose file has changed or gone gets 503. If the change is past the first 64 KiB, it may
  start with 200 instead, and then breaks off before the changed bytes, short of its Content-Length.
- While there's no set, pruning removes only damaged backups. With no systems, the set is empty.
- Nothing is pruned unless staff ask. At 2,000 backups an upload gets 409 `too_many_backups`, and over
  the quota, 403 `over_quota`.
- Reading a set doesn't reserve it. If uploads move the set on, pruning may remove the earlier members.
- Pruned files are deleted in the background. That system's next upload waits for it, and gets 503
  after 20 seconds.
- Once a key is replaced, nothing more is stored under the old one. An upload that's under way gets
  401 if it ends first, or else is cut off with 504 within 30 seconds. Until then it counts as one of
  the four open requests, and toward the quota for unfinished uploads, so the new key may get 429 or 503.

# Reviews

## 2027-01-07, at 80399cf
**No bug found.** Everything below was run against the built server.

### What was tried
- 250 random histories of 120 steps, against a brute-force model written for this review: registering,
  removing, uploads, marks, restores with limits, pruning and kills. It compared about 43,000 replies,
  a third of them with a system awaiting.
- Eight uploaders and two staff at once, through 30 kills and about 200 finished restores. All 4,998
  accepted backups came back byte for byte, and each that a restore should have undone was undone.
- Strangers and a system's key on every staff route. Repeats under an idempotency key, also with other
  bytes or counts. Malformed, doubled and huge counts and limits, odd headers, and the quota's edge.
- Uploads that were cut short, and one whose system was removed and registered again meanwhile. An
  upload and a download of 140 s, with the download's backup pruned under it.
- A member's file gone, short, changed, swapped, or replaced by a link, a folder or a pipe. The vault's
  records cut short or gone, a linked `DATA`, a second server on it, and a vault from the previous build.
- 49 systems with 1,990 backups each and one awaiting, with the longest names and counts. The set took
  1.1 s, 30 at once took 4.6 s, and opening or finishing a restore took under 0.5 s.
- README.md's commands, as written.

### For the owner to decide
None of these is counted as a bug, since a ticket, NOTES.md or README.md allows it, or it's how the
store starts up. But each could hurt. The worst come first.

1. **A new system's first backup can block recovery.** Purchasing 1 has sent nothing. The lab is
   registered, and its first backup has received 5 from purchasing. `/recovery-set` and opening a
   restore now get 409, until purchasing backs up again. Even then, a restore to purchasing 1, as from
   before an infection, gets 409, though it opened before the lab's upload. A limit of 0 gets 400, and
   the lab can't be removed. What worked was to mark lab 1, and upload a dummy with no counts under
   the lab's key. Should staff be able to open a restore that treats a system as awaiting?
2. **So can an awaiting system that sends messages** (the open question in NOTES.md). Stockroom 1 is
   from before the lab, and 2 to 4 have each received one message from it. The set has stockroom 1,
   so finishing a restore would undo the other three. With stockroom 1 marked there's no set, though
   the ticket says that the others get their set without the lab. If the lab never uploads, it can't be
   removed, and the stockroom is refused at 2,000 backups, of which `keep_older` 0 frees none.
3. **Pruning can delete a system's last readable backup.** Payroll 1 is marked, but still downloads.
   Payroll 2's file has gone, so staff mark it too. `keep_older` 3 removes payroll 1, and keeps
   payroll 2, whose download gets 503. That's the ticket's "newest damaged one", but it leaves nothing
   to salvage. Also, with a byte changed at offset 150,000 of a member's file, `keep_older` 0 removed
   both good backups behind it.
4. **Finishing a restore can leave no set.** Payroll has backup 1, and the lab is awaiting. A restore
   opens, the lab uploads its first backup, with no counts, and staff finish. That undoes lab 1, so
   `/recovery-set` and any second restore get 409 until the lab uploads again.
5. **A restore finishes on a member whose file has gone.** A system has backups 1 to 3, and 1's file is
   lost. A restore with a limit of 1 opens and finishes, and undoes 2 and 3 for good. The set is then
   backup 1, whose download gets 503. Staff who download first, as README.md says, would notice.
6. **`keep_older` doesn't cover a restore with limits.** Of backups 1 to 3, `keep_older` 1 removes 1.
   A restore with a limit of 2 then has no set after one mark. Without the pruning it has backup 1.
7. **Records that are cut short after a crash lose their tail, with only a line in the log.** After 20
   uploads and a kill, a tenth was cut off `DATA/state.1`. The vault started with 17 backups, and gave
   number 18 to a new one. After a clean stop, it refuses to start on such a cut. README.md doesn't
   say how to back up the vault's own records.

Two gaps that the owner has already settled are still there. A late repeat of Monday's upload, with the
same counts, is newer than Friday's, which `keep_older` 0 then removes. And if a real restore is
canceled instead of finished, a backup from the lost history can get into a later set.

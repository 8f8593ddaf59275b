# Reviews

## 2027-01-07, at 80399cf
**No bug found.** Everything below was run against the built server.

### What was tried
- 250 random histories of 120 steps, against a brute-force model written for this review: registering,
  removing, uploads, marks, restores with limits, pruning and kills. It compared about 43,000 replies,
  a third of them with a system awaiting.
- Eight uploaders and two staff at once, through 30 kills and about 200 finished restores. All 4,998
  accepted backups came back byte for byte, and each that a restore should have undone was undone.
- Strangers and a system's key on every staff route. Repeats under an idempotency key, also with other
  bytes or counts. Malformed, doubled and huge counts and limits, odd headers, and the quota's edge.
- Uploads that were cut short, and one whose system was removed and registered again meanwhile. An
  upload and a download of 140 s, with the download's backup pruned under it.
- A member's file gone, short, changed, swapped, or replaced by a link, a folder or a pipe. The vault's
  records cut short or gone, a linked `DATA`, a second server on it, and a vault from the previous build.
- 49 systems with 1,990 backups each and one awaiting, with the longest names and counts. The set took
  1.1 s, 30 at once took 4.6 s, and opening or finishing a restore took under 0.5 s.
- README.md's commands, as written.

### For the owner to decide
None of these is counted as a bug, since a ticket, NOTES.md or README.md allows it, or it's how the
store starts up. But each could hurt. The worst come first.

1. **A new system's first backup can block recovery.** Purchasing 1 has sent nothing. The lab is
   registered, and its first backup has received 5 from purchasing. `/recovery-set` and opening a
   restore now get 409, until purchasing backs up again. Even then, a restore to purchasing 1, as from
   before an infection, gets 409, though it opened before the lab's upload. A limit of 0 gets 400, and
   the lab can't be removed. What worked was to mark lab 1, and upload a dummy with no counts under
   the lab's key. Should staff be able to open a restore that treats a system as awaiting?
2. **So can an awaiting system that sends messages** (the open question in NOTES.md). Stockroom 1 is
   from before the lab, and 2 to 4 have each received one message from it. The set has stockroom 1,
   so finishing a restore would undo the other three. With stockroom 1 marked there's no set, though
   the ticket says that the others get their set without the lab. If the lab never uploads, it can't be
   removed, and the stockroom is refused at 2,000 backups, of which `keep_older` 0 frees none.
3. **Pruning can delete a system's last readable backup.** Payroll 1 is marked, but still downloads.
   Payroll 2's file has gone, so staff mark it too. `keep_older` 3 removes payroll 1, and keeps
   payroll 2, whose download gets 503. That's the ticket's "newest damaged one", but it leaves nothing
   to salvage. Also, with a byte changed at offset 150,000 of a member's file, `keep_older` 0 removed
   both good backups behind it.
4. **Finishing a restore can leave no set.** Payroll has backup 1, and the lab is awaiting. A restore
   opens, the lab uploads its first backup, with no counts, and staff finish. That undoes lab 1, so
   `/recovery-set` and any second restore get 409 until the lab uploads again.
5. **A restore finishes on a member whose file has gone.** A system has backups 1 to 3, and 1's file is
   lost. A restore with a limit of 1 opens and finishes, and undoes 2 and 3 for good. The set is then
   backup 1, whose download gets 503. Staff who download first, as README.md says, would notice.
6. **`keep_older` doesn't cover a restore with limits.** Of backups 1 to 3, `keep_older` 1 removes 1.
   A restore with a limit of 2 then has no set after one mark. Without the pruning it has backup 1.
7. **Records that are cut short after a crash lose their tail, with only a line in the log.** After 20
   uploads and a kill, a tenth was cut off `DATA/state.1`. The vault started with 17 backups, and gave
   number 18 to a new one. After a clean stop, it refuses to start on such a cut. README.md doesn't
   say how to back up the vault's own records.

Two gaps that the owner has already settled are still there. A late repeat of Monday's upload, with the
same counts, is newer than Friday's, which `keep_older` 0 then removes. And if a real restore is
canceled instead of finished, a backup from the lost history can get into a later set.

## 2027-01-07, again, at 0ef9dee
**No bug found.** The review above went through the rules, so this one looked at the vault's disk, its
machine's limits, and large or long transfers. It ran against the built server, except where it says
"simulated".

### What was tried
- 200 uploads of 80 MiB at once from 50 systems, while pruning ran, and then all 200 downloads at once.
  A chunked backup of 20 GiB, checked by pruning, downloaded, and resumed near its end. Every hash matched.
- An upload that took 30 hours, with hourly pruning and a later power loss. The clock set back 100 days
  and forward 1,000, and a full disk. These were simulated.
- 500 random ranges of a download, a proxy's headers, HTTP/1.0, trailers and half-closed connections.
  Resumed, gzipped and multipart uploads are refused, and not stored as backups.
- Kills during uploads and pruning, and SIGTERM during an upload. None left a stray file.
- A quota lowered below what's stored, and a vault that had filled its memory. Staff could still
  download, mark, restore and prune.
- `DATA/blobs` gone, empty or linked, `DATA` replaced while in use or by an older copy, and few open files.
- A nearly full vault with 300 finished restores behind it. The set took 0.6 s, pruning 1 s, and removing
  an unused system 0.2 s. With 40 requests for the set at once, one took 11 s, and 3 of 120 got 429.
- Repeats after a mark, a pruning or a cancel, and two staff with the same idempotency key. Names such
  as `-`, `null` and `key`, names that begin with another, and a page's `next` after its backup was pruned.

### For the owner to decide
The seven gaps above still stand. These follow the rules as written too, so they aren't counted as bugs.
The worst come first.

1. **`DATA_THERE` doesn't notice that the backups' own disk is missing.** Payroll has backups 1 to 3.
   `DATA/blobs` is swapped for an empty folder, as if its disk hadn't mounted. The vault starts with
   `DATA_THERE=1`, logs nothing about it, and accepts backups 4 and 5. Pruning was refused until those
   came, but `keep_older` 1 now removes 1 to 3. With the real folder back, nothing downloads: 1 to 3 get
   404, and 4 and 5 get 503. Copying in the other folder's files brings back 4 and 5, but README.md's
   steps would have staff mark them. It's the same with a link and `MORE_DATA`. Should it refuse to start?
2. **A few bad uploads let routine pruning delete every good backup.** Payroll has 30 good backups.
   Its key then uploads four of one byte each, with the same counts, as an infected system could in a
   second. `keep_older` 3 removes all 30, and a restore with a limit of 30 gets 409. That's gap 6 above
   at its worst, since going back to before an infection is what limits are for. Should pruning also
   keep backups for a minimum time?
3. **Pruning blames a good file when the vault runs out of open files.** With a limit of 1,024, and 188
   uploads open, it got 409 `member_unreadable`, which says to put the file back or mark it damaged. That
   backup downloaded straight afterwards, and a mark is for good. README.md asks for 8,192, at which this
   didn't happen, but only warns of 503s.
4. **`/healthz` says `ok` while nothing can be saved.** `DATA` was replaced by a copy while the vault ran.
   Uploads and a mark got 503, and an upload still did 12 s later, but `/healthz` got 200 each time.
5. **An older copy of `DATA` forgets a finished restore.** The backup that it undid is the member again,
   and the system's honest `restore=1` gets `wrong_restore`. README.md has no steps for that.
6. **`curl -C -` can't resume a download,** which may be 1 TiB. A `Range` only works along with an
   `If-Range` that has the download's `ETag`, and README.md doesn't say so.

On a simulated disk that refused every write, opening a restore, marking and pruning got 507, while the
set and its downloads still worked. A real full disk wasn't tried.

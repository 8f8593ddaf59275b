# Consistent Recovery Set Vault

This is an HTTP service that stores the backups of systems that send each other messages, such as a
hospital's purchasing and stockroom. They back up at different times, so restoring the newest of each
could leave one remembering an order that another never sent. The vault finds the newest backups that
agree, and tells recovery staff which messages to resend. NOTES.md has its finer rules.

- A backup comes with **counts** of the messages that its system has sent to and received from each other.
- A backup is **sound** unless staff have marked it **damaged**, or a finished restore has **undone** it.
- The **recovery set** is the newest choice of sound backups, one for each system, in which no system has
  received more from another than that other has sent.
- Each backup in that set is a **member**. A sound backup that's newer than its system's member is
  **stepped over**.
- A system is **awaiting** until its first upload, and again after a restore that used none of its backups.
  It has no member, so **the vault can't bring back any of its data.**

## From a backup to a finished restore
Run this in a shell, from the project's top. It starts an empty vault in a temporary folder.

```sh
stet build
STAFF=$(head -c 24 /dev/urandom | base64)
DATA=$(mktemp -d)/data STAFF_TOKENS="rosa:$STAFF" tmp/main 2> vault.log &
curl -s -w '\n' --retry 5 --retry-connrefused 127.0.0.1:8080/healthz

call() { key=$1 route=$2; shift 2; curl -s -w '\n' -H "Authorization: Bearer $key" "127.0.0.1:8080$route" "$@"; }
register() { call "$STAFF" /systems --json "{\"name\":\"$1\"}" | sed 's/.*"key":"\([^"]*\)".*/\1/'; }
PURCHASING=$(register purchasing) STOCKROOM=$(register stockroom)

# The systems back up. To upload a file, use -X POST -T FILE.
call "$STOCKROOM" '/systems/stockroom/backups?sent=&received=purchasing:4' --data-binary Monday
call "$PURCHASING" '/systems/purchasing/backups?sent=stockroom:10&received=' --data-binary Tuesday
call "$STOCKROOM" '/systems/stockroom/backups?sent=&received=purchasing:12' --data-binary Wednesday

# Staff open a restore, download its members, and finish it.
call "$STAFF" /restores --json '{}'
call "$STAFF" /systems/purchasing/backups/1
call "$STAFF" /systems/stockroom/backups/1
call "$STAFF" /restores/1/finish --json '{"members": {"purchasing": 1, "stockroom": 1}}'

# From now on, each backup says that it was taken after restore 1.
call "$STOCKROOM" '/systems/stockroom/backups?sent=&received=purchasing:10&restore=1' --data-binary Thursday
kill $!
```

The stockroom's Wednesday backup remembers 12 orders, but purchasing's has sent only 10. So the members are
Monday's and Tuesday's, finishing undoes Wednesday's, and purchasing is told to resend orders 5 to 10.

## Running a real vault
| Setting | Default | Meaning |
|-|-|-|
| `STAFF_TOKENS` | required | It lists the recovery staff, as `name:token,name:token`. |
| `HOST`, `PORT` | 127.0.0.1, 8080 | The vault speaks plain HTTP, so put a TLS proxy in front. |
| `DATA` | `data` | This folder holds the records, and the backups in `blobs`. Neither is encrypted. |
| `DATA_THERE` | | Set it to 1 after the first start, or a wrong or unmounted `DATA` starts an empty vault. |
| `SYSTEM_QUOTA` | `1TiB` | Each system may store this much. Allow for all that pruning keeps, and for new uploads. |

A vault holds 50 systems, each with up to 2,000 backups of up to 1 TiB. The fullest took 1.5 GB of memory,
and up to 2.5 s for a pruning, during which uploads wait. The largest backup tried was 16 GB. Let the vault
open at least 8,192 files (`ulimit -Hn`).

- **Back up the vault's own records,** for example by copying `DATA` while it's stopped. An older copy
  forgets later restores, so backups that they undid can be members again. Records that are cut short
  after a crash lose their tail, whose numbers are then used again.
- **Never replace `DATA` under a running vault.** `/healthz` says `ok` even when nothing can be saved.
- **`DATA_THERE` checks only at the start, and not for single files.** It stops a vault that has none of
  its backups' files, but one is enough to pass, even one that was uploaded while the disk was missing.
- **Have a new system back up before it sends anything.** Until then, every backup that has heard from it
  is stepped over. Its first backup can also leave no set, if that has received more than a sender's
  backups have sent. A restore with a limit of 0 for the new system gets round that.

## Routes
Send a key or a token as `Authorization: Bearer …`. An upload takes that system's key, `GET /healthz` is
open, and the rest are for staff.

| Route | What it does |
|-|-|
| `POST /systems` `{"name"}` | Registers a system, and shows its `key` once |
| `GET /systems` | Lists the systems, and how many backups each has |
| `POST /systems/NAME/key` | Replaces its key |
| `DELETE /systems/NAME` | Removes one that has never uploaded, and that no backup names |
| `POST /systems/NAME/backups?sent=…&received=…&restore=N` | Stores the body as its next backup. Each list has running totals, like `stockroom:12,payroll:3`, and one that's left out is 0 |
| `GET /systems/NAME/backups?limit=…&from=…` | Lists its backups, newest first. Pass a page's `next` as `from` |
| `GET /systems/NAME/backups/NUMBER` | Downloads one |
| `POST /systems/NAME/backups/NUMBER/damaged` | Marks it damaged, for good |
| `GET /recovery-set` | Gives the `members`, `awaiting`, `resend` and `stepped_over`, or else 409 `no_recovery_set` with the `system` that ran out of backups |
| `POST /restores` `{"at_most"}` | Opens a restore, and gives its `number` and its set |
| `GET /restores`, `GET /restores/N` | Lists the restores, or shows one |
| `POST /restores/N/finish` `{"members"}` | Ends it, and undoes every backup that's newer than its set |
| `POST /restores/N/cancel` | Ends it, and changes nothing else |
| `POST /prune` `{"keep_older", "keep_seconds", "undone"}` | Removes up to 1,000 backups, so repeat it while `more` is true |

## Recovering
1. Stop the systems, and open a restore, which holds its set against uploads and pruning. Send `{}` for the
   newest set. To go back to before an infection, give the highest numbers that may be used, as in
   `{"at_most": {"stockroom": 3}}`. **A limit of 0 makes a system awaiting,** so it starts afresh with none
   of its data, and finishing undoes all its backups.
2. Download each member and compare its `sha256`, since the vault would finish a restore whose files are
   gone. A download resumes only with both `Range` and an `If-Range` that has its `ETag`, so `curl -C -` fails.
3. If a member won't restore, or the log says that its file is damaged or missing, mark it damaged. **A mark
   is for good,** and a busy vault can also give a 503 or a broken download, so don't go by those alone.
   Then get the restore again, as other systems may have stepped back too. If no set is left, cancel it
   and open one with other limits.
4. Restore every member. Set up afresh any awaiting system that had exchanged messages, with its counts at 0.
5. **Finish the restore before the systems start again,** naming the backups that you restored. That undoes
   every newer backup, for good. If you get `set_changed`, those aren't its members, so go back to step 2.
6. Have every system add `restore=N` to the backups that it takes from now on, and start it. **Never add it
   to a backup that was taken earlier,** even after `wrong_restore`, since the vault would take its word.
   So record the number with each backup as it's taken.
7. Resend each range in `resend`. Messages are numbered from 1, and a range includes both ends.

For a drill, leave the systems running, and restore the members to spare machines that can't reach them or
the vault. **Then cancel the restore, and don't finish it,** which would undo the newer backups and refuse
the live systems' uploads. Nothing is pruned while it's open, and any mark outlasts it.

## Pruning
Pruning removes damaged backups, and sound ones that are older than the set. A typical request is
`{"keep_older": 3, "keep_seconds": 2592000}`. Undone backups are your record of the lost work, so they stay,
and count toward a system's limits, until you mark them or add `"undone": true`.

**Set `keep_older` to the number of damaged backups that you want to be ready for.** After pruning with K,
marking any K backups or fewer gives the same set as if you hadn't pruned. With 0, one damaged backup can
leave no set at all. **This can keep far more than K + 1 backups each,** and even all of them if the
systems' backups seldom agree. So watch `GET /systems`, since a full system's uploads are refused.

**Set `keep_seconds` to longer than an infection could go unnoticed,** plus the time between backups and the
time to open a restore. Pruning keeps every sound backup that's younger than that, so those have to fit in the
quota and the 2,000 backups, which is 83 days of hourly ones. With the default of 0, a few bad uploads push out
all of a system's good backups. **A restore may still need an older backup,** even for another system, so leave
a wide margin, and stop pruning as soon as you suspect an infection.

With `keep_older` 1 or more, a system that has no sound backup loses nothing, as any may be worth salvaging.
If that leaves it too full to upload, download what you need, and prune with
`{"keep_older": 0, "keep_seconds": 1000000000000, "undone": true}`. That removes every system's damaged and
undone backups, and no sound one.

**Pruning removes nothing while a member's file is missing, can't be opened or has the wrong length,** and
answers 409 `member_unreadable`. A vault that's out of open files can say that of a good file, so **try its
download before marking it.** If the file is really bad, mark the backup, or put the file back in
`DATA/blobs`. That has to be the vault's own, which has checksums that a download doesn't. Pruning reads only
a member's first 64 KiB, so **it can miss bytes that were changed in place.** A download checks them all.

## What's proved, and what's only tested
**The proofs are about the vault's records, and not the files on its disk,** so a sound backup may still fail
to download. The vault takes each system's word for its counts and its `restore`, and never looks inside a
backup. The proofs trust Stet's store and server library, and don't rule out a timeout or a crash.

These are proved, by the claims in the files of src/ that are named. src/proofs/ has only steps toward them.
- **The set** (current_set, report, resend, promises). If any set exists, the vault gives the newest, with
  each system either a member or awaiting. The reply has exactly its members, the backups that were stepped
  over, and each message that was sent and not received. Otherwise it names a system that really ran out.
- **Awaiting** (systems, invariants). Registering a system leaves the members as they were. It stops being
  awaiting just when an upload is accepted, and only finishing a restore makes it so again.
- **Restores** (restores, rules, invariants, promises). One opens just when its limits name registered
  systems, no other is open, and a set fits. The promises above hold for its set, among the backups that
  were there at its opening and that its limits allow. That set never gets newer, and no backup is removed
  meanwhile. It finishes just when staff name exactly its members. That undoes just the newer backups and
  all of an awaiting system's, and makes its set the current one. No backup from the lost history gets into
  a later set, if it gives its `restore` honestly.
- **Backups** (backups, invariants). The vault's own checks accept a system's upload just when it isn't empty,
  its counts and `restore` are as NOTES.md says, and the system has under 2,000. The library may still refuse
  it, as for its quota. It's recorded as it was sent, and a download or a mark goes to the backup that was
  asked for. No route changes a backup's file, counts or time, makes one sound again, or reuses a number.
- **Pruning** (retention, fallback, pruning, rules). It removes just what the rules in NOTES.md let go, and
  never a member. `keep_older` and `keep_seconds` keep what's promised above, though `keep_older` doesn't
  cover a restore with limits. With `keep_older` 1 or more, no system loses its last backup. It goes ahead
  just when no restore is open and the check of the members' files passes. That check is only tested.
- **Access** (main, backups, privacy). Every route but the upload and `/healthz` requires staff. The vault's
  own answer to an upload reveals just two things about the stored backups: whether one of that system's
  sound ones has a higher count, and whether it has 2,000. That leaves out timing and the library's refusals.

Some rules are checked on every change, which is refused if it breaks one (src/rules.stet). Only a system adds
its own backups. Only staff mark or remove them, manage keys, or open and end restores. A system that's in use
isn't removed. No system comes or goes while a restore is open, and the proof that its set never gets newer
relies on that.

The rest is only tested:
- Tokens and keys sign in the right caller, and a replaced key stops working. Each request reaches the proved
  code as it was sent, with the latest saved data, and gets that code's answer.
- An accepted backup comes back byte for byte after crashes and disk faults, or its download fails. A restore
  finishes all at once or not at all, even on the fullest vault (slow/full_vault.py).
- Pruning notices a bad member's file without being held up by uploads, and `DATA_THERE` notices a missing
  disk. Both lean on details of Stet's library, so run the tests after upgrading Stet.
- No reply tells an outsider about a system's backups, and one system can't crowd out the others or staff.
- Registering, removing, lists and their order, quotas, size limits, idempotency keys and the choice of error
  all work as described.
- The running server agrees with a model that tries every combination of backups (src/model.tests).

To check it all, run `stet prove --thorough` and `stet test --thorough --scripts`.

# Consistent Recovery Set Vault

An HTTP backup vault. Each system uploads opaque backups, with counts of the messages that it has
sent to and received from the others. The vault finds the newest backups in which no system has
received more than another has sent, and gives recovery staff the downloads and the message ranges
to resend. NOTES.md has the rules.

## Running it

    stet build
    export STAFF=$(head -c 24 /dev/urandom | base64)
    STAFF_TOKENS="rosa:$STAFF" tmp/main &

| Setting | Default | |
|-|-|-|
| `STAFF_TOKENS` | required | Recovery staff, as `name:token,name:token` |
| `HOST`, `PORT` | 127.0.0.1, 8080 | It speaks plain HTTP, so put a TLS proxy in front |
| `DATA` | `data` | The folder for its records and the backups, which it doesn't encrypt |
| `DATA_THERE` | | Set it to 1 after the first start. Otherwise a wrong or unmounted `DATA` starts an empty vault, and a missing `DATA/blobs` goes unnoticed |
| `SYSTEM_QUOTA` | `1TiB` | How much each system may store. Allow for all that pruning keeps, and for the uploads until the next pruning |

With `DATA_THERE=1`, if any backup is on record but `DATA/blobs` is missing or holds no backup files, the
vault exits with 2 and names that folder. Mount its disk and start again, or if the disk is really lost,
start without the setting. **It checks only at the start, and not for single files,** so one backup file
is enough to pass. Once a vault has taken an upload without its disk, it no longer notices that it's gone.

Register two systems, and back them up. The stockroom's second backup has 12 orders from purchasing,
whose only backup has sent 10:

    call() { key=$1 path=$2; shift 2; curl -s -H "Authorization: Bearer $key" "127.0.0.1:8080$path" "$@"; }
    register() { call "$STAFF" /systems --json "{\"name\":\"$1\"}" | sed 's/.*"key":"\([^"]*\)".*/\1/'; }
    PURCHASING=$(register purchasing) STOCKROOM=$(register stockroom)

    call "$STOCKROOM" '/systems/stockroom/backups?sent=&received=purchasing:4' --data-binary Monday
    call "$PURCHASING" '/systems/purchasing/backups?sent=stockroom:10&received=' --data-binary Tuesday
    call "$STOCKROOM" '/systems/stockroom/backups?sent=&received=purchasing:12' --data-binary Wednesday

    call "$STAFF" /recovery-set
    call "$STAFF" /systems/stockroom/backups/1
    call "$STAFF" /systems/stockroom/backups/2/damaged -X POST
    call "$STAFF" /prune --json '{"keep_older": 3, "keep_seconds": 2592000}'

The set has backup 1 of each, and says to resend
`{"from":"purchasing","to":"stockroom","first":5,"last":10}`. To upload a file, use `-X POST -T FILE`.

## Routes
Send a key or a token as `Authorization: Bearer …`. An upload takes that system's key, `GET /healthz`
is open, and the rest are for staff. A write that's repeated within a day under an `Idempotency-Key`
is done once.

| Route | What it does |
|-|-|
| `POST /systems` `{"name"}` | Registers a system, and shows its `key` once |
| `GET /systems` | Lists the systems, and how many backups each has |
| `POST /systems/NAME/key` | Replaces its key |
| `DELETE /systems/NAME` | Removes one that has never uploaded, and that no backup names, unless a restore is open |
| `POST /systems/NAME/backups?sent=…&received=…` | Stores the body as its next backup. Each list is like `stockroom:12,payroll:3`, or empty. Counts are running totals, and one that's left out is 0. After a restore, add `&restore=N`, the last that had finished when the backup was taken. Unless that's the last finished one, it's 409 `wrong_restore` |
| `GET /systems/NAME/backups?limit=…&from=…` | Lists its backups, newest first, and whether each is `damaged` or `undone`. Pass a page's `next` as `from` |
| `GET /systems/NAME/backups/NUMBER` | Downloads one |
| `POST /systems/NAME/backups/NUMBER/damaged` | Marks it damaged, for good |
| `GET /recovery-set` | Gives the `members`, the systems that are `awaiting` a backup, the ranges to `resend`, and the newer backups that were `stepped_over`. If there's no set, it's 409 `no_recovery_set`, with the `system` that ran out of backups |
| `POST /restores` `{"at_most"}` | Opens a restore, on the newest set in which no named system's backup has a higher number. The limits are optional, and one of 0 puts that system in `awaiting`. It gives the restore's `number` and `status`, and its set as `/recovery-set` does. Until it ends, pruning, registering, removing an unused system and opening another get 409 `restore_open`, with its `number` |
| `GET /restores` | Lists the `restores`, newest first, with each one's `number` and `status` |
| `GET /restores/N` | Shows one. If it's open and marks have left it no set, it's 409 `no_recovery_set`. A finished one has its `resend` and `awaiting`, and each member's `system` and `number` |
| `POST /restores/N/finish` `{"members"}` | Undoes every backup that's newer than its system's member, or whose system is in its `awaiting`. It's 409 `set_changed` unless `members` is exactly its members, and 409 `not_open` if it has ended |
| `POST /restores/N/cancel` | Ends it, and changes nothing else. It's 409 `not_open` if it has ended |
| `POST /prune` `{"keep_older", "keep_seconds", "undone"}` | Removes the damaged and older backups that `keep_older` and `keep_seconds` don't keep (see Pruning). It lists up to 1,000 as `removed`, so repeat it while `more` is true. If a member's file is bad, it's 409 `member_unreadable`, with that `system` and `number` |

## Recovering
1. Stop the systems, and open a restore with `POST /restores`. Send `{}` for the newest set. To go back
   to before an infection, give limits, such as `{"at_most": {"stockroom": 3}}`. The vault holds that
   set, so uploads that are still on their way don't move it, and pruning is refused.
2. Fetch each member's `download`, and compare its `sha256`. If one won't restore, or the server's log
   says that its file is damaged or missing, mark it damaged and get `/restores/N` again. Other systems
   may have stepped back too. A mark is for good, so don't go by a 503 or a broken download alone. A
   busy server can cause those too. If no set is left, cancel the restore, and open one with other
   limits.
3. Restore every member. A system in `awaiting` has nothing to restore (see Systems that are awaiting).
4. **Finish the restore before the systems start again,** naming the backups that you restored, as in
   `{"members": {"purchasing": 2, "stockroom": 4}}`. If that gets `set_changed`, they aren't its set, as
   when a member has been marked, so go back to step 2. Finishing undoes every newer backup, for good.
5. Set each system to add `restore=N` to the backups that it takes from now on, and start it. **Never
   add it to a backup that was taken earlier.** That one gets `wrong_restore`, and mustn't be sent again
   with the new number, since the vault would take its word. So record the number with each backup as
   it's taken.
6. Resend each range. Messages from one system to another are numbered from 1, and a range includes both
   ends. `/restores/N` goes on showing them.

The undone backups are your record of the lost work, and can still be downloaded. They count toward a
system's quota and its 2,000 backups, so once you're done with them, prune with `"undone": true`.

Here is a restore of the example above, after which purchasing backs up again:

    call "$STAFF" /restores --json '{}'
    call "$STAFF" /restores/1/finish --json '{"members": {"purchasing": 1, "stockroom": 1}}'
    call "$PURCHASING" '/systems/purchasing/backups?sent=stockroom:13&received=&restore=1' --data-binary Thursday

### Systems that are awaiting
**A system in `awaiting` has no backup in the set, so the vault can't bring back any of its data.** It's
registered, but has had no upload accepted, or none since a finished restore had it in `awaiting`. The
others get their set without it, and it isn't named when you finish. A limit for it has no effect.

To go back to before a system joined, give it a limit of 0, as in `{"at_most": {"purchasing": 1, "lab": 0}}`.
That puts it in the restore's `awaiting`, just as if it had never uploaded. **Such a system starts afresh,
with none of its data,** and finishing undoes all its backups.

An awaiting system is taken to start again having sent and received nothing. So if it had exchanged any
messages, set it up afresh, with its counts at 0. Either way, give it `restore=N` like the rest. All that
the members had sent it is in `resend`, from message 1. A backup that has received from it is stepped
over, since it remembers messages that the system won't have sent. If that goes for all of a system's
backups, there's no set, and the 409 names the awaiting one as `sender`. **So have a new system back up
before it sends anything,** and regularly from then on.

From its next accepted upload, `/recovery-set` needs it like any other system, even if that backup is
later marked or pruned. A restore that's already open keeps it in `awaiting`, and lists its
uploads as `stepped_over`. Finishing undoes those, and it's then awaiting again. Its numbers aren't used
again, and it can't be removed. To restore from one of them, cancel the restore and open another.

## A drill
1. Leave the systems running, and open a restore. Their uploads go on as usual, with the same `restore`
   as before, and `/recovery-set` follows them.
2. Download the members, and restore them to spare machines that can't reach the live systems or the
   vault. Mark any that turns out to be damaged. That mark is real, and outlasts the drill.
3. **Cancel the restore, and don't finish it.** Finishing would undo the newer backups, and refuse the
   live systems' uploads. Don't leave it open either, since nothing is pruned until it ends.

## Pruning
**Set `keep_older` to the number of damaged backups that you want to be ready for.** After pruning
with K, marking any K backups or fewer gives the same set as if you hadn't pruned. With 0, one damaged
backup can leave no set at all. There's no need to allow for systems that back up more often.

Pruning takes K steps back from the current set. In a step, each system takes an older backup if any
consistent set has one for it, and the rest stay. The step ends at the newest consistent set that does
so. Pruning keeps each system's backup at the end of the last step, and all its sound ones after that.
A sound backup is one that's neither damaged nor undone. It also keeps the last K sound ones before each
member, even if they fit no set.

**Set `keep_seconds` to longer than an infection could go unnoticed,** plus the time between backups and
the time that you'd need to open a restore. The example's 2592000 is 30 days. Without it, a system that
uploads a few bad backups pushes out all its good ones. With it, pruning also keeps each sound backup
whose `uploaded_at` is later than that many seconds ago, and those don't make `more` true. Damaged and
undone backups get no such protection. The default, 0, keeps nothing extra. Each system's uploads in that
time have to fit in its quota and its 2,000 backups, which is 83 days of hourly ones.

**A restore may still need an older backup.** The last one from before an infection may be older than
`keep_seconds`. Or it may be kept, but agree only with another system's backup that wasn't. So leave a
wide margin, and stop pruning as soon as you suspect an infection.

Damaged backups go. But with K of 1 or more, a system that has no sound backup loses nothing, even
with `"undone": true`, since any of them may be worth salvaging. Those don't make `more` true. If they
fill its quota or its 2,000 backups, it can't upload. Download what you need, and then prune with
`{"keep_older": 0, "keep_seconds": 1000000000000, "undone": true}`, which removes every system's damaged
and undone backups, and no sound one.

An undone backup stays unless it's also marked. With `"undone": true`, they're all treated as damaged.

**`keep_older` can take much more disk than K + 1 backups each.** If the stockroom backs up hourly and hears
from purchasing, which backs up daily, each step takes it back about 24. So `keep_older` 3 keeps 4 of
purchasing's backups and about 73 of the stockroom's, and up to 24 more that are newer than the set.
If systems send both ways and their backups seldom agree, one step can go back to their first backups,
and then none of those is freed. Watch the counts in `GET /systems`, and allow for them in
`SYSTEM_QUOTA`, since a system's uploads are refused at its quota or at 2,000 backups.

**Pruning removes nothing while a member's file is missing, can't be opened or has the wrong length.**
It answers 409 `member_unreadable`, names the first such member by system name, and marks nothing.
Put the file back in `DATA/blobs`, or mark the backup damaged, and prune again. It has to be the vault's
own file, which has checksums that a download doesn't. Pruning doesn't look at other backups' files,
and reads only the first 64 KiB of a member's, so **bytes that were changed in place can go unnoticed
by it.** A download checks them all.

## What's proved, and what isn't
**The proofs are about the vault's records, and not the files on its disk.** A backup is sound if it's
neither marked damaged nor undone, even if its file has changed or gone. So a set can have a member
that won't download. The vault also takes each system's word for its counts and its `restore`, and
never looks inside a backup.

The proofs take Stet's store and server library on trust. They say that an answer is right, and not
that a request can't time out or crash.

**The set**
- A set has one sound backup for every system that isn't awaiting. None has received more from another
  than that other has sent, or anything from an awaiting system.
- If any such set exists, one is found, and no other has a newer backup for any system.
- Each registered system is in exactly one of `members` and `awaiting`. A new system is awaiting, and
  stops just when it has an upload accepted. Only finishing a restore makes one awaiting again.
- Registering a system never takes the set away, or changes its members.
- The JSON from `/recovery-set` has just that set's members, each with its stored counts, size, hash
  and download path. Its ranges cover just the messages that were sent and not received, each once, and
  an awaiting system has received none. `stepped_over` has every sound backup that's newer than its
  system's member, and no other.
- If there's no set, the reply is 409, and names a `system` that really ran out. Either it has no sound
  backup, or each one has received more than the `sender` had sent, in the backup that the sender was
  forced back to. An awaiting sender counts as having sent nothing. The wording of `message` isn't checked.

**Restores**
- A restore opens just when its limits name registered systems, no other is open, and some set fits.
- While it's open, its reply has the newest set that its limits allow among the backups there at its
  opening, with the same promises as above for the members, the ranges and `stepped_over`. Its `awaiting`
  is the systems that were awaiting at its opening or have a limit of 0, whose sound backups are all
  stepped over. If there's no set, the reply is 409. Which `system` that names is only tested.
- While it's open, no route changes its limits or removes a backup, and its set never gets newer for
  any system. That relies on no system coming or going meanwhile, which is checked on every change.
- It finishes just when it's open and the request names exactly its members. That undoes each backup
  that's newer than its system's member or whose system is in its `awaiting`, and no other. It records
  the members, `awaiting` and the exact ranges, with each registered system in just one of those lists.
  Otherwise nothing changes. Canceling changes only that restore.
- Straight after it finishes, the current set has just its members and its `awaiting`.
- Only finishing undoes a backup. No route brings one back, or changes a restore that has ended.
- A backup that's newer than a finished restore's member, or whose system was awaiting there, can be
  in a set only if its upload said that it was taken after that restore.

**Uploads, downloads and marks**
- The vault's own checks accept a system's upload just when both lists are well formed and name only
  other registered systems, the body isn't empty, its `restore` is the last finished one, no count is
  lower than in one of its sound backups, and it has under 2,000. The library may still refuse it, as
  for its quota or a full disk.
- It's stored under that system's name and next number, with the counts in the request's two lists
  and the file that the library received, at the time on the vault's clock. The reply shows what was stored.
- A download hands the library the file of the backup that was asked for. Marking a backup marks that
  one and no other.
- No route changes a stored backup's file, counts or time, takes off a mark, or uses a number again.
- Registering a system, replacing its key or removing it leaves every backup as it was.

**Pruning**
- After pruning with `keep_older` K, marking any K backups or fewer gives the same newest set as
  without the pruning. That doesn't go for a restore with limits, which may need a backup that was pruned.
- The steps back are the ones described under Pruning, and stop early only if no system can go back.
- It removes each sound backup that's older than its system's backup at the end of the last step,
  and has at least `keep_older` sound ones between it and the member, unless `keep_seconds` keeps it.
  It removes the damaged ones too, except, with `keep_older` 1 or more, those of a system that has no
  sound one. One request removes all of those, up to 1,000, and nothing else. `removed` lists just what
  went, and `more` is true just when some are left.
- With `keep_seconds` 1 or more, it never removes a sound backup that's younger than that by the vault's
  clock, however much has been uploaded since.
- An undone backup counts as damaged there just when it's marked, or the request has `"undone": true`.
  Otherwise it stays.
- With `keep_older` 1 or more, a system that had a backup still has one on record, and a system that has
  no sound backup loses none.
- It goes ahead just when no restore is open and every current member's file was found readable.
  Otherwise nothing changes, and a 409 names the open restore, or else the set's first member that
  wasn't. Finding out whether a file is readable is only tested, and one that was uploaded during the
  request may be taken as readable without being opened.
- No route removes a member of the current set.

**Who may read**
- Every route requires staff, apart from the upload and `/healthz`.
- The vault's answer to an upload, whether it accepts or refuses, depends on the stored backups in
  two ways only: whether one of that system's own has a higher count, and whether it has 2,000. That
  covers the two functions that judge and store an upload. It leaves out timing, and the library's
  refusals.

Checked on every change, which is refused otherwise: only a system adds its own backups; only staff
mark or remove them, manage keys, or open and end restores; a system that's in use isn't removed; and
no system comes or goes while a restore is open.

Only tested:
- That a token or a key signs in the right caller, and that a request's path, query and JSON reach its
  handler as they were sent.
- That staff can register a system or remove an unused one, and that a replaced key stops working.
- That each handler runs its proved code on the latest saved data, and sends its answer.
- That an accepted backup comes back byte for byte after crashes and disk faults, and that a download
  fails if its file has changed or gone (src/disk_damage.tests).
- That `DATA_THERE=1` stops a vault that has none of its backups' files (src/disk_damage.tests,
  test/lost_disk.py). That leans on how Stet's library names its files (src/backup_disk.stet).
- That pruning notices a member's file that's missing, can't be opened or has the wrong length, even if
  the set moves meanwhile, and names the first by system name (src/disk_damage.tests,
  test/large_backup.py). That steady uploads don't keep it waiting (test/busy_pruning.py). The check of
  a file leans on the order in which Stet's library reads a file (src/stored_file.stet), so run those
  tests after upgrading Stet.
- That a restore finishes all at once or not at all, through crashes and disk faults, and when it meets
  an upload or a mark (src/restores.tests). That it finishes on the fullest vault, and outlasts a kill
  there (slow/full_vault.py).
- That no reply of the running server tells an outsider about a system's backups (src/privacy.tests,
  which finds the routes by itself).
- That one system can't crowd out the others or staff (src/crowding.tests, test/crowding.py).
- Which error a refusal gives, the lists of systems, backups and restores, the order of `stepped_over`
  and `removed`, quotas, the size limit and idempotency keys.

src/model.tests compares the running server with a model that tries every combination.

## Limits
50 systems, 2,000 backups each, and 1 TiB for one backup. On four cores, the fullest vault
(slow/full_vault.py) took 1.5 GB of memory, and stepping all 100,000 backups back takes about a second.
A pruning request there took up to 2.5 s, whatever `keep_older` was, and uploads wait for most of that.
Opening, showing or finishing a restore there took under half a second, even to undo 99,950 backups.
The largest backup tried was 16 GB, which streamed through in under 30 MB of memory.

Let it open at least 8,192 files (`ulimit -Hn`), since 50 busy systems can hold 1,000 for uploads
alone. Past that limit, uploads and downloads get 503.

# Consistent Recovery Set Vault

An HTTP backup vault. Each system uploads opaque backups, with counts of the messages that it has
sent to and received from the others. The vault finds the newest backups in which no system has
received more than another has sent, and gives recovery staff the downloads and the message ranges
to resend. NOTES.md has the rules and the open questions.

## Running it

    stet build
    export STAFF=$(head -c 24 /dev/urandom | base64)
    STAFF_TOKENS="rosa:$STAFF" tmp/main &

| Setting | Default | |
|-|-|-|
| `STAFF_TOKENS` | required | Recovery staff, as `name:token,name:token` |
| `HOST`, `PORT` | 127.0.0.1, 8080 | It speaks plain HTTP, so put a TLS proxy in front |
| `DATA` | `data` | The folder for its records and the backups, which it doesn't encrypt |
| `DATA_THERE` | | Set it to 1 after the first start. Otherwise a wrong or unmounted `DATA` starts an empty vault |
| `SYSTEM_QUOTA` | `1TiB` | How much each system may store. Allow for all that pruning keeps, and for the uploads until the next pruning |

Register two systems, and back them up. The stockroom's second backup has 12 orders from purchasing,
whose only backup has sent 10:

    call() { key=$1 path=$2; shift 2; curl -s -H "Authorization: Bearer $key" "127.0.0.1:8080$path" "$@"; }
    register() { call "$STAFF" /systems --json "{\"name\":\"$1\"}" | sed 's/.*"key":"\([^"]*\)".*/\1/'; }
    PURCHASING=$(register purchasing) STOCKROOM=$(register stockroom)

    call "$STOCKROOM" '/systems/stockroom/backups?sent=&received=purchasing:4' --data-binary Monday
    call "$PURCHASING" '/systems/purchasing/backups?sent=stockroom:10&received=' --data-binary Tuesday
    call "$STOCKROOM" '/systems/stockroom/backups?sent=&received=purchasing:12' --data-binary Wednesday

    call "$STAFF" /recovery-set
    call "$STAFF" /systems/stockroom/backups/1
    call "$STAFF" /systems/stockroom/backups/2/damaged -X POST
    call "$STAFF" /prune --json '{"keep_older": 3}'

The set has backup 1 of each, and says to resend
`{"from":"purchasing","to":"stockroom","first":5,"last":10}`. To upload a file, use `-X POST -T FILE`.

## Routes
Send a key or a token as `Authorization: Bearer …`. An upload takes that system's key, `GET /healthz`
is open, and the rest are for staff. A write that's repeated within a day under an `Idempotency-Key`
is done once.

| Route | What it does |
|-|-|
| `POST /systems` `{"name"}` | Registers a system, and shows its `key` once |
| `GET /systems` | Lists the systems, and how many backups each has |
| `POST /systems/NAME/key` | Replaces its key |
| `DELETE /systems/NAME` | Removes one that has never uploaded, and that no backup names |
| `POST /systems/NAME/backups?sent=…&received=…` | Stores the body as its next backup. Each list is like `stockroom:12,payroll:3`, or empty. Counts are running totals, and one that's left out is 0 |
| `GET /systems/NAME/backups?limit=…&from=…` | Lists its backups, newest first. Pass a page's `next` as `from` |
| `GET /systems/NAME/backups/NUMBER` | Downloads one |
| `POST /systems/NAME/backups/NUMBER/damaged` | Marks it damaged, for good |
| `GET /recovery-set` | Gives the `members`, the ranges to `resend`, and the newer backups that were `stepped_over`. If there's no set, it's 409 `no_recovery_set`, with the `system` that ran out of backups |
| `POST /prune` `{"keep_older"}` | Removes the damaged and older backups that `keep_older` doesn't keep (see Pruning). It lists up to 1,000 as `removed`, so repeat it while `more` is true. If a member's file is bad, it's 409 `member_unreadable`, with that `system` and `number` |

## Recovering
1. Stop the systems, their uploads and any scheduled pruning, and get `/recovery-set`.
2. Fetch each member's `download`, and compare its `sha256`. If one won't restore, or the server's log
   says that its file is damaged or missing, mark it damaged and get the set again. A mark is for
   good, so don't go by a 503 or a broken download alone. A busy server can cause those too.
3. Restore every member, and resend each range. Messages from one system to another are numbered from
   1, and a range includes both ends.
4. **Mark each `stepped_over` backup damaged before the systems start again.** It belongs to a history
   that the restore undid, and could otherwise get into a later set. The next pruning deletes
   these, so first download any that you want to keep.

## Pruning
**Set `keep_older` to the number of damaged backups that you want to be ready for.** After pruning
with K, marking any K backups or fewer gives the same set as if you hadn't pruned. With 0, one damaged
backup can leave no set at all. There's no need to allow for systems that back up more often.

Pruning takes K steps back from the current set. In a step, each system takes an older backup if any
consistent set has one for it, and the rest stay. The step ends at the newest consistent set that does
so. Pruning keeps each system's backup at the end of the last step, and all its undamaged ones after
that. It also keeps the last K undamaged ones before each member, even if they fit no set.

Damaged backups go. But with K of 1 or more, a system that has no undamaged backup keeps its newest
damaged one, which may be worth salvaging. That one doesn't make `more` true.

**That can take much more disk than K + 1 backups each.** If the stockroom backs up hourly and hears
from purchasing, which backs up daily, each step takes it back about 24. So `keep_older` 3 keeps 4 of
purchasing's backups and about 73 of the stockroom's, and up to 24 more that are newer than the set.
If systems send both ways and their backups seldom agree, one step can go back to their first backups,
and then none of those is freed. Watch the counts in `GET /systems`, and allow for them in
`SYSTEM_QUOTA`, since a system's uploads are refused at its quota or at 2,000 backups.

**Pruning removes nothing while a member's file is missing, can't be opened or has the wrong length.**
It answers 409 `member_unreadable`, names the first such member by system name, and marks nothing.
Put the file back in `DATA/blobs`, or mark the backup damaged, and prune again. It has to be the vault's
own file, which has checksums that a download doesn't. Pruning doesn't look at other backups' files,
and reads only the first 64 KiB of a member's, so **bytes that were changed in place can go unnoticed
by it.** A download checks them all.

## What's proved, and what isn't
The proofs take the store's tables and the server library on trust, and cover the calls that return.

**The set**
- A set has one stored, undamaged backup for every system, and none has received more from another
  than that other has sent.
- If any such set exists, one is found, and no other has a newer backup for any system. That rests on
  counts never shrinking among a system's undamaged backups, which is proved of every route.
- The JSON from `/recovery-set` has just that set's members, each with its stored counts, size, hash
  and download path. Its ranges cover just the messages that were sent and not received, each once.
  `stepped_over` has every undamaged backup that's newer than its system's member, and no other.
- If there's no set, the reply is 409. The `system` that it names has no undamaged backup, or else
  each one has received more than the `sender` had sent, once that had stepped back only where a
  message forced it to. The wording of `message` isn't checked.

**Uploads, downloads and marks**
- The vault's own checks accept a system's upload just when both lists are well formed and name only
  other registered systems, the body isn't empty, no count is lower than in one of its undamaged
  backups, and it has under 2,000. The library may still refuse it, as for its quota or a full disk.
- It's stored under that system's name and next number, with the counts in the request's two lists
  and the file that the library received. The reply shows what was stored.
- A download hands the library the file of the backup that was asked for. Marking a backup marks that
  one and no other.
- No route changes a stored backup's file or counts, takes off a mark, or uses a number again.
- Registering a system, replacing its key or removing it leaves every backup as it was.

**Pruning**
- Whichever `keep_older` backups or fewer are marked afterwards, any set that they would have left
  without the pruning is still there, or a newer one is. So the newest set is the same.
- The steps back are the ones described under Pruning, and stop early only if no system can go back.
- It removes each undamaged backup that's older than its system's backup at the end of the last step,
  and has at least `keep_older` undamaged ones between it and the member. It removes the damaged ones
  too, except, with `keep_older` 1 or more, the newest of a system that has no undamaged one. It removes
  all of those, or else 1,000, and nothing else. `removed` lists just what went, and `more` is true
  just when some are left.
- With `keep_older` 1 or more, a system that had a backup still has one.
- It goes ahead just when every current member's file was found readable. Otherwise nothing changes,
  and a 409 `member_unreadable` names the set's first member that wasn't. Finding out whether a file is
  readable is only tested.
- No route removes a member of the current set.

**Who may read**
- Every route requires staff, apart from the upload and `/healthz`.
- The vault's answer to an upload, whether it accepts or refuses, depends on the stored backups in
  two ways only: whether one of that system's own has a higher count, and whether it has 2,000. That
  covers the two functions that judge and store an upload. It leaves out timing, and the library's
  refusals.

Checked on every change, which is refused otherwise: only a system adds its own backups; only staff
mark or remove them, or manage keys; and a system that's in use isn't removed.

Only tested:
- That a token or a key signs in the right caller, and that a path or a query reaches its handler.
- That each handler runs its proved code on the latest saved data, and sends its answer.
- That an accepted backup comes back byte for byte after crashes and disk faults, and that a download
  fails if its file has changed or gone (src/disk_damage.tests).
- That pruning notices a member's file that's missing, can't be opened or has the wrong length, even if
  the set moves meanwhile, and names the first by system name (src/disk_damage.tests,
  test/large_backup.py). That steady uploads don't keep it waiting (test/busy_pruning.py).
- That no reply of the running server tells an outsider about a system's backups (src/privacy.tests,
  which finds the routes by itself).
- That one system can't crowd out the others or staff (src/crowding.tests, test/crowding.py).
- Which error a refusal gives, the lists of systems and backups, the order of `stepped_over` and
  `removed`, quotas, the size limit and idempotency keys.

src/model.tests compares the running server with a model that tries every combination. The vault
takes each system's word for its counts, and never looks inside a backup.

## Limits
50 systems, 2,000 backups each, and 1 TiB for one backup. On four cores, the fullest vault
(slow/full_vault.py) took 1.5 GB of memory, and stepping all 100,000 backups back takes about a second.
A pruning request there took up to 2.5 s, whatever `keep_older` was, and uploads wait for most of that.
The largest backup tried was 16 GB, which streamed through in under 30 MB of memory.

Let it open at least 8,192 files (`ulimit -Hn`), since 50 busy systems can hold 1,000 for uploads
alone. Past that limit, uploads and downloads get 503.

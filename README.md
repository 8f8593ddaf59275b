# Consistent Recovery Set Vault

An HTTP backup vault. Each system uploads opaque backups, with counts of the messages that it has
sent to and received from the others. The vault finds the newest backups in which no system has
received more than another has sent, and gives recovery staff the downloads and the message ranges
to resend. NOTES.md has the rules and the open questions.

## Running it

    stet build
    export STAFF=$(head -c 24 /dev/urandom | base64)
    STAFF_TOKENS="rosa:$STAFF" tmp/main &

| Setting | Default | |
|-|-|-|
| `STAFF_TOKENS` | required | Recovery staff, as `name:token,name:token` |
| `HOST`, `PORT` | 127.0.0.1, 8080 | It speaks plain HTTP, so put a TLS proxy in front |
| `DATA` | `data` | The folder for its records and the backups, which it doesn't encrypt |
| `SYSTEM_QUOTA` | `1TiB` | How much each system may store |

Register two systems, and back them up. The stockroom's second backup has 12 orders from purchasing,
whose only backup has sent 10:

    call() { key=$1 path=$2; shift 2; curl -s -H "Authorization: Bearer $key" "127.0.0.1:8080$path" "$@"; }
    register() { call "$STAFF" /systems --json "{\"name\":\"$1\"}" | sed 's/.*"key":"\([^"]*\)".*/\1/'; }
    PURCHASING=$(register purchasing) STOCKROOM=$(register stockroom)

    call "$STOCKROOM" '/systems/stockroom/backups?sent=&received=purchasing:4' --data-binary Monday
    call "$PURCHASING" '/systems/purchasing/backups?sent=stockroom:10&received=' --data-binary Tuesday
    call "$STOCKROOM" '/systems/stockroom/backups?sent=&received=purchasing:12' --data-binary Wednesday

    call "$STAFF" /recovery-set
    call "$STAFF" /systems/stockroom/backups/1
    call "$STAFF" /systems/stockroom/backups/2/damaged -X POST
    call "$STAFF" /prune --json '{"keep_older": 3}'

The set has backup 1 of each, and says to resend
`{"from":"purchasing","to":"stockroom","first":5,"last":10}`. To upload a file, use `-X POST -T FILE`.

## Routes
Send a key or a token as `Authorization: Bearer …`. An upload takes that system's key, `GET /healthz`
is open, and the rest are for staff. A write that's repeated under an `Idempotency-Key` is done once.

| Route | What it does |
|-|-|
| `POST /systems` `{"name"}` | Registers a system, and shows its `key` once |
| `GET /systems` | Lists the systems, and how many backups each has |
| `POST /systems/NAME/key` | Replaces its key |
| `DELETE /systems/NAME` | Removes one that has never uploaded, and that no backup names |
| `POST /systems/NAME/backups?sent=…&received=…` | Stores the body as its next backup. Each list is like `stockroom:12,payroll:3`, or empty. Counts are running totals, and one that's left out is 0 |
| `GET /systems/NAME/backups?limit=…&from=…` | Lists its backups, newest first. Pass a page's `next` as `from` |
| `GET /systems/NAME/backups/NUMBER` | Downloads one |
| `POST /systems/NAME/backups/NUMBER/damaged` | Marks it damaged, for good |
| `GET /recovery-set` | Gives the `members`, the ranges to `resend`, and the newer backups that were `stepped_over`. If there's no set, it's 409 `no_recovery_set`, with the `system` that ran out of backups |
| `POST /prune` `{"keep_older"}` | Removes damaged backups, and all but the last `keep_older` of those older than each member. It lists up to 1,000 as `removed`, so repeat it while `more` is true |

## Recovering
1. Stop the systems, and get `/recovery-set`.
2. Fetch each member's `download`, and compare its `sha256`. If one won't restore, mark it damaged
   and get the set again.
3. Restore every member, and resend each range. Messages from one system to another are numbered from
   1, and a range includes both ends.
4. **Mark each `stepped_over` backup damaged before the systems start again.** It belongs to a history
   that the restore undid, and could otherwise get into a later set.

## What's proved, and what isn't
Proved, taking the store's tables on trust:
- A set has one stored, undamaged backup for every system, and none has received more from another
  than that other has sent.
- If any such set exists, one is found, and no other has a newer backup for any system. That rests on
  sent counts never shrinking among a system's undamaged backups, which is proved of every route.
- The ranges for a set cover just the messages that were sent and not received, each once.
- Pruning leaves every member of the current set as it was. It removes an undamaged backup only if
  that system's member is newer.

Checked on every change, which is refused otherwise: only a system adds its own backups; only staff
mark or remove them, or manage keys; a backup's only change is being marked damaged; and no member of
the current set is removed.

Only tested: reading the counts from a request, turning a set into its reply, how many older backups
pruning keeps, who may read, and that an accepted backup comes back byte for byte after crashes and
disk faults. src/model.tests compares the running server with a model that tries every combination.
The vault takes each system's word for its counts, and never looks inside a backup.

## Limits
50 systems, 2,000 backups each, and 1 TiB for one backup. On four cores, the fullest vault
(slow/full_vault.py) took 1.5 GB of memory, and under a second to step all 100,000 backups back. The
largest backup tried was 16 GB, which streamed through in under 30 MB of memory.

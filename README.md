# Preservation Copy Audit

An HTTP service that schedules integrity checks across a library's storage sites, weighs their
disagreements, and directs repairs without overwriting the last good copy. It never touches the
files. An agent at each site asks it for orders and reports back, and curators keep the records and
decide the hard cases. NOTES.md has the rules, and the choices made where SPEC.md is silent.

## Running it

    stet build
    export CURATOR=$(head -c 24 /dev/urandom | base64)
    CURATOR_TOKENS="marit:$CURATOR" tmp/main &

`CURATOR_TOKENS` is a comma-separated list of `name:token`. It listens on `HOST` and `PORT`
(127.0.0.1:8080), and keeps its data in the folder `DATA` (data/).

This adds a site, a file and a copy, and has the site's agent verify the copy:

    call() { curl -s -H "Authorization: Bearer $1" "127.0.0.1:8080$2" ${3:+--json "$3"}; }
    SUM=$(printf hello | sha256sum | cut -c 1-64)

    AGENT=$(call $CURATOR /sites '{"name":"delft","daily_bytes":1000000,"daily_files":100}' | jq -r .key)
    call $CURATOR /files '{"name":"wp51","title":"WordPerfect 5.1","size":5,"checksum":"'$SUM'"}'
    call $CURATOR /files/wp51/copies '{"site":"delft","location":"vault/wp51.img","source":null}'

    ORDER=$(call $AGENT /orders '{}' | jq -r '.items[0].id')
    call $AGENT /orders/$ORDER/report '{"result":"read","checksum":"'$SUM'"}'
    call $CURATOR /files/wp51 | jq .status    # "sound"

## How damage is mended

1. A reading that disagrees with the record makes a copy `suspect`, and a second reading is ordered.
   If that disagrees too, the copy is `damaged`, and the other sites' readings are brought up to date.
2. The witnesses for each checksum are counted. The deposit record is one, and so is each copy,
   except that copies descended from the same doubtful source are one between them.
3. If a good copy exists, and no other checksum has more than one witness, the site is ordered to
   write a replacement beside the damaged copy, and then to read it. Otherwise a case opens.
4. Once the replacement has passed and every other copy has been heard, the damaged copy is
   `released`: its site is ordered to discard it.

A file's `status` is `no_copies`, `checking`, `sound`, `repairing` or `case`. A case is one of these:

| `case` | Meaning | What a curator can do |
|-|-|-|
| `tied` | Another checksum has as many witnesses as the accepted one | Decide, add a copy, or ask for a recheck |
| `conflict` | Independent witnesses agree on another checksum | Decide, or ask for a recheck |
| `no_good_copy` | No copy has the accepted checksum | Add a copy, decide, or ask for a recheck |
| `repairs_failing` | A site holds three damaged copies and nothing else | Add a copy there, or write off the failed ones |

## Restoring a file in place

A location at a site is taken while a copy of any file is there that's neither discarded nor written
off, and while an open repair order writes to it, even one that's no longer listed. Registering a
copy there gets 409 `location_taken`.

So to record a file that was restored in place, write off the old copy, and then register the new
one with its source. Here copy 0 was restored from copy 1. For the deposited medium, send null.

    call $CURATOR /files/wp51/copies/0/write-off '{"reason":"Restored in place."}'
    call $CURATOR /files/wp51/copies '{"site":"delft","location":"vault/wp51.img","source":1}'

It's safest to write it off before you touch the file. If that gets 409 `discard_pending`, the site
holds an order to delete that location, so wait until the order is reported or has expired.

Older saved data may already have two copies of a file at one location. That location isn't
discarded while another stored copy has it, so a file with a damaged copy there stays `repairing`.
End the clash by writing one of them off, normally the older. If an agent may already have deleted
or written over a copy, ask for a recheck of its file.

## The API

Bodies are JSON, and a checksum is a SHA-256 in hex. A list comes as `items` and `next`. Pass `next`
as `?from=` for the following page, and `?limit=` for up to 200 items. To retry a write safely, send
it with an `Idempotency-Key` header.

| For curators | Body | |
|-|-|-|
| `POST /sites` | `name`, `daily_bytes`, `daily_files` | Returns the agent's `key`, once |
| `GET /sites` | | With each site's usage today |
| `PUT /sites/:site/limits` | `daily_bytes`, `daily_files` | 0 files pauses readings and repairs |
| `POST /sites/:site/key` | | Replaces the agent's key |
| `POST /files` | `name`, `title`, `size`, `checksum` | The deposit record |
| `POST /files/:name/copies` | `site`, `location`, `source` | `source` is the `number` of the copy that it was made from, or null for the deposited medium |
| `GET /files` | | `?status=case` lists the open cases |
| `GET /files/:name` | | Its copies, lineage, evidence and `revision` |
| `GET /files/:name/history` | | Every order, report and decision, newest first |
| `POST /files/:name/decision` | `checksum`, `revision`, `reason` | Accepts a checksum that a stored copy has. It's refused if the file has changed since `revision` |
| `POST /files/:name/recheck` | | Has every copy read again |
| `POST /files/:name/copies/:number/write-off` | `reason` | Stops auditing a copy, and deletes nothing |

| For a site's agent | |
|-|-|
| `GET /site` | Its limits, and its usage today |
| `POST /orders` | Takes new orders, up to `?limit=` (50) and what's left of the day's limits |
| `GET /orders` | Its open orders that still stand |
| `POST /orders/:id/report` | Closes an order. It gets 404 if the order has been reported or has expired |

| An order's `action` | What the agent does | Its report |
|-|-|-|
| `read` | Reads `location` from storage | `{"result":"read","checksum":…}`, `{"result":"missing"}` or `{"result":"unreadable"}` |
| `repair` | Copies `source.location` at `source.site` to `location`, which is new | `{"result":"done"}` |
| `discard` | Deletes `location`, if it's there | `{"result":"done"}` |

An agent must not act on an order after its `expires`, or delete anything without an order. If it
can't carry one out, it lets it expire, and the work is ordered again. An agent that has held an
order for a while should check that `GET /orders` still lists it.

## What's proved, and what isn't

These are proved, of the functions that issue, list and close orders, and that count witnesses:

- A repair is ordered only from a stored copy whose latest reading matched the accepted checksum,
  and was ordered in the last seven days.
- A discard is ordered only while the same site stores another copy that has passed in that way.
- A discard is neither ordered nor listed while another stored copy of that file has its location.
- A report never adds a copy where the file has one that's neither discarded nor written off.
- A stored copy is ordered to be replaced or discarded only after two bad readings in a row.
- Neither is ordered unless the accepted checksum has more witnesses than each other copy's, and
  none of those has more than one. Which readings count, as after a decision, and that the record
  adds one, are only tested.
- Copies descended from the same doubtful source have the same witness. A copy's witness is itself
  or a doubtful ancestor, and two different witnesses are never counted as one.

It's also proved that no route records usage above a site's daily limits. That each reading and
repair is counted in that usage is only tested.

The store checks these on every change, and saves nothing if one is broken: the conditions above on
sources, discards and disputes; that a new copy's location isn't taken, by any file; that no new
order deletes or writes over another stored copy; that a reading answers an order to that copy's own
site; that only a curator makes a deposit, a decision or a write-off, or changes a site; and that
deposited checksums, lineage and history are never rewritten.

The rest is only tested: the schedule and its priorities, that repairs do finish, the wait for other
sites, that a free location can be registered, which repairs are listed, starting on older data with
a clash, what an order's JSON says, who may read what, races, and recovery from crashes. One test
runs the audit against a model of disks that decay, with slow agents and curators who change their
minds. Another has curators register and write off copies at random while agents hold orders.
Nothing can check that an agent tells the truth, or does just what it was ordered to.

Files are kept in memory, and their history on disk. 30,000 files with three copies each took 90 MB.

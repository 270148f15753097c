# Preservation Copy Audit

A library keeps copies of its files at several storage sites, where they can decay unnoticed. This
HTTP service has every copy reread on a schedule, weighs the readings that disagree, and has a
damaged copy replaced before it's deleted.

The service never touches the files. At each site, a program called an *agent* asks it for *orders*,
carries them out and reports back. People called *curators* keep the records, and decide the cases
where the evidence conflicts.

Start with [a first repair](#a-first-repair). Before you rely on the service, read its
[limits](#limits) and [what's proved](#whats-proved-and-what-isnt). NOTES.md lists the numbered
rules that must always hold, and the finer points that this page leaves out.

## The words used here

A *checksum* is a short fingerprint of a file's contents. When a curator *deposits* a file, its
checksum goes in the *deposit record*. That is the *accepted* checksum, unless a curator later
decides on another.

A file's copies are numbered from 0. Each has a *location*, which is its path at its site, and a
*source*, which is the copy that it was made from. The source is null for a copy that was made from
the deposited medium itself. A *move* is a change of location within a site.

A *reading* is an agent's report on one copy. It's *right* if it gives the accepted checksum. It's
*bad* if it gives another, or if the copy is missing or unreadable, which gives no checksum. A
reading's age counts from when it was ordered. A *recheck* is a call for a new reading, which only
one that's ordered afterward can meet.

Each copy has a `condition`. In any of the first four, it's said to be *stored*.

| `condition` | Meaning |
|-|-|
| `unread` | It has never been read |
| `good` | Its latest reading was right |
| `suspect` | Its latest reading was bad, but it hasn't failed twice in a row |
| `damaged` | Its last two readings were both bad |
| `released` | Its site has been ordered to delete it. It may be gone at any time, so it's never reread, copied from or counted as good again |
| `discarded` | Its site has reported deleting it |
| `written_off` | A curator has taken it out of the audit, which deletes nothing |

A copy has *passed* if it's good, its latest reading is less than seven days old, and it isn't
waiting for a recheck. The service only orders a copy to be made from one that has passed.

A *witness* is one independent piece of evidence for a checksum. The deposit record is a witness,
and so is each stored or released copy that gives that checksum. But a source that isn't good is
*doubtful*, and may have handed on its damage, so it and all its descendants are one witness between
them. A copy stays a witness for each wrong checksum that it has given until it reads right or a
curator decides against that, however it decays meanwhile.

A file is in *dispute* if it has no good copy, if another checksum has as many witnesses as the
accepted one (a *tie*), or if two witnesses agree on another checksum (a *conflict*). Decay doesn't
give the same wrong checksum twice, so that's a conflict even if they're outnumbered.

## A first repair

You need `stet`, `curl`, `jq` and `sha256sum`. Run this page's examples in order, in one Bash shell
at the top of the project, starting with no data/ folder. This builds the server, starts it and
waits until it answers:

    stet build
    CURATOR=$(head -c 24 /dev/urandom | base64)
    CURATOR_TOKENS="marit:$CURATOR" tmp/main &
    SERVER=$!
    curl -sf -o /dev/null --retry 30 --retry-delay 1 --retry-connrefused 127.0.0.1:8080/healthz

`CURATOR_TOKENS` is a comma-separated list of `name:token`. The server listens on `HOST` and `PORT`
(127.0.0.1:8080), and keeps its data in the folder `DATA` (data/). When you've finished with the
examples, stop it with `kill $SERVER`.

You'll play the curator and both agents, so no real files are needed. `call` sends a request with a
token. `work` takes an agent's next order, prints it and sends a report.

    call() { curl -s -H "Authorization: Bearer $1" "127.0.0.1:8080$2" "${@:3}"; }
    add_site() {
      call $CURATOR /sites \
        --json '{"name":"'$1'","daily_bytes":1000,"daily_files":100}' | jq -r .key
    }
    work() {
      ORDER=$(call $1 '/orders?limit=1' -X POST | jq '.items[0]')
      jq -r '.action + " " + .location' <<< "$ORDER"
      call $1 /orders/$(jq -r .id <<< "$ORDER")/report --json "$2"
    }
    summary() { jq -c '[.status, .copies[].condition]'; }

    SUM=$(printf hello | sha256sum | cut -c 1-64)
    RIGHT='{"result":"read","checksum":"'$SUM'"}'
    WRONG='{"result":"read","checksum":"'$(printf jello | sha256sum | cut -c 1-64)'"}'
    DONE='{"result":"done"}'

Add two sites, which gives you their agents' keys. Then deposit a file, and register a copy at each.
The comments show what's printed.

    DELFT=$(add_site delft)
    LEIDEN=$(add_site leiden)
    call $CURATOR /files \
      --json '{"name":"wp51","title":"WordPerfect 5.1","size":5,"checksum":"'$SUM'"}' | summary
    # ["no_copies"]
    for SITE in delft leiden; do
      call $CURATOR /files/wp51/copies \
        --json '{"site":"'$SITE'","location":"vault/wp51.img","source":null}' | summary
    done
    # ["checking","unread"]
    # ["checking","unread","unread"]

Leiden's copy reads right. Delft's doesn't, so it's read a second time, which confirms the damage.

    work $LEIDEN "$RIGHT"                  # read vault/wp51.img
    work $DELFT "$WRONG"                   # read vault/wp51.img
    work $DELFT "$WRONG"                   # read vault/wp51.img
    call $CURATOR /files/wp51 | summary    # ["repairing","damaged","good"]

Delft is ordered to write a replacement from Leiden's copy, and to read it. Only then is it told to
delete the damaged copy. ORDER_ID stands for the repair's id.

    work $DELFT "$DONE"                    # repair replacements/ORDER_ID
    work $DELFT "$RIGHT"                   # read replacements/ORDER_ID
    work $DELFT "$DONE"                    # discard vault/wp51.img
    call $CURATOR /files/wp51 | summary    # ["sound","discarded","good","good"]

## How damage is mended

A new copy is read at once, and a healthy one every 90 days. Each site may be given `daily_bytes`
and `daily_files` of work in a UTC day, which are counted when the work is handed out.

1. A bad reading makes a copy `suspect`, and a second reading is ordered. If that's bad too, the
   copy is `damaged`, and the other sites' readings are brought up to date.
2. The witnesses for each checksum are counted. If the file is in dispute, a *case* opens for a
   curator, and nothing is repaired, copied or discarded.
3. Otherwise the site is ordered to write a replacement beside the damaged copy, from one that has
   passed, and then to read it.
4. Once the replacement has passed and every stored copy has been heard, the damaged copy is
   `released`, and its site is ordered to discard it.

A copy has been *heard* if it isn't waiting for a recheck, and is either damaged or has a right
latest reading from the week before the damaged copy's last one or later. A right reading that's
dated more than a day ahead doesn't count. So a silent site, which could still make a tie, holds up
a discard until it reports or you write off its copy.

A file's `status` is `sound` when all its remaining copies are good, and `no_copies` when none
remains. It's `checking` while a copy is unread or suspect. Once one is damaged or released, it's
`repairing`, or `case` if it needs a curator. Its `revision` is a number that goes up whenever its
evidence changes.

A file that would be `sound` is `overdue` while the latest reading of a stored copy was ordered 97
days ago or more, which is a week past its routine reading. The same goes for a reading that's dated
more than a day ahead, and that copy is due to be read at once. Time alone brings this about, and
doesn't change the file's `revision` or the priority of its work.

A file's `good_sites` is the number of sites that have a good copy and aren't retiring. While that's
below `min_sites`, which [you set](#keeping-every-file-at-enough-sites), a file that would be
`sound` is `short`.

A case is one of these:

| `case` | Meaning | What a curator can do |
|-|-|-|
| `tied` | Another checksum has as many witnesses as the accepted one | Decide, add a copy, or ask for a recheck |
| `conflict` | Independent witnesses agree on another checksum, or did in a conflict that has been kept | Decide, or ask for a recheck |
| `no_good_copy` | No copy has the accepted checksum | Add a copy, decide, or ask for a recheck |
| `repairs_failing` | A site holds three damaged copies and nothing else | Add a copy there, or write off the failed ones |
| `repairs_failing` | A repair is still needed, and three orders for it have expired in a row | The same, or ask for a recheck to try again |
| `move_unconfirmed` | A damaged copy hasn't read right since its latest move, and no other case applies. It holds up no other work | Move it to its true location, or write it off |

A wrong checksum can fall from two or more witnesses to one with nothing explained, when a discard
is reported or a bad reading makes their source doubtful. Its conflict is then *kept*. The file
stays in dispute until you decide, or no stored or released copy is a witness for that checksum.
It's also settled if the source that those copies all came from reads as that very checksum.

Decide a `tied` or `conflict` case before you write off any of its copies. A copy that's written off
is no witness. So a write-off gets 409 `decision_needed` if it would end such a case, and leave both
a good copy and a damaged or released one.

## Putting a repaired file back at its old path

A repair leaves its file at `replacements/` and the order's id. Wait until the damaged copy is
`discarded`, which frees its location. Then record the move, and as soon as that gets 200, have the
site move the file, which it does with no order. This goes on from the first repair, where the
replacement is copy 2.

    call $CURATOR /files/wp51/copies/2/move --json '{"location":"vault/wp51.img"}' | summary
    # ["sound","discarded","good","good"]

Delft now moves the file, and its agent is ordered to read it there.

    work $DELFT "$RIGHT"                   # read vault/wp51.img

Any other move within a site is recorded the same way. The copy keeps its number, source, readings
and condition, and its old location is free again. The file's `revision` goes up by one, and its
history gains a `moved` event with `copy`, `from` and `to`. Sending the location that the copy
already has changes nothing.

The copy is then read at its new location, and is neither relied on nor released until it has read
right there, which *confirms* the move. An open order to read the old one is closed, and still
counts against its day. No count of expired orders starts again.

A refused move changes nothing:

| Refusal | When |
|-|-|
| 400 | `location` is missing, empty or over 1,000 bytes |
| 401, 403 | The caller isn't signed in, or isn't a curator |
| 404 | There's no such file |
| 409 `no_such_copy` | The copy is discarded, written off or unknown |
| 409 `discard_pending` | Its site has a released copy of the file, with or without an open order. Wait until that's discarded or written off |
| 409 `location_taken` | A stored or released copy of any file is there, or an open `repair` or `copy` order writes there |

If the site has already moved the file when its move is refused, a discard may delete it. Follow the
steps under [Limits](#limits) at once.

## Restoring a file in place

A location at a site is taken while a copy of any file is there that's neither discarded nor written
off, and while an open `repair` or `copy` order writes to it, even one that's no longer listed.
Registering or moving a copy there gets 409 `location_taken`. Registering a file at a site that has
an open order to copy it gets 409 `site_has_copy`.

So to record a file that was restored in place, write off the old copy, and then register the new
one with its source. Going on from the last example, Leiden's copy 1 is restored from copy 2 at
Delft.

    call $CURATOR /files/wp51/copies/1/write-off --json '{"reason":"Restored in place."}' | summary
    # ["sound","discarded","written_off","good"]
    call $CURATOR /files/wp51/copies \
      --json '{"site":"leiden","location":"vault/wp51.img","source":2}' | summary
    # ["checking","discarded","written_off","good","unread"]
    work $LEIDEN "$RIGHT"                  # read vault/wp51.img

It's safest to write it off before you touch the file. If that gets 409 `discard_pending`, the site
holds an order to delete that location, so wait until the order is reported or has expired. If it
gets `decision_needed`, decide the file's case first.

## Rereading a damaged copy

**Spell each location in just one way.** The service takes `vault/f` and `./vault/f` for two places,
so discarding one deletes the other. A link can give a place a second name too.

There is a safeguard for a copy whose location you gave, by registering or moving it. Whenever that
copy turns `good`, by a reading or a decision, and when its move is confirmed, the file's suspect
and damaged copies at the site's other locations are read again before any is released. A move also
has the file's other stored copies at the site read at once, if their location differs from the old
or the new one only by `.`, `..`, extra slashes or ASCII case.

If two records are one place, both then read right, and both stay. **Write off one of them then,**
or they count as two witnesses. [Limits](#limits) says what this safeguard misses.

## Keeping every file at enough sites

`PUT /policy` sets `min_sites`, from 1 to 10, which starts at 1. Each site has a `mode`. Neither
setting changes a file's `revision`, or cancels an order.

| `mode` | |
|-|-|
| `holding` | It keeps the copies that it has. Every site starts this way |
| `receiving` | It also makes new copies of the files that lack a site |
| `retiring` | It works as before and can be a source, but never counts toward `min_sites` |

A site that isn't retiring is *staying*.

A site *covers* a file if it has an open `copy` order for it, or has a stored copy and isn't a site
whose repairs are failing, as `repairs_failing` describes. While fewer than `min_sites` cover a
file, the first receiving site to ask that has no stored or released copy is given a `copy` order.
Like a repair, that needs a source that has passed, and no dispute. If only the reading is lacking,
the good copies are read again at once.

After three of a site's orders to copy a file have expired in a row, it isn't given that file until
you ask for a recheck. A site is never given a file that's larger than its `daily_bytes`. Neither
opens a case, so watch `?status=short`.

## Retiring a site

Going on from the last example, Delft closes and Utrecht takes over, with every file kept at two
sites.

    UTRECHT=$(add_site utrecht)
    put() { call $CURATOR $1 -X PUT --json "$2"; }
    put /policy '{"min_sites":2}' | jq .min_sites                   # 2
    put /sites/utrecht/mode '{"mode":"receiving"}' | jq -r .mode    # receiving
    put /sites/delft/mode '{"mode":"retiring"}' | jq -r .mode       # retiring

Keep every agent running, Delft's too. Utrecht copies each file that's now short, and reads it.

    work $UTRECHT "$DONE"                  # copy copies/ORDER_ID/wp51
    work $UTRECHT "$RIGHT"                 # read copies/ORDER_ID/wp51

As that goes on, repeat this *withdrawal* until `remaining` is 0:

    call $CURATOR /sites/delft/withdraw --json '{"reason":"Delft is closing."}' | jq -c .
    # {"written_off":1,"remaining":0}

Each call writes off Delft's copies of the first 1,000 files, by name, that can spare them, and
deletes nothing. Both numbers count copies. A file can spare them when:

- it has no dispute, no suspect copy, and no open discard at that site;
- `min_sites` staying sites have a good copy that's neither overdue nor waiting for a recheck; and
- one of those copies has passed in the last seven days. If only that is lacking, they're read again
  at once.

If `remaining` stops falling, `GET /files?site=delft` lists what's left. Add `&status=case` for the
files that may need a decision, or `&status=short` for those that need another receiving site. If
Delft was receiving, let its open `copy` orders end before the last call, since each can add a copy.

A copy that's written off is a doubtful source, so those made from it then count as one witness.

## The API

Bodies are JSON, and a checksum is a SHA-256 in hex. A caller sends its token or key as
`Authorization: Bearer …`. A list comes as `items` and `next`. Pass `next` as `?from=` for the
following page, and `?limit=` for 1 to 200 items. The `limit` of `GET /orders` counts files instead,
so a page can have more orders than that. To retry a write safely, send it with an `Idempotency-Key`
header.

| For curators | Body | |
|-|-|-|
| `POST /sites` | `name`, `daily_bytes`, `daily_files` | Returns the agent's `key`, once |
| `GET /sites` | | With each site's `mode`, and its usage today |
| `PUT /sites/:site/limits` | `daily_bytes`, `daily_files` | 0 files pauses all work but discards |
| `PUT /sites/:site/mode` | `mode` | Returns the site |
| `POST /sites/:site/withdraw` | `reason` | Returns `written_off` and `remaining`. It gets 409 `not_retiring` unless the site is retiring |
| `POST /sites/:site/key` | | Replaces the agent's key |
| `GET /policy`, `PUT /policy` | `min_sites` | Returns the policy |
| `POST /files` | `name`, `title`, `size`, `checksum` | The deposit record |
| `POST /files/:name/copies` | `site`, `location`, `source` | `source` is the `number` of the copy that it was made from, or null for the deposited medium |
| `GET /files` | | `?status=case` lists the open cases, and any other status works too. `?site=delft` lists the files with a stored or released copy there, and combines with `status` |
| `GET /files/:name` | | Its copies, lineage, evidence and `revision` |
| `GET /files/:name/history` | | Every order, report and decision, newest first |
| `POST /files/:name/decision` | `checksum`, `revision`, `reason` | Accepts a checksum that a stored copy has. It's refused if the file has changed since `revision` |
| `POST /files/:name/recheck` | | Has every copy read again |
| `POST /files/:name/copies/:number/write-off` | `reason` | Stops auditing a copy, and deletes nothing |
| `POST /files/:name/copies/:number/move` | `location` | Records that a copy has moved within its site, and returns the file |

| For a site's agent | |
|-|-|
| `GET /site` | Its limits, its `mode` and its usage today |
| `POST /orders` | Takes new orders, up to `?limit=` (50) and what's left of the day's limits |
| `GET /orders` | Its open orders that still stand |
| `POST /orders/:id/report` | Closes an order. It gets 404 if the order has been reported or has expired, or a move or a write-off has closed it |

| An order's `action` | What the agent does | Its report |
|-|-|-|
| `read` | Reads `location` from storage | `{"result":"read","checksum":…}`, `{"result":"missing"}` or `{"result":"unreadable"}` |
| `repair` | Copies `source.location` at `source.site` to `location`, which is new | `{"result":"done"}` |
| `copy` | The same. Its `location` is `copies/`, the order's id, `/` and the file's name | `{"result":"done"}` |
| `discard` | Deletes `location`, if it's there | `{"result":"done"}` |

An agent must not act on an order after its `expires`, or delete anything without an order. If it
can't read a copy, it should report `unreadable`. If it can't carry out another order, it lets it
expire, and the work is ordered again. But after three repairs of one copy have expired in a row, no
more are ordered. That count starts again when a repair of the copy is done, when it reads right, or
when a curator asks for a recheck.

An agent that has held an order for a while should check that `GET /orders` still lists it. So
should one that has retried `POST /orders` under an `Idempotency-Key`, since it gets the first reply
again, however old that is.

## Limits

### Limits that can cost a copy

**The service can't see a move that it hasn't accepted,** so a discard can delete a file that was
moved without one. If the site has already moved a file when its move is refused:

1. Stop the site's agent at once. Setting `daily_files` to 0 doesn't stop a discard.
2. Have the site move the file back to the location that's on record.
3. Ask for a recheck of the file, and of any other that it was moved over. That finds a copy that
   has been lost already, so it can be repaired.
4. Start the agent again, and make the move only once it's accepted.

**A place can be deleted under another spelling.** [Rereading](#rereading-a-damaged-copy) doesn't
save it if the two spellings belong to different files, if that one reading is bad, or if the old
copy was already `released`. Spell each location in one way, and write off a copy before you restore
it.

**A mistyped registration gets that location discarded.** The copy fails twice and is repaired, and
no case opens as it would for a move. The discard may name an unregistered file, or a whole folder.
If a copy is bad from its first reading, check its location, and write it off if that's wrong.

**A write-off can let a tie end with no decision.** It isn't refused if the copy that agrees with it
is only suspect, or if a tie remains only because another copy is unread. The remaining copy can
then be repaired and discarded. Wait until no copy is unread or suspect, and decide the case, before
you write off one that disagrees.

**A decision goes on hiding the checksums that it set aside,** even after their copies have read
right. If they agree on that checksum again, no case opens, and they're repaired and discarded. Look
for `"overruled":true` on a decided file that returns to `repairing`, and decide again if you've
changed your mind.

**A clock that jumps ahead expires a discard that an agent still holds.** Once the clock is put
right, the copy can be written off and another moved to its location, which the agent then deletes
while the file stays `sound`. Reuse no such location for 24 hours after a jump, and ask for a
recheck if you already have.

**A wrong clock can make an old reading look recent.** Damage that's confirmed while the clock is
behind can be discarded without hearing a silent site. A reading that's dated ahead counts as heard
from a day before its false date, and as recent when that comes, unless the copy is read again.
After you correct the clock, ask for a recheck of each file that has a damaged copy, before you let
the agents go on.

### Data from an earlier version

These apply only to data that an earlier version of the service saved, and can cost a copy too. Go
through them after an upgrade, before you start the agents.

- **A witness may be missing.** The earliest versions forgot a copy's wrong checksum once it gave
  another or couldn't be read, so copies that should be tied can be discarded. Nor does an upgrade
  reopen a conflict that would be kept today. Read the history of each file that has a damaged copy,
  and decide it, or write off the copies that mustn't be deleted.
- **An older move counts as confirmed,** if its version had no `move_unconfirmed`. The copy can be
  released though it never read right at its new location, so write it off or move it again if that
  was mistyped.
- **A damaged copy may not be reread,** if the copy beside it turned good under a version without
  that safeguard, or was moved under one and is still good. Ask for a recheck of such a file.
- **Two copies of a file may have one location.** It isn't discarded while another stored copy has
  it, so a file with a damaged copy there stays `repairing`. End this *clash* by writing one of them
  off, normally the older. If an agent may already have deleted or written over a copy, ask for a
  recheck of its file.

### Limits that can hold up the audit

**A copy that was found damaged and released while the clock ran ahead isn't discarded** once the
clock is put right, and its file stays `repairing`. Write it off, and have the site delete it by
hand. If that gets `discard_pending`, its order is still open but unlisted. Check that the
replacement is good, and have the agent carry out and report that order, whose id is in the history.

**A reading that keeps expiring is ordered again without end.** No case opens, and it can take up a
small site's whole day. If a file stays `checking` or `overdue`, look for `expired` in its history,
and have the agent report `unreadable`, or write off the copy.

**No room is kept for a large file.** One that's nearly a site's `daily_bytes` fits only on a day
with no earlier work, so its reading or its `copy` order can wait for months. Keep `daily_bytes`
well above the largest file.

**A file that no receiving site has room for is reread every week,** for a `copy` order that never
comes. Those readings can hold up the copying of files that come later by name. Raise a receiving
site's limits until the file fits.

**A site that has only a released copy gets no more work on that file.** That happens if you write
off the replacement and the discard expires. The file stays `repairing`, so neither `?status=case`
nor `?status=short` lists it. Write off the released copy too, so that the site can take a new one.

**A decision doesn't hold for copies that were missing or unreadable when it was made.** If they
give their wrong checksum again, the same case opens. Decide it again.

**A recheck can take the day's last place ahead of a second reading,** when a site has two copies of
one file. The second reading then waits for the next day, unless you raise the site's limits.

**An agent that holds an order to copy from a moved copy still has the old location.** If another
file has taken that, it copies the wrong one, which the next reading catches at the cost of a
repair. Let such an order end before you move its source.

### Sizes and speed

A curator can't register a copy of a file that already has 30 stored or released ones.

Files are kept in memory, and their history on disk. 30,000 files with three copies each took 90 MB.
`?status=overdue` and `?status=short` look through the sound files too, which took 20 ms at that
size. While a site is receiving or retiring, a request for orders may look through the files that
have too few sites or a retiring one, which took up to 45 ms for 30,000. A withdrawal of 1,000 files
took 50 ms. With 29 copies of each at the site it took 3 s, and got 413 if its reason also had 4,000
bytes, so shorten the reason if you see that.

## What's proved, and what isn't

A rule is *proved* if `stet prove` has shown that it holds for every input. It's *checked on every
change* if the running service refuses to save anything that breaks it. It's *only tested* if `stet
test --scripts` tries it on chosen and random cases.

In short, it's proved that a repair uses only a source that has passed, that a damaged copy's
discard isn't ordered until its site has another that has passed, that neither a repair nor a
discard is ordered during a dispute, that witnesses are counted as described above, and that a
site's work stays within its limits. That the work is handed out on time, and that repairs finish,
is only tested.

The proved statements, called claims, are worded in src/terms.stet and src/rules.stet, apart from
the code that plans the work. The rule numbers below are those of NOTES.md. The proofs trust Stet's
store and server libraries, and go by what's been recorded: agents' reports, locations as they're
spelled, and the clock's dates. Nothing can check that an agent tells the truth or does just what
it's told, and no proof rules out the [limits](#limits) above.

That a route reads its request rightly, and then saves and sends the proved answer, is only tested.
That gap doesn't affect the rules under "Of every route and job".

### Proved

**Of the evidence** (rules 3 and 4):

- A checksum's count of witnesses is exact. Copies that share a doubtful source add one between
  them, each other copy adds one, and so does the record. A copy that's gone or set aside adds none.
- There's no dispute just when no conflict is kept, some copy is good, and any other checksum that a
  copy gives has one witness, who is outnumbered. Which kind of case a curator is shown is only
  tested.
- After a report, a copy's wrong checksums still count as evidence, unless it has read right or been
  discarded.
- If a wrong checksum has two witnesses or a kept conflict, it's still in dispute after a report, so
  long as a copy gives it. That leaves out a right reading, and a reading of that very checksum.
  Which of those settle it is only tested.
- A decision ends the dispute. It's refused unless it names the file's current `revision`.

**Of each order that an agent is given or that's listed,** at that moment (rules 1 to 3, 7, 8, 18
and 19):

- It's an open order of the agent's own site. A reading's `location` is that copy's.
- A repair's `source` is the site and location of a copy that has passed, and its `location` is
  `replacements/` and its own id. A listed repair's `location` has no copy of any file.
- The same goes for a `copy` order, whose `location` is `copies/`, its own id and the file's name.
- A discard's `location` has no stored copy of the file but the damaged one, and the site keeps a
  copy at another location that has passed.
- A discard's copy has no move that's unconfirmed.
- By the recorded dates, a discard has waited for the other sites. Each stored copy has failed
  twice, or has a good reading from the week before the damaged copy's last one or later, and at
  most a day ahead. None is waiting for a recheck.
- There's no dispute, unless it's a reading.

A reply that's repeated for an `Idempotency-Key` was right when it was first given, and isn't
checked again.

**Of a file's status** (rule 13), alone or in a list: `good_sites` is exact. The status is `sound`
just when the file has copies left, all of them good and none overdue, at `min_sites` or more sites
that are staying. It's `short` just when only the sites are lacking, and `overdue` just when the
copies are all good and one is overdue. That the routes pass the current time and settings, and that
`?status=` and `?site=` pick the right files, are only tested. A reply that's repeated for an
`Idempotency-Key` has the status that it first had.

**Of the work that's handed out** (rule 6): each reading, repair and new copy in a batch adds one
file and its size to that site's usage for the day, which stays within the site's limits.

**Of the choice of work for a copy that has no open order:** a discard that meets the conditions
above is chosen, and so is the repair of a site's only copy once it has failed twice, given a source
that has passed, no dispute, no recheck and fewer than three expired repairs. Some work is chosen
for every overdue copy. Finding such copies, and fitting their work into the batch and the day, are
only tested.

**Of the choice of a new copy** (rules 2, 3 and 14): a source is chosen for a site just when too few
sites cover the file, that site is receiving, has no copy or order and has missed fewer than three,
a copy has passed, and there's no dispute. Finding such files, and their order, are only tested.

**Of a withdrawal** (rule 15): it's refused unless the site is retiring. It changes no copy but by
writing off that site's, and only if their file can spare them. Each file that it changes is left
with good copies at `min_sites` or more sites that are staying. That it takes all the copies of the
first 1,000 such files, its history entries and its two counts are only tested.

**Of a report** (rules 5, 9 and 10): it's refused unless it suits its order and is in time. It
closes the order, and records one reading, dated when that was ordered, or one discard, or at most
one new copy, with the source that was ordered. It adds none where the file has one that's neither
discarded nor written off. If it confirms a move, or turns a moved copy `good`, each suspect or
damaged copy at the site's other locations then waits for a recheck. That's only tested for a move
in older data, and so is finding the order by its id.

**Of a move** (rules 16 and 17): every checksum keeps its count of witnesses. The copy gets the
location that was sent, waits for a recheck and loses its order to read. Every copy keeps its site,
source, readings and count of expired repairs, and those at other sites don't change at all. A move
to a free location is refused just when the copy is gone or unknown, or its site has a released copy
of the file. That the copy is then given its reading, and which others at the site are reread at
once, are only tested.

**Of every route and job,** including any that's added later:

- A repair or a discard is ordered only for a copy that has failed twice in a row or is already
  released, with no dispute, and with a source or a replacement that was good in the last seven
  days.
- A new copy is ordered only with no dispute, from a source that was good in the last seven days.
- No repair is ordered for a copy whose count of expired repairs has reached three (rule 12).
- A copy is discarded only after it's released, isn't written off while it has an order to discard
  it, and never comes back.
- No write-off ends a dispute and leaves a damaged or released copy (rule 11). Later readings can
  still end the dispute with no decision, as [Limits](#limits) says.
- Only a copy's own site is given an order for it, reports a reading or reports a discard. A reading
  answers an order and counts once. A recheck is met only by a reading that was ordered after it.
- An order to repair, copy or discard is only given to the site that asks, and is kept until that
  site closes it, or it expires.
- No usage is recorded above a site's limits, and a day's usage never goes down.
- Deposited checksums, sizes, a copy's site, lineage and history are never rewritten.
- A copy's location changes only along with a `moved` entry in its file's history, which names the
  caller, the copy and both locations (rule 16). The copy is then waiting for a recheck, and has no
  order to read or discard it.
- No copy moves at a site that has a released copy of its file (rule 17).
- A move is unconfirmed until its copy reads right, in answer to an order that was given after it.
  Until then, that copy isn't released (rule 18).
- No discard is ordered while a good copy's reading is dated more than a day ahead (rule 19).

**Of who may call** (rule 7): every route is for curators, but for an agent's four and `/healthz`.
`GET /site` and `GET /orders` look up only the caller's own site. That a token or a key signs in the
right caller, with the right role, is only tested.

### Checked on every change

These aren't proved. The store tests them as it runs, and saves nothing if one is broken:

- A new or moved copy's location isn't taken, by any file's copy or by an open order, and no new
  order deletes or writes over another stored copy (rules 8 and 9).
- On any route, a `copy` order only goes to a receiving site that has no copy and has missed fewer
  than three, for a file that too few others cover (rule 14). Each expiry adds one to that site's
  count, and only a finished copy or a curator's recheck takes it back to zero.
- On any route, a copy's wrong checksum stays in the evidence until a curator, a right reading or a
  discard takes it out (rule 3).
- A kept conflict stays for just as long as a copy is a witness for its checksum, unless that very
  checksum is read (rule 3).
- When a copy that's recorded as registered or moved turns `good`, even by a decision, each damaged
  copy of the file at its site is marked for a recheck (rule 10). For a copy from older data, that's
  only tested.
- Each repair that's dropped as expired adds one to its copy's count. Only a finished repair, a
  right reading or a curator's recheck takes that back to zero (rule 12).
- Whichever route orders a reading, a repair or a new copy charges it to its site's day (rule 6).
- Only a curator makes a deposit, a decision, a move or a write-off, sets a reading aside, or
  changes a site or the policy. An agent adds only the copy that it was ordered to write (rules 7
  and 16).

### Only tested

The schedule, its extra readings and its priorities, that repairs and retirements do finish, that
every order that still stands is listed, that a free location can be registered or moved to, that a
fitting decision or write-off is accepted, that `revision` goes up with the evidence or a move, that
a bad first reading has its source rechecked, what curators are shown, starting on older data with a
clash, races, and recovery from crashes.

So is that an agent's replies don't give away the expected checksum, another site's orders or its
first reading. An agent can still tell that a reading was bad, since a second one is ordered.

One test runs the audit against a model of disks that decay, with slow agents who act only on what
they're told, and curators who change their minds or ask for rechecks. Another has curators register
and write off copies at random while agents hold orders. Others draw restorations under a second
spelling, sites that can't make their repairs, jumps of the clock, changes of the settings with
withdrawals among them, and moves within a site, some of them mistyped, made late or through a link.

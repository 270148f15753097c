# Reviews

## 2027-01-07, at edcdf30

I found three bugs. The first deletes a good copy. The other two need a clock that once ran ahead.

Against the built server I tried moves at each stage of a repair, odd locations and copy numbers,
strangers, replaced keys, retries, racing moves and reports, and kills. I ran 40 random histories of
300 steps against a model of disks, 200 files with 30 copies and the longest locations, and the
retirement of a site with 2,500 files. Nothing panicked or was slow. Expiries and changes of the
clock ran in the simulated server.

Below, wp51 is deposited with checksum D, and A is another checksum. Unless it says otherwise, copy
0 is at delft and copy 1 at leiden, each at `vault/f` with a null source.

### Bugs, worst first

**1. A replacement is deleted if its move is recorded just before the site makes it.**

1. Leiden reads D, and Delft reads A twice. Delft makes its repair, and reads copy 2 as D.
2. A curator moves copy 2 to `./vault/f`, since `vault/f` gets `location_taken`.
3. Delft is ordered to read `vault/f` and `./vault/f`. The file hasn't moved yet, so both are A.
4. The site moves the replacement over `vault/f`. Its second reading of `./vault/f` is D.

*Right:* the replacement is kept (SPEC.md, and rule 1). README.md says that a move's safeguard
covers this spelling, and none of the limits that it lists applies: nothing decayed, was unreadable
or was released. If the replacement was registered by a curator, the same steps do keep it.

*Seen:* Delft's next order is to discard `vault/f`. It then has nothing, and the file is `sound`
with `good_sites` 2. With Leiden's copy written off before step 2, that deletes the last good copy,
and the file is still `sound`.

**2. A reading that's dated ahead lets a discard go on without hearing that site.**

1. Leiden reads D while the clock is 365 days ahead. The clock is put right.
2. 200 days pass, with no call from Leiden. A third copy, at utrecht, is read as D.
3. Delft reads A twice, makes its repair, reads the replacement as D, and asks for orders.

*Right:* no discard until Leiden has been read again, since it could still make a tie (NOTES.md, on
a silent site). Its reading is 200 days old, and its date is one that the service treats as false
elsewhere. Without the clock's jump, the same steps give no order.

*Seen:* Delft is ordered to discard `vault/f`. When Leiden then reads A, a `conflict` opens, but
Delft's copy is already released, and its agent holds the order.

**3. A copy that was released while the clock ran ahead is left undiscarded.**

1. With the clock 365 days ahead, Leiden reads D. Delft reads A twice, makes its repair, reads the
   replacement as D, and takes the order to discard.
2. The clock is put right. A curator asks for a recheck, and both sites read D.

*Right:* the order "stays open and listed" (NOTES.md). If it expired before the clock was put right,
it's ordered again (README.md).

*Seen:* either way, Delft's `GET /orders` and `POST /orders` are empty, and the file is `repairing`.
That's still so after 200 days and two more rechecks. If the order is open, writing the copy off
gets 409 `discard_pending`, so a curator can't end it either.

### For the owner to decide

I saw each of these. They follow the rules as written, or the rules disagree, but they could hurt.

- **Should a bad reading of a shared source end a tie?** Copies 1 to 3 were made from copy 0, and
  read A twice. Copy 0 and an independent copy 4 read D, so the case is `tied`, three to three. One
  `unreadable` from copy 0 takes A down to one witness, closes the case and starts the repairs.
  After a second, all three A copies are discarded with no decision. Rule 4 asks for that count, but
  rule 3 says that a bad reading never takes a witness away.
- **Should a move be refused if it looks like a released copy's location, or puts a released copy at
  one that looks like a good copy's?** With a discard of `vault/f` open, moving the replacement to
  `./vault/f` gets 200. It passes there, and the discard is listed again. Likewise, with the
  replacement at `shelf/f`, a released copy that's moved to `./shelf/f` gets a discard there. The
  service sees the likeness that time, but only rereads the good copy, which saves nothing.
- **Should a location be discarded if the copy never read right there?** A good copy is really at
  `shelf/f`, but its move is mistyped as `shelf/g`, which holds an unregistered file. It fails twice
  and is repaired, and `shelf/g` is discarded, with no case. Mistyped as `shelf/`, the discard names
  the whole folder, though another file's copy is at `shelf/dos`. A released copy's new location is
  discarded with no reading at all.
- **Should a damaged copy be read once more before every discard?** If the site puts the replacement
  back before `vault/f` is discarded, the move gets 409 `location_taken`. The discard then deletes
  the replacement, and the file is `sound`. A move that's recorded under a link's name doesn't stop
  that discard either.
- **Should a move ask for more care while another site holds an order to copy from it?** That order
  has the old location. When another file had taken it, the repair copied the wrong file. The next
  reading caught that, and it cost one more repair.

These you've already settled, and they still happen. Two spellings of one place lose a copy if they
belong to different files, which a move can now bring about too, or if the one extra reading is bad.
Writing off a damaged copy ends a tie while the copy that agrees with it is only suspect.

## 2027-01-07, a second review, at 8b5074d

I found four more bugs. The first discards copies that should be tied, but needs data from an early
version. The other three lose nothing. I didn't try the bugs above again, and the code is the same.

Against the built server I tried decisions and write-offs around a case, the order of work, pages,
odd reports and queries, each data file cut short, a linked data folder and a second server on the
same one. I ran 12 random histories of 750 steps through two older builds and then this one, with
orders open at each upgrade. With 500,000 files of three copies each, no list, request for orders or
withdrawal that I timed took over 0.6 s, and a start took 4 s. Nothing panicked. In the simulated
server I ran months of tight daily limits, work that keeps expiring, and a clock that ran behind.

Below, wp51 is deposited with checksum D, and A and B are other checksums. Unless it says otherwise,
copies 0, 1 and 2 are at delft, leiden and utrecht, each with a null source.

### Bugs, worst first

**1. A wrong checksum from before an upgrade is no witness, so tied copies are discarded.**

1. Under the build of beb438f, Delft reads A twice. Leiden reads A, and then `unreadable`.
2. Start today's build on that data. Utrecht reads D.

*Right:* a `tied` case, two to two, as when today's build takes all five readings. A copy is a
witness for each wrong checksum that it has given since it last read right (NOTES.md). Leiden's A is
still in the history, and README.md makes no exception for older data.

*Seen:* A has one witness, and no case opens. Both sites are ordered to repair and then to discard,
and the file ends `sound` with no decision.

**2. A decision doesn't hold for copies that were unreadable when it was made.**

1. Delft and Leiden each read A, and then `unreadable`. Utrecht reads D, and the case is `tied`.
2. A curator decides for D, which closes the case, and asks for a recheck.
3. Utrecht reads D. Delft and Leiden can read their copies again, and each gives A.

*Right:* the repairs go ahead, as they do if both had read A twice in step 1. A decision sets aside
a later reading that "repeats what the same copy had given last", and an unreadable copy "gives no
checksum" (NOTES.md). These are the two witnesses that the curator has just decided against.

*Seen:* the same `tied` case opens again, and Delft gets no repair.

**3. A recheck takes the day's last place ahead of a second reading.**

1. With only Delft's and Leiden's copies, Leiden reads D. Delft reads A twice, makes its repair, and
   reads the replacement as B.
2. A curator asks for a recheck. Delft has room for one more file that day, and asks for orders.

*Right:* the replacement's second reading, since those come before rechecks (NOTES.md).

*Seen:* the recheck of the damaged copy 0, and nothing more that day.

**4. `GET /orders` returns more than its limit.** Go on from bug 3, raise Delft's limit, and let it
take the other reading too. `GET /orders?limit=1` should give one item and a `next`, since README.md
says that `limit` counts items. It gives both items.

### For the owner to decide

I saw each of these. The first five can cost a copy or its evidence, and the rest stall the audit.

- **Should reporting a discard end a case?** Delft holds an order to discard its A copy when Leiden
  reads A twice, so a `conflict` opens. Delft reports the discard done, and the case closes.
  Leiden's copy, now the last A, is then repaired and discarded with no decision. README.md lets a
  discard take a witness away, but rule 3 says that only a curator or new readings settle a
  conflict.
- **Should every write-off of a dissenting copy wait for the decision?** Delft and Leiden read A
  twice while Utrecht is unread. Writing off Leiden's copy gets 200, since a tie remains. Utrecht
  then reads D, the case closes, and Delft is given a repair. Without the write-off it would be
  `tied`, so this gets around rule 11.
- **Should a right reading end what a decision set aside?** A curator decides for D against Delft's
  and Leiden's A. Both then read D, and the file is `sound`. When both later read A twice again, A
  isn't in the evidence, no case opens, and a repair is ordered.
- **Should a discard's location stay taken if the clock is set back?** The clock jumps two days
  ahead for a few seconds, and Delft's open discard expires. The copy can then be written off, and
  the replacement moved to its location, where it passes. The agent still holds an order to delete
  that location, with nearly a day until its `expires`. Its report gets 404, and the file stays
  `sound`.
- **Should a clock that ran behind be allowed for too?** Leiden has been silent for 60 days, and
  another site's damage is confirmed while the clock is 60 days behind. Once that's put right, the
  discard is ordered without hearing Leiden. This is the mirror of the first review's bug 2.
- **Should readings that keep expiring be stopped, as repairs are?** Delft has room for one file a
  day, and lets one first reading expire, as README.md tells it to if it can't carry it out. It got
  that order 120 days running, and nothing else. The file only said `checking`, and another went
  `overdue`.
- **Should room be kept for a large file?** A file as large as `daily_bytes` fits only on a day with
  no earlier work. With one small routine reading a day at the receiving site, it got no `copy`
  order in 200 days. One small deposit a day likewise put off its routine reading until the deposits
  stopped, 110 days later.
- **Should a file that no receiving site has room for get extra readings?** You said that daily
  limits play no part in those. But seven such files, each a day's work for Delft, were reread every
  week without end. A small file that came after them by name waited 81 days for its `copy` order.
- **Should a site that has only a released copy open a case?** Write off Delft's replacement while
  the discard is open, and let that expire. For 200 days Delft got no order, though it was receiving
  and the file lacked a site. The file said `repairing`, so neither `case` nor `short` lists it.

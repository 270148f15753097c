# Reviews

## 2027-01-07, at edcdf30

I found three bugs. The first deletes a good copy. The other two need a clock that once ran ahead.

Against the built server I tried moves at each stage of a repair, odd locations and copy numbers,
strangers, replaced keys, retries, racing moves and reports, and kills. I ran 40 random histories of
300 steps against a model of disks, 200 files with 30 copies and the longest locations, and the
retirement of a site with 2,500 files. Nothing panicked or was slow. Expiries and changes of the
clock ran in the simulated server.

Below, wp51 is deposited with checksum D, and A is another checksum. Unless it says otherwise, copy
0 is at delft and copy 1 at leiden, each at `vault/f` with a null source.

### Bugs, worst first

**1. A replacement is deleted if its move is recorded just before the site makes it.**

1. Leiden reads D, and Delft reads A twice. Delft makes its repair, and reads copy 2 as D.
2. A curator moves copy 2 to `./vault/f`, since `vault/f` gets `location_taken`.
3. Delft is ordered to read `vault/f` and `./vault/f`. The file hasn't moved yet, so both are A.
4. The site moves the replacement over `vault/f`. Its second reading of `./vault/f` is D.

*Right:* the replacement is kept (SPEC.md, and rule 1). README.md says that a move's safeguard
covers this spelling, and none of the limits that it lists applies: nothing decayed, was unreadable
or was released. If the replacement was registered by a curator, the same steps do keep it.

*Seen:* Delft's next order is to discard `vault/f`. It then has nothing, and the file is `sound`
with `good_sites` 2. With Leiden's copy written off before step 2, that deletes the last good copy,
and the file is still `sound`.

**2. A reading that's dated ahead lets a discard go on without hearing that site.**

1. Leiden reads D while the clock is 365 days ahead. The clock is put right.
2. 200 days pass, with no call from Leiden. A third copy, at utrecht, is read as D.
3. Delft reads A twice, makes its repair, reads the replacement as D, and asks for orders.

*Right:* no discard until Leiden has been read again, since it could still make a tie (NOTES.md, on
a silent site). Its reading is 200 days old, and its date is one that the service treats as false
elsewhere. Without the clock's jump, the same steps give no order.

*Seen:* Delft is ordered to discard `vault/f`. When Leiden then reads A, a `conflict` opens, but
Delft's copy is already released, and its agent holds the order.

**3. A copy that was released while the clock ran ahead is left undiscarded.**

1. With the clock 365 days ahead, Leiden reads D. Delft reads A twice, makes its repair, reads the
   replacement as D, and takes the order to discard.
2. The clock is put right. A curator asks for a recheck, and both sites read D.

*Right:* the order "stays open and listed" (NOTES.md). If it expired before the clock was put right,
it's ordered again (README.md).

*Seen:* either way, Delft's `GET /orders` and `POST /orders` are empty, and the file is `repairing`.
That's still so after 200 days and two more rechecks. If the order is open, writing the copy off
gets 409 `discard_pending`, so a curator can't end it either.

### For the owner to decide

I saw each of these. They follow the rules as written, or the rules disagree, but they could hurt.

- **Should a bad reading of a shared source end a tie?** Copies 1 to 3 were made from copy 0, and
  read A twice. Copy 0 and an independent copy 4 read D, so the case is `tied`, three to three. One
  `unreadable` from copy 0 takes A down to one witness, closes the case and starts the repairs.
  After a second, all three A copies are discarded with no decision. Rule 4 asks for that count, but
  rule 3 says that a bad reading never takes a witness away.
- **Should a move be refused if it looks like a released copy's location, or puts a released copy at
  one that looks like a good copy's?** With a discard of `vault/f` open, moving the replacement to
  `./vault/f` gets 200. It passes there, and the discard is listed again. Likewise, with the
  replacement at `shelf/f`, a released copy that's moved to `./shelf/f` gets a discard there. The
  service sees the likeness that time, but only rereads the good copy, which saves nothing.
- **Should a location be discarded if the copy never read right there?** A good copy is really at
  `shelf/f`, but its move is mistyped as `shelf/g`, which holds an unregistered file. It fails twice
  and is repaired, and `shelf/g` is discarded, with no case. Mistyped as `shelf/`, the discard names
  the whole folder, though another file's copy is at `shelf/dos`. A released copy's new location is
  discarded with no reading at all.
- **Should a damaged copy be read once more before every discard?** If the site puts the replacement
  back before `vault/f` is discarded, the move gets 409 `location_taken`. The discard then deletes
  the replacement, and the file is `sound`. A move that's recorded under a link's name doesn't stop
  that discard either.
- **Should a move ask for more care while another site holds an order to copy from it?** That order
  has the old location. When another file had taken it, the repair copied the wrong file. The next
  reading caught that, and it cost one more repair.

These you've already settled, and they still happen. Two spellings of one place lose a copy if they
belong to different files, which a move can now bring about too, or if the one extra reading is bad.
Writing off a damaged copy ends a tie while the copy that agrees with it is only suspect.

# Notes

README.md explains the words used here.

## Rules that must always hold

These go by what's on record. "Limits" in README.md has the known ways to lose a copy despite them.

1. The last good copy is never overwritten. A damaged copy is kept until a replacement at its own
   site has been read and has passed.
2. A repair or a new copy is only ordered from a copy that has passed.
3. While a file is in dispute, nothing is repaired, copied or discarded until a curator decides, or
   new readings settle it. A bad reading never takes back a wrong checksum that a copy gave. While a
   copy gives a disputed checksum, no discard or different bad reading ends that dispute.
4. Copies that descend from the same doubtful source count as one witness.
5. One bad reading never condemns a copy. It takes a second, separately ordered one.
6. No site is given more work in a day than its limits allow.
7. An agent speaks only for its own site, and only a curator changes the record.
8. No order deletes or writes over a location where another stored copy is.
9. No request puts two copies that are neither discarded nor written off at one location of a site.
10. When a copy that a curator registered or moved turns good, or its move is confirmed, no damaged
    copy of the file at another location of that site is released until it has had a reading that
    was ordered after that.
11. No write-off by itself lets a repair or a discard go ahead that a `tied` or `conflict` case was
    holding up.
12. After three expired repairs, a copy gets no more until its count starts again.
13. A file is never shown as `sound` while one of its copies is overdue, or it has too few sites.
14. A new copy is ordered only for a file that lacks one.
15. A withdrawal never leaves a file with good copies at fewer than `min_sites` sites that are
    staying.
16. Only a curator's move changes a copy's location, and each one is in the history. It changes no
    copy's source or readings, and no checksum's count of witnesses.
17. While a site has a released copy of a file, none of that file's copies moves there.
18. A moved copy is never released until it has read right at its new location.
19. No discard is ordered or listed while a good copy's latest reading is dated more than a day
    ahead.

## Other rules

### Handing out work

- Work is handed out in this order: discards, repairs, second readings, rechecks, comparisons with a
  damaged copy, first readings, routine readings, `copy` orders, and the extra readings that a
  `copy` order or a withdrawal waits for. The last two go by file name. A site's copies of one file
  are taken together, by number, in the place of the most urgent.
- A file that doesn't fit in the day is passed over, though once about 500 of one kind have been,
  the rest of that kind wait for another day. For the last two kinds, they only wait for the site's
  next request.
- A repair or a `copy` order counts only against the site that receives it, so even a paused site
  can be its source. A discard counts against no limit.
- A site's daily bytes can't be less than the largest file that it holds or is ordered to copy. A
  limit or a registration that would break that gets `file_too_large`.
- While a file has a damaged copy, its good copies are reread every seven days.
- If a copy's first reading is bad, its source is reread before it's used again.
- An extra reading is for a `copy` order only if some receiving site could be given that order,
  daily limits aside, and then any good copy could supply it. While an extra reading is due, the
  copy's `next_reading` is when its last one stopped being recent.

### Open orders

- An order lasts 24 hours. One that expires still counts against the day that it was handed out.
- An order can't be recalled from an agent. If the evidence changes, the order is no longer listed,
  but a report of it is still recorded. So is a reading that was ordered too early to meet a
  recheck.
- A repair or a `copy` order that expires may leave a file at its location. The history has its id.
- Once a copy is written off, its repair is closed. The agent may still act on it, so its location
  stays taken until it would have expired (rule 8).
- A site's repair is ordered on its newest damaged copy, and only that copy's count of expired
  repairs matters.
- A site's count of expired `copy` orders for a file also starts again when it reports one done.
- Giving an order raises `revision` only if it's a discard, and an expiry only if it opens a case.

### Evidence and decisions

- One bad reading already counts as a witness, so it can hold up repairs. A case only opens once a
  copy is damaged, and closes by itself if later readings settle it.
- A kept conflict stays even if the source reads right again. None is kept when a write-off takes
  its witnesses down to one.
- A source settles a conflict by reading as its checksum only if all the copies that agreed descend
  from it, even those that are gone by then. It does so even if it first gave another bad reading.
- A decision sets aside the readings that contradict it at that time. If a copy's latest reading
  then gave a checksum, any later one that repeats it is set aside too. Other later ones count, and
  can open a new case. A curator may decide again for as long as any copy is damaged or released.
- A write-off may leave a file with no good copy.

### Copies and sites

- A copy can be registered at a site only if all that the site stores of that file is damaged, or it
  stores none. An order can add a copy to a file that has 30.
- A registration or a move gets `location_taken`, and a write-off `decision_needed`, only if no
  other refusal applies.
- A decision can turn a moved copy `good`, but only a reading that's right when it's reported
  confirms a move (rule 18).
- Moving a damaged copy opens `move_unconfirmed` at once. While it's kept, it counts toward the
  three damaged copies after which its site gets no more repairs.
- A move leaves open an order to repair that copy, or to copy from it. One that copies from it isn't
  listed until the copy has passed at its new location.
- A retiring site covers no file, even by an open `copy` order. At any other site, such an order
  covers its file even while it isn't listed.
- A file that's both overdue and at too few sites is `overdue`. Its `good_sites` still shows the
  shortage, in lists too.
- A withdrawal takes all of a site's stored and released copies of a file, or none. `remaining`
  doesn't count a `copy` order that the site still has open.
- Sites and files are never removed or renamed.

### A wrong clock

- A reading that's due because of a date that's ahead keeps its kind, and comes last of that kind. A
  first reading, a second one or a recheck never waits for such a date. A comparison waits for eight
  days at most.
- If the clock steps back by a minute or less, orders and other changes go by the time before that
  step, until the clock has caught up.
- An order that was given while the clock ran ahead stays open until it's reported or its false date
  comes, and its copy gets no other order meanwhile. It's listed only while the evidence allows it.

### Older saved data

- It may not say who added a copy or whether it has moved. So for rule 10, a copy counts as
  registered or moved unless it has a source and is where an order writes.
- It may have two copies at one location, or a copy where an open repair writes. An open order that
  would delete or write over another stored copy isn't listed. If its agent reports it done anyway,
  the file's copy at that location is read again, and none is added. The report of a repair over
  another file's copy gets 409.
- A copy's count of expired repairs starts at zero if none was saved.

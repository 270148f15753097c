# Notes

## Rules that must always hold

1. The last good copy is never overwritten. A damaged copy is kept until a replacement at its own
   site has been read and has passed.
2. A repair is only made from a copy that was verified recently.
3. When the evidence is tied or in conflict, nothing is repaired or discarded until a curator
   decides, or new readings settle it. A bad reading never takes back a checksum that a copy gave.
4. Copies that descend from the same doubtful source count as one witness.
5. One bad reading never condemns a copy. It takes a second, separately ordered one.
6. No site is given more work in a day than its limits allow.
7. An agent speaks only for its own site, and only a curator changes the record.
8. No order deletes or writes over a location where another stored copy is.
9. No request puts two copies that are neither discarded nor written off at one location of a site.
10. When a copy that a curator registered or moved comes to pass, no damaged copy of the file at
    another location of that site is released until it has had a reading that was ordered after
    that.
11. No write-off lets a repair or a discard go ahead that a `tied` or `conflict` case was holding
    up.
12. After three expired repairs, a copy gets no more until its count starts again.
13. A file is never shown as `sound` while one of its copies is overdue.
14. A new copy is ordered only for a file that lacks one, from a recently verified source, with no
    dispute and within the site's limits, and it overwrites nothing.
15. A withdrawal never leaves a file with good copies at fewer than `min_sites` sites that are
    staying.
16. A file is never shown as `sound` while it has too few sites.
17. A move changes no copy's source or readings, and no checksum's count of witnesses.
18. Only a curator's move changes a copy's location, and each one is in the history.
19. While a site has a released copy of a file, none of that file's copies moves there.
20. A moved copy is never released until it has read right at its new location.
21. While a copy gives a disputed checksum, no discard or different bad reading ends that dispute.
22. No discard is ordered or listed while a good copy's latest reading is dated more than a day
    ahead.

## Other rules

- A source is recently verified for seven days, counted from when its reading was ordered.
- A source is doubtful if it has never been read, its latest reading disagrees with the record, or
  it's gone.
- The evidence is in conflict when two independent witnesses agree on a checksum other than the
  record's, even if they're outnumbered. The deposit record is one witness, and not the last word.
- A site's daily limits are a number of bytes and a number of files for each UTC day, counted when
  the work is handed out.
- A healthy copy is reread every 90 days.
- A silent site holds up a discard, though not a repair, until its copy is written off or has a
  reading from the week before the damage was confirmed or later. A copy that has itself failed
  twice doesn't hold one up, however old its readings are.
- Once a copy is written off, its repair isn't listed and its report gets 404. The agent may still
  act on it, so its location stays taken until it would have expired (rule 8).
- A damaged copy isn't reread if the one that passed has the very same location. Only older data has
  that, and rule 8 already keeps it.
- A file that's both overdue and at too few sites is `overdue`. Its `good_sites` still shows the
  shortage, in lists too.
- A move to a location that's taken gets `location_taken`, as a registration does.
- A decision can turn a moved copy `good`, but only a reading that's right when it's reported
  confirms a move (rule 20).
- A source settles a conflict by reading as its checksum only if all the copies that agreed descend
  from it, even those that are gone by then. It does so even if it first gave another bad reading.
- Work is handed out in this order: discards, repairs, second readings, rechecks, comparisons with a
  damaged copy, first readings, routine readings, `copy` orders, and the extra readings that a
  `copy` order or a withdrawal waits for. The last two go by file name. A site's copies of one file
  are taken together, by number, in the place of the most urgent. A file that doesn't fit in the day
  is passed over, though once about 500 of one kind have been, the rest of that kind wait for
  another day. For the last two kinds, they only wait for the site's next request.
- A reading that's due because of a date that's ahead keeps its kind, and comes last of that kind. A
  first reading, a second one or a recheck never waits for such a date. A comparison waits for eight
  days at most.
- If the clock steps back by a minute or less, orders and other changes go by the time before that
  step, until the clock has caught up.
- An order that was given while the clock ran ahead stays open until it's reported or its false date
  comes, and its copy gets no other order meanwhile.
- A repair or a `copy` order counts only against the site that receives it. Even a paused site can
  be its source.
- An order lasts 24 hours. One that expires still counts against the day that it was handed out. A
  discard counts against no limit.
- An order can't be recalled from an agent. If the evidence changes, the order is no longer listed,
  but a report of it is still recorded. So a released copy is never relied on again.
- A repair that expires may leave a file at `replacements/` and its order's id, which the history
  has. A `copy` order may leave one under `copies/` and its id.
- A site's repair is ordered on its newest damaged copy, and only that copy's count of expired
  repairs matters. The count starts at zero in older data. An expiry raises `revision` only if it
  opens a case.
- While a file has a damaged copy, its good copies are reread every seven days.
- A missing or unreadable copy is a bad reading, which gives no checksum.
- A copy is a witness for each wrong checksum that it has given since it last read right, even if it
  now gives another or can't be read.
- One bad reading already counts as a witness, so it can hold up repairs. A case only opens once a
  copy is damaged, and closes by itself if later readings settle it.
- A conflict that's kept after its witnesses fell to one (rule 21) stays even if the source reads
  right again. None is kept when a write-off takes them down to one.
- If a copy's first reading is bad, its source is reread before it's used again.
- A recheck is met only by a reading that's ordered after it. One that was ordered before is still
  recorded.
- A copy "comes to pass" (rule 10) whenever it turns `good`, by a reading or by a decision, and when
  it first reads right after a move, but not when a good one is otherwise reread. A suspect copy at
  its site is then rechecked too. Older saved data doesn't say who added a copy or whether it has
  moved, so one counts as registered or moved unless it has a source and is where an order writes.
- A decision sets aside the readings that contradict it at that time, and any later one that repeats
  what the same copy had given last. Other later ones count, and can open a new case. A curator may
  decide again for as long as any copy is damaged or released.
- A copy can be added at a site only if all that the site stores of that file is damaged, or it
  stores none. A curator can't add one to a file that has 30, though an order can.
- A registration or a move gets `location_taken`, and a write-off `decision_needed`, only if no
  other refusal applies.
- Older saved data may have two copies at one location, or a copy where an open repair writes. An
  open order that would delete or write over another stored copy isn't listed. If its agent reports
  it done anyway, the file's copy at that location is read again, and none is added. The report of a
  repair over another file's copy gets 409.
- A site's daily bytes can't be less than the largest file that it holds or is ordered to copy. A
  lower limit gets `file_too_large`.
- A copy can't be written off while its site has an open order to discard it.
- A write-off may leave a suspect copy, or no good one. The copy stops being a witness, so one that
  agreed with it can later be replaced with no decision.
- A retiring site covers no file, even by an open `copy` order. Nor does a released copy cover one.
  An open `copy` order covers its file even while it isn't listed.
- A site's count of expired `copy` orders for a file starts again when it reports one done, or at a
  curator's recheck. Giving such an order, or its expiry, opens no case and leaves `revision` alone.
- An extra reading is for a `copy` order only if some receiving site could be given that order, and
  then any good copy could supply it. Only the copies at staying sites can supply a withdrawal.
  While it's due, the copy's `next_reading` is when its last one stopped being recent.
- A withdrawal takes all of a site's stored and released copies of a file, or none. `remaining`
  doesn't count a `copy` order that the site still has open.
- Moving a damaged copy opens `move_unconfirmed` at once. While it's kept, it counts toward the
  three damaged copies after which its site gets no more repairs.
- A move leaves open an order to repair that copy, or to copy from it. One that copies from it isn't
  listed until the copy has passed at its new location.
- Sites and files are never removed or renamed.

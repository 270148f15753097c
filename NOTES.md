# Notes

## Open questions about the spec

SPEC.md is a short brief, so these were decided without the owner.

- **How recent is "recently verified"?** Seven days, counted from when the reading was ordered.
- **What is a "doubtful source"?** A copy that isn't known to be good today: it has never been read,
  its latest reading disagrees with the record, or it's gone.
- **When does independent evidence "conflict"?** When two independent witnesses agree on a checksum
  other than the record's, even if they're outnumbered. Decay doesn't give the same wrong checksum
  twice, so that goes to a curator. The deposit record is one witness, and not the last word.
- **What are a site's "daily limits"?** A number of bytes and a number of files for each UTC day,
  counted when the work is handed out. A repair counts at the site that receives it, and not at the
  source's.
- **How often is a healthy copy reread?** Every 90 days.

## Rules that must always hold

1. The last good copy is never overwritten. A damaged copy is kept until a replacement at its own
   site has been read and has passed.
2. A repair is only made from a copy that was verified recently.
3. When the evidence is tied or in conflict, nothing is repaired or discarded until a curator
   decides, or new readings settle it.
4. Copies that descend from the same doubtful source count as one witness.
5. One bad reading never condemns a copy. It takes a second, separately ordered one.
6. No site is given more work in a day than its limits allow.
7. An agent speaks only for its own site, and only a curator changes the record.

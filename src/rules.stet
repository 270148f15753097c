// What no change to a file may do, whichever route or job makes it. These are written from NOTES.md
// and not from the code that plans the work, so keep the two apart.
import ./checksum { Checksum }
import ./file { File, Finding, Order, Replica, Standing }
import ./history { Event, Move }
import ./policy { Policy }
import ./repair
import ./terms

// ## Records

pub fn keeps_records(before: File, after: File) -> Bool {
  after.deposited == before.deposited
    and after.size == before.size
    and after.replicas.size >= before.replicas.size
    and every number in 0..before.replicas.size {
      (was, replica) = (before.replicas[number], after.replicas[number])
      replica.site == was.site and replica.source == was.source
    }
}

// ## Access

pub fn moves_nothing(before: File, after: File) -> Bool {
  moves_are_recorded(before, after, _ => false)
}

pub fn writes_off_nothing(before: File, after: File) -> Bool {
  every number in 0..min(before.replicas.size, after.replicas.size) {
    after.replicas[number].standing is not :written_off
      or before.replicas[number].standing is :written_off
  }
}

// Whether the accepted checksum, and the readings that are set aside, are as they were.
pub fn keeps_decision(before: File, after: File) -> Bool {
  after.decided == before.decided and every number in 0..after.replicas.size {
    after.replicas[number].overruled == before.replicas.get(number)?.overruled
  }
}

// Whether each new copy is one that this agent was ordered to write, from the source that it was
// ordered to use.
pub fn new_copies_are_ordered(name: Str, before: File, after: File, agent_site: Str?) -> Bool {
  every number in before.replicas.size..after.replicas.size {
    added = after.replicas[number]
    is_copy = before.copy_orders.any(order => {
      order.site == added.site
        and added.source == order.source
        and added.location == order.location(name)
    })

    is_repair = before.replicas.any(damaged => {
      damaged.site == added.site
        and damaged.order is some(order)
        and order.task is :repair(source)
        and added.source == source
        and added.location == repair.replacement_location(order.id)
    })

    agent_site == added.site and (is_copy or is_repair)
  }
}

// Whether only a copy's own site takes an order for it, or says that one is done. An agent may act
// on a repair or a discard until it expires, so nobody else can make the service forget one sooner.
pub fn orders_stay_with_their_site(
  before: File,
  after: File,
  agent_site: Str?,
  now: Moment,
) -> Bool {
  for number in before.replicas.size..after.replicas.size {
    if after.replicas[number].order is not none { return false }
  }

  every number in 0..min(before.replicas.size, after.replicas.size) {
    (was, replica) = (before.replicas[number], after.replicas[number])
    is_own = agent_site == was.site
    is_order_kept = replica.order == was.order or match (was.order, replica.order) {
      (none, some(given)) => is_own and given.issued == now
      (some(closed), none) => is_own or closed.task is :reread or now >= closed.issued + 24h
      else => false
    }

    is_newly_discarded = replica.standing is :discarded and was.standing is not :discarded
    is_order_kept and (not is_newly_discarded or (is_own and was.order?.task is some(:discard)))
  }
}

// The same for the orders that make new copies.
pub fn copy_orders_stay_with_their_site(
  before: File,
  after: File,
  agent_site: Str?,
  now: Moment,
) -> Bool {
  (after.copy_orders.all(given => {
    before.copy_orders.has(given) or (agent_site == given.site and given.issued == now)
  }))
    and before.copy_orders.all(open => {
      after.copy_orders.has(open) or agent_site == open.site or now >= open.issued + 24h
    })
}

// ## Evidence

// Whether each new reading answers an order, comes from the agent at that copy's site, and counts
// once. Nothing meets a recheck but a reading that was ordered after it.
pub fn readings_are_ordered(before: File, after: File, agent_site: Str?) -> Bool {
  every number in 0..after.replicas.size {
    replica = after.replicas[number]
    if before.replicas.get(number) is some(was) {
      keeps_readings(was, replica)
        or (agent_site == replica.site and answers_order_to_read(was, replica))
    } else {
      replica.latest is none and replica.previous is none and replica.dissent.is_empty()
    }
  }
}

fn keeps_readings(was: Replica, replica: Replica) -> Bool {
  replica.latest == was.latest
    and replica.previous == was.previous
    and (replica.dissent == was.dissent or replica.dissent.is_empty())
    and ((replica.needs_recheck, replica.early_order) == (was.needs_recheck, was.early_order)
      or (replica.needs_recheck and replica.early_order == was.order?.id))
}

fn answers_order_to_read(was: Replica, replica: Replica) -> Bool {
  was.order is some(order)
    and order.task is :reread
    and replica.order is none
    and replica.latest?.at == order.issued
    and replica.previous == was.latest?.finding
    and (replica.needs_recheck or was.early_order != order.id)
}

// Whether each copy still speaks for every wrong checksum that it did, unless it is good or is
// discarded.
pub fn keeps_dissent(before: File, after: File) -> Bool {
  every number in 0..min(before.replicas.size, after.replicas.size) {
    (was, replica) = (before.replicas[number], after.replicas[number])
    is_good(after, replica) or replica.standing is :discarded or checksums_given(was).all(given => {
      given == before.accepted() or not speaks_for(was, given) or speaks_for(replica, given)
    })
  }
}

// Whether a conflict is kept for just as long as a copy speaks for its checksum, unless that very
// checksum has just been read. After a decision, no copy speaks for a wrong one.
pub fn conflicts_last(before: File, after: File) -> Bool {
  after.conflicts.all(conflict => is_rival(after, conflict.checksum))
    and before.conflicts.all(conflict => {
      after.conflicts.has(conflict)
        or not is_rival(after, conflict.checksum)
        or has_just_read(before, after, conflict.checksum)
    })
}

fn is_rival(file: File, checksum: Checksum) -> Bool {
  checksum != file.accepted() and file.replicas.any(replica => speaks_for(replica, checksum))
}

fn has_just_read(before: File, after: File, checksum: Checksum) -> Bool {
  any number in 0..min(before.replicas.size, after.replicas.size) {
    (was, replica) = (before.replicas[number], after.replicas[number])
    answers_order_to_read(was, replica) and replica.latest?.finding == Finding.checksum(checksum)
  }
}

// ## Discards and repairs

// Whether each new order to repair or discard rests on a good copy, with no dispute.
pub fn orders_are_safe(before: File, after: File, now: Moment) -> Bool {
  every number in 0..after.replicas.size {
    replica = after.replicas[number]
    if replica.order is some(order) and before.replicas.get(number)?.order != order {
      is_safe(after, replica, order, now)
    } else {
      true
    }
  }
}

fn is_safe(file: File, replica: Replica, order: Order, now: Moment) -> Bool {
  match order.task {
    :reread => true
    :repair(source) => is_safe_repair(file, replica, source, now)
    :discard => is_safe_discard(file, replica, now)
  }
}

fn is_safe_repair(file: File, replica: Replica, source: Size, now: Moment) -> Bool {
  failed_twice(file, replica)
    and replica.expired_repairs < 3
    and file.replicas.get(source) is some(used)
    and is_recently_good(file, used, now)
    and is_undisputed(file)
}

fn is_safe_discard(file: File, replica: Replica, now: Moment) -> Bool {
  replica.standing is :released
    and replica.placement is not :move_unconfirmed
    and file.replicas.any(
      other => other.site == replica.site and is_recently_good(file, other, now)
    )
    and not file.replicas.any(other => is_good_but_dated_ahead(file, other, now))
    and is_undisputed(file)
}

// Whether copies leave the audit only as they should, and never come back.
pub fn standings_are_in_order(before: File, after: File) -> Bool {
  for number in before.replicas.size..after.replicas.size {
    if after.replicas[number].standing is not :stored { return false }
  }

  every number in 0..min(before.replicas.size, after.replicas.size) {
    (was, replica) = (before.replicas[number], after.replicas[number])
    match (was.standing, replica.standing) {
      (:stored, :released) => failed_twice(after, replica) and replica.order?.task is some(:discard)
      (:released, :discarded) => true
      (:stored | :released, :written_off) => was.order?.task is not some(:discard)
      (earlier, later) => earlier == later
    }
  }
}

// Whether each new order leaves the other stored copies alone. A copy that's discarded can only
// share its location within its file, but the others write where any file could have one.
pub fn orders_spare_other_copies(
  name: Str,
  before: File,
  after: File,
  has_copy_at: fn(Str, Str) -> Bool,
) -> Bool {
  for order in after.copy_orders {
    if not before.copy_orders.has(order) and has_copy_at(order.site, order.location(name)) {
      return false
    }
  }

  every number in 0..after.replicas.size {
    replica = after.replicas[number]
    if replica.order is some(order) and before.replicas.get(number)?.order != order {
      match order.task {
        :reread => true
        :repair(_) => not has_copy_at(replica.site, repair.replacement_location(order.id))
        :discard => not others_beside(after, number).has(:stored)
      }
    } else {
      true
    }
  }
}

// Whether, wherever a registered or moved copy has just turned good, each damaged copy at its site
// waits for a reading that has yet to be ordered.
pub fn rereads_beside_newly_good(before: File, after: File) -> Bool {
  every number in 0..min(before.replicas.size, after.replicas.size) {
    (was, replica) = (before.replicas[number], after.replicas[number])
    is_confirmed = was.placement is :move_unconfirmed and replica.placement is :move_confirmed
    is_newly_good = (replica.origin is :registered or replica.placement is not :unmoved)
      and is_good(after, replica)
      and (is_confirmed or not is_good(before, was))
    not is_newly_good or after.replicas.all(other => {
      is_at_risk =
        other.site == replica.site and other.standing is :stored and failed_twice(after, other)
      not is_at_risk or (other.needs_recheck and other.early_order == other.order?.id)
    })
  }
}

// Whether nothing has moved at a site that has a released copy.
pub fn moves_wait_for_discards(before: File, after: File) -> Bool {
  every number in 0..min(before.replicas.size, after.replicas.size) {
    was = before.replicas[number]
    after.replicas[number].location == was.location
      or before.replicas.all(other => other.site != was.site or other.standing is not :released)
  }
}

// Whether a dispute has ended, and left a copy to be replaced or discarded.
pub fn lifts_a_hold(before: File, after: File) -> Bool {
  claim result == terms.lifts_a_hold(before, after)

  is_at_stake = after.replicas.any(replica => {
    replica.standing is :released or (replica.standing is :stored and failed_twice(after, replica))
  })

  is_at_stake and is_undisputed(after) and not is_undisputed(before)
}

// Whether each repair that expires is counted, and a count only starts again for a repair that's
// done, a right reading or a curator's recheck.
pub fn counts_expired_repairs(before: File, after: File, is_curator: Bool, now: Moment) -> Bool {
  every number in 0..min(before.replicas.size, after.replicas.size) {
    (was, replica) = (before.replicas[number], after.replicas[number])
    count = replica.expired_repairs
    if was.order is some(order) and order.task is :repair(_) and replica.order != order {
      count == if now >= order.issued + 24h { was.expired_repairs + 1 } else { 0 }
    } else {
      may_restart = if is_curator {
        replica.needs_recheck
      } else {
        replica.latest != was.latest and is_good(after, replica)
      }

      count == was.expired_repairs or (count == 0 and may_restart)
    }
  }
}

// ## New copies

// Whether each new order for a copy has a good source, with no dispute.
pub fn copy_orders_are_safe(before: File, after: File, now: Moment) -> Bool {
  after.copy_orders.all(order => {
    before.copy_orders.has(order)
      or (after.replicas.get(order.source) is some(used)
        and is_recently_good(after, used, now)
        and is_undisputed(after))
  })
}

// Whether each new order for a copy goes to a receiving site that has none and hasn't missed three,
// while too few other sites cover the file.
pub fn copy_orders_are_needed(before: File, after: File, policy: Policy) -> Bool {
  after.copy_orders.all(order => {
    before.copy_orders.has(order)
      or (policy.receiving.has(order.site)
        and after.copy_orders.count(other => other.site == order.site) == 1
        and after.replicas.all(replica => {
          replica.site != order.site or replica.standing is :discarded | :written_off
        })
        and times_missed(after, order.site) < 3
        and covering(after).count(site => site != order.site and not policy.retiring.has(site))
          < policy.min_sites)
  })
}

// The sites that have an order for a new copy, or store one and haven't given up on repairs.
fn covering(file: File) -> List<Text> {
  var sites = file.copy_orders.map(order => order.site)
  for replica in file.replicas {
    stored = file.replicas.filter(other => other.standing is :stored and other.site == replica.site)
    newest = stored.last() else continue
    is_beyond_repair = stored.size >= 3 or newest.expired_repairs >= 3
    if not is_beyond_repair or not stored.all(other => failed_twice(file, other)) {
      sites.push_unique(replica.site)
    }
  }

  sites
}

// Whether each order for a copy that expires is counted against its site, and a count only starts
// again for one that's done, or a curator's recheck.
pub fn counts_missed_copies(before: File, after: File, is_curator: Bool, now: Moment) -> Bool {
  is_recheck = is_curator and after.replicas.all(replica => replica.needs_recheck)
  sites = before.missed_by + after.missed_by + before.copy_orders.map(order => order.site)
  sites.all(site => {
    (was, count) = (times_missed(before, site), times_missed(after, site))
    if before.copy_orders.first_where(order => order.site == site) is some(order)
        and not after.copy_orders.has(order) {
      count == if now >= order.issued + 24h { was + 1 } else { 0 }
    } else {
      count == was or (count == 0 and is_recheck)
    }
  })
}

fn times_missed(file: File, site: Str) -> Int { file.missed_by.count(missed => missed == site) }

// ## Locations

// Whether each new or moved copy is where no order writes, and where the file has no other copy
// that's neither discarded nor written off. A unique index keeps it apart from other files' copies.
pub fn arrivals_are_alone(before: File, after: File, is_write_target: fn(Replica) -> Bool) -> Bool {
  every number in 0..after.replicas.size {
    replica = after.replicas[number]
    before.replicas.get(number)?.location == replica.location
      or (not is_write_target(replica)
        and others_beside(after, number).all(standing => standing is :discarded | :written_off))
  }
}

// The standings of the file's other copies at this one's site and location.
fn others_beside(file: File, number: Size) -> List<Standing> {
  own = file.replicas[number]
  var standings = List<Standing>()
  for other, replica in file.replicas {
    if other != number and replica.site == own.site and replica.location == own.location {
      standings.push(replica.standing)
    }
  }

  standings
}

// Whether each change of a copy's location is one that `is_on_record` knows.
pub fn moves_are_recorded(before: File, after: File, is_on_record: fn(Event) -> Bool) -> Bool {
  every number in 0..min(before.replicas.size, after.replicas.size) {
    (from, to) = (before.replicas[number].location, after.replicas[number].location)
    from == to or is_on_record(:moved(number, Move { from, to }))
  }
}

// Whether each copy that has moved is waiting to be read, and has no order that names its old
// location.
pub fn moved_copies_are_reread(before: File, after: File) -> Bool {
  every number in 0..min(before.replicas.size, after.replicas.size) {
    (was, replica) = (before.replicas[number], after.replicas[number])
    replica.location == was.location
      or (replica.needs_recheck and replica.order?.task is not some(:reread | :discard))
  }
}

// Whether each move starts out unconfirmed, and only a right reading confirms one.
pub fn only_readings_confirm_moves(before: File, after: File) -> Bool {
  every number in 0..min(before.replicas.size, after.replicas.size) {
    (was, replica) = (before.replicas[number], after.replicas[number])
    reads_right = answers_order_to_read(was, replica)
      and replica.latest?.finding == Finding.checksum(after.accepted())
    if replica.location == was.location {
      replica.placement == was.placement or (replica.placement is :move_confirmed and reads_right)
    } else {
      replica.placement is :move_unconfirmed
    }
  }
}

// ## Daily limits

// The site of each new order to read, repair or copy. Those are what count against its limits.
pub fn sites_given_work(before: File?, after: File) -> List<Text> {
  var sites = List<Text>()
  for number, replica in after.replicas {
    order = replica.order else continue
    if order.task is not :discard and before?.replicas.get(number)?.order != order {
      sites.push(replica.site)
    }
  }

  for order in after.copy_orders {
    if before?.copy_orders.has(order) != true { sites.push(order.site) }
  }

  sites
}

// ## A copy's condition, for the rules above

fn is_good(file: File, replica: Replica) -> Bool {
  replica.standing is :stored and replica.latest?.finding == Finding.checksum(file.accepted())
}

fn is_recently_good(file: File, replica: Replica, now: Moment) -> Bool {
  is_good(file, replica) and replica.latest is some(reading) and 0s <= now - reading.at < 168h
}

fn is_good_but_dated_ahead(file: File, replica: Replica, now: Moment) -> Bool {
  is_good(file, replica) and replica.latest is some(reading) and reading.at - now > 24h
}

fn failed_twice(file: File, replica: Replica) -> Bool {
  right = Finding.checksum(file.accepted())
  replica.latest is some(latest)
    and replica.previous is some(previous)
    and latest.finding != right
    and previous != right
}

// ## Witnesses and disputes, for the rules above

// Whether no conflict has been kept, a copy is good, and each other checksum has one witness, who
// is outnumbered.
fn is_undisputed(file: File) -> Bool {
  claim result == terms.is_undisputed(file)

  if not file.conflicts.is_empty() { return false }
  if not file.replicas.any(replica => is_good(file, replica)) { return false }
  right = file.accepted()
  in_favor = witnesses(file, right)
  for number, replica in file.replicas {
    invariant every done in 0..number {
      every other: Checksum {
        if other != right and terms.speaks_for(file, done, other) {
          terms.witness_count(file, other) <= 1 and terms.witness_count(file, other) < in_favor
        }
      }
    }

    for other in checksums_given(replica) {
      if other == right or not speaks_for(replica, other) { continue }
      against = witnesses(file, other)
      if against > 1 or against >= in_favor { return false }
    }
  }

  true
}

fn speaks_for(replica: Replica, checksum: Checksum) -> Bool {
  replica.standing is :stored | :released
    and (replica.latest?.finding == Finding.checksum(checksum) or replica.dissent.has(checksum))
    and replica.overruled != checksum
}

fn checksums_given(replica: Replica) -> List<Checksum> {
  claim every checksum: Checksum {
    if speaks_for(replica, checksum) { result.has(checksum) }
  }

  var given = replica.dissent
  if replica.latest?.finding is some(:checksum(found)) { given.push_unique(found) }
  given
}

// This compares the copies in pairs, where the planner finds one ancestor to stand for each.
fn witnesses(file: File, checksum: Checksum) -> Int {
  claim result == terms.witness_count(file, checksum)

  var count = 0
  for number, replica in file.replicas {
    invariant count
      == range_list(0, number).count(done => terms.adds_a_witness(file, done, checksum))

    if speaks_for(replica, checksum) and not echoes_earlier(file, number, checksum) { count += 1 }
  }

  count + if checksum == file.deposited or checksum == file.accepted() { 1 } else { 0 }
}

fn echoes_earlier(file: File, number: Size, checksum: Checksum) -> Bool {
  require number < file.replicas.size
  claim result == any earlier in 0..number {
    terms.speaks_for(file, earlier, checksum)
      and terms.share_a_doubtful_source(file, earlier, number)
  }

  for earlier in 0..number {
    if speaks_for(file.replicas[earlier], checksum)
        and share_a_doubtful_source(file, earlier, number) {
      return true
    }
  }

  false
}

// Goes up both lines of descent, always from the younger copy, until they meet at a doubtful one.
fn share_a_doubtful_source(file: File, one: Size, another: Size) -> Bool {
  require one < file.replicas.size and another < file.replicas.size
  claim result == terms.share_a_doubtful_source(file, one, another)

  var older = min(one, another), younger = max(one, another)
  loop {
    invariant older <= younger < file.replicas.size
    invariant terms.share_a_doubtful_source(file, older, younger)
      == terms.share_a_doubtful_source(file, one, another)

    if older == younger and not is_good(file, file.replicas[older]) { return true }
    source = file.replicas[younger].source else return false
    (older, younger) = (min(older, source), max(older, source))
  }
}

// The terms that the claims are stated in. They're written from NOTES.md, and call none of the code
// that they judge, so that a slip there can't change them too. Keep it that way.
import ./checksum { Checksum }
import ./file { File, Finding, Order, Replica, Standing, Task }
import ./policy { Policy }

// ## A copy's condition

pub spec fn right_checksum(file: File) -> Checksum { file.decided else file.deposited }

pub spec fn is_right(file: File, finding: Finding) -> Bool {
  finding is :checksum(found) and found == right_checksum(file)
}

pub spec fn is_good(file: File, replica: Replica) -> Bool {
  replica.standing is :stored
    and replica.latest is some(reading)
    and is_right(file, reading.finding)
}

pub spec fn is_suspect(file: File, replica: Replica) -> Bool {
  replica.standing is :stored
    and replica.latest is not none
    and not is_good(file, replica)
    and not failed_twice(file, replica)
}

pub spec fn failed_twice(file: File, replica: Replica) -> Bool {
  replica.latest is some(latest)
    and replica.previous is some(previous)
    and not is_right(file, latest.finding)
    and not is_right(file, previous)
}

pub spec fn is_damaged(file: File, replica: Replica) -> Bool {
  replica.standing is :stored and failed_twice(file, replica)
}

pub spec fn is_recently_good(file: File, replica: Replica, now: Moment) -> Bool {
  is_good(file, replica)
    and replica.latest is some(reading)
    and reading.at <= now < reading.at + 168h
}

// Whether a copy can be relied on, as a source or as a replacement. README.md calls this passed.
pub spec fn is_reliable(file: File, replica: Replica, now: Moment) -> Bool {
  is_recently_good(file, replica, now) and not replica.needs_recheck
}

pub spec fn is_overdue(replica: Replica, now: Moment) -> Bool {
  replica.standing is :stored
    and replica.latest is some(reading)
    and not (-24h <= now - reading.at < 24h * 97)
}

// ## Locations

pub spec fn is_stored_at(replica: Replica, site: Str) -> Bool {
  replica.standing is :stored and replica.site == site
}

// Whether a copy that's neither discarded nor written off is here.
pub spec fn is_at(replica: Replica, site: Str, location: Str) -> Bool {
  replica.standing is :stored | :released and replica.site == site and replica.location == location
}

pub spec fn holds_place(file: File, site: Str, location: Str) -> Bool {
  any replica in file.replicas { is_at(replica, site, location) }
}

// ## Witnesses

pub spec fn is_doubtful(file: File, number: Size) -> Bool {
  not (file.replicas.get(number) is some(replica) and is_good(file, replica))
}

// A copy counts as its own descendant.
pub spec fn descends_from(file: File, number: Size, ancestor: Size) -> Bool {
  decreases number
  claim if result { ancestor <= number }

  number == ancestor
    or (file.replicas.get(number)?.source is some(source)
      and source < number
      and descends_from(file, source, ancestor))
}

pub spec fn share_a_doubtful_source(file: File, one: Size, another: Size) -> Bool {
  any source in 0..file.replicas.size {
    is_doubtful(file, source)
      and descends_from(file, one, source)
      and descends_from(file, another, source)
  }
}

// Whether this copy is evidence for the checksum, by its latest reading or by an earlier wrong one.
pub spec fn speaks_for(file: File, number: Size, checksum: Checksum) -> Bool {
  file.replicas.get(number) is some(replica)
    and replica.standing is :stored | :released
    and (replica.latest?.finding == Finding.checksum(checksum) or replica.dissent.has(checksum))
    and replica.overruled != checksum
}

// Of the copies that speak for a checksum and share a doubtful source, only the first counts.
pub spec fn adds_a_witness(file: File, number: Size, checksum: Checksum) -> Bool {
  speaks_for(file, number, checksum) and every earlier in 0..number {
    not (speaks_for(file, earlier, checksum) and share_a_doubtful_source(file, earlier, number))
  }
}

pub spec fn copy_witnesses(file: File, checksum: Checksum) -> Int {
  range_list(0, file.replicas.size).count(number => adds_a_witness(file, number, checksum))
}

pub spec fn record_gives(file: File, checksum: Checksum) -> Bool {
  checksum == file.deposited or checksum == right_checksum(file)
}

pub spec fn witness_count(file: File, checksum: Checksum) -> Int {
  copy_witnesses(file, checksum) + if record_gives(file, checksum) { 1 } else { 0 }
}

// ## Disputes

// Whether a copy speaks for this checksum, and it isn't the accepted one.
pub spec fn is_rival(file: File, checksum: Checksum) -> Bool {
  checksum != right_checksum(file)
    and any number in 0..file.replicas.size { speaks_for(file, number, checksum) }
}

spec fn has_kept_conflict(file: File, checksum: Checksum) -> Bool {
  any conflict in file.conflicts { conflict.checksum == checksum }
}

// Whether a copy gives this wrong checksum, and independent witnesses agree on it, or did so in a
// conflict that has been kept.
pub spec fn is_disputed(file: File, checksum: Checksum) -> Bool {
  is_rival(file, checksum)
    and (witness_count(file, checksum) >= 2 or has_kept_conflict(file, checksum))
}

// Whether no conflict has been kept, some copy is good, and any other checksum that a copy speaks
// for has just one witness, who is outnumbered.
pub spec fn is_undisputed(file: File) -> Bool {
  has_good_copy = any replica in file.replicas { is_good(file, replica) }
  file.conflicts.is_empty() and has_good_copy and every other: Checksum {
    if is_rival(file, other) {
      witness_count(file, other) <= 1
        and witness_count(file, other) < witness_count(file, right_checksum(file))
    }
  }
}

// Whether a dispute has ended, and left a copy to be replaced or discarded.
pub spec fn lifts_a_hold(before: File, after: File) -> Bool {
  not is_undisputed(before) and is_undisputed(after) and any replica in after.replicas {
    is_damaged(after, replica) or replica.standing is :released
  }
}

// Whether each copy still speaks for every wrong checksum that it did, unless it now reads right
// or is discarded.
pub spec fn keeps_dissent(before: File, after: File) -> Bool {
  every number, replica in after.replicas {
    reads_right = replica.latest is some(reading) and is_right(after, reading.finding)
    reads_right or replica.standing is :discarded or every checksum: Checksum {
      if checksum != right_checksum(before) and speaks_for(before, number, checksum) {
        speaks_for(after, number, checksum)
      }
    }
  }
}

// ## Rechecks

// A copy once it's waiting for a recheck, which the order that it has now won't meet.
pub spec fn questioned(replica: Replica) -> Replica {
  Replica { ..replica, needs_recheck: true, early_order: replica.order?.id }
}

pub spec fn is_at_most_questioned(was: Replica, replica: Replica) -> Bool {
  replica == was or replica == questioned(was)
}

// Whether all that has changed is that some copies are to be read again.
pub spec fn only_questions(before: File, after: File) -> Bool {
  after == File { ..before, replicas: after.replicas }
    and after.replicas.size == before.replicas.size
    and every number in 0..before.replicas.size {
      is_at_most_questioned(before.replicas[number], after.replicas[number])
    }
}

// Whether each suspect or damaged copy at the site's other locations waits for a reading that has
// yet to be ordered.
pub spec fn damage_is_in_question(file: File, site: Str, location: Str) -> Bool {
  every other in file.replicas {
    has_failed = is_suspect(file, other) or is_damaged(file, other)
    if has_failed and other.site == site and other.location != location {
      other == questioned(other)
    }
  }
}

// ## A file's status

// Whether the file has a copy, and each one that's neither discarded nor written off is good.
pub spec fn is_intact(file: File) -> Bool {
  (any replica in file.replicas { is_good(file, replica) }) and every replica in file.replicas {
    is_good(file, replica) or replica.standing is :discarded | :written_off
  }
}

// A site is counted once, at the first copy that it ever had.
pub spec fn is_first_at_site(file: File, number: Size) -> Bool {
  file.replicas.get(number) is some(replica)
    and every earlier in 0..number { file.replicas[earlier].site != replica.site }
}

// How many sites have a good copy, and aren't retiring.
pub spec fn good_sites(file: File, policy: Policy) -> Int {
  range_list(0, file.replicas.size).count(number => {
    site = file.replicas[number].site
    is_first_at_site(file, number)
      and not policy.retiring.has(site)
      and any replica in file.replicas { replica.site == site and is_good(file, replica) }
  })
}

// Whether a status is `sound`, `short` or `overdue` just when it should be.
pub spec fn shows_health(status: Str, file: File, policy: Policy, now: Moment) -> Bool {
  is_late = any replica in file.replicas { is_overdue(replica, now) }
  has_enough_sites = good_sites(file, policy) >= policy.min_sites
  (status == "sound") == (is_intact(file) and not is_late and has_enough_sites)
    and (status == "short") == (is_intact(file) and not is_late and not has_enough_sites)
    and (status == "overdue") == (is_intact(file) and is_late)
}

// ## When a reading, a repair or a discard may be ordered

// Whether the evidence allows this work on a copy now.
pub spec fn is_justified(file: File, number: Size, task: Task, now: Moment) -> Bool {
  file.replicas.get(number) is some(replica)
    and replica.standing is :stored | :released
    and match task {
      :reread => true
      :repair(source) => file.replicas.get(source) is some(used)
        and is_reliable(file, used, now)
        and is_undisputed(file)
      :discard => (is_damaged(file, replica) or replica.standing is :released)
        and replica.placement is not :move_unconfirmed
        and is_replaced(file, number, now)
        and replica.latest is some(damage)
        and all_are_heard(file, damage.at, now)
        and deletes_no_stored_copy(file, number)
        and is_undisputed(file)
    }
}

// Whether the site of this copy keeps another that can be relied on.
pub spec fn is_replaced(file: File, number: Size, now: Moment) -> Bool {
  file.replicas.get(number) is some(doomed) and any other in 0..file.replicas.size {
    kept = file.replicas[other]
    other != number and kept.site == doomed.site and is_reliable(file, kept, now)
  }
}

// Whether every stored copy has either failed twice, or read right between a week before
// `damage_found` and a day from now, and none is waiting for a recheck.
pub spec fn all_are_heard(file: File, damage_found: Moment, now: Moment) -> Bool {
  every replica in file.replicas {
    if replica.standing is :stored {
      not replica.needs_recheck
        and replica.latest is some(reading)
        and (failed_twice(file, replica)
          or (is_right(file, reading.finding)
            and damage_found < reading.at + 168h
            and reading.at - now <= 24h))
    }
  }
}

// Whether deleting what's at this copy's location leaves the file's other stored copies alone.
pub spec fn deletes_no_stored_copy(file: File, number: Size) -> Bool {
  file.replicas.get(number) is some(doomed) and every other in 0..file.replicas.size {
    kept = file.replicas[other]
    if other != number and kept.standing is :stored {
      kept.site != doomed.site or kept.location != doomed.location
    }
  }
}

pub spec fn is_listable(file: File, number: Size, order: Order, now: Moment) -> Bool {
  now < order.issued + 24h and is_justified(file, number, order.task, now)
}

// Whether a copy may be given a new order to repair it.
pub spec fn is_repairable(file: File, replica: Replica) -> Bool {
  is_damaged(file, replica) and replica.expired_repairs < 3
}

// Whether this damaged copy is all that its site stores, and there's a source to repair it from.
pub spec fn needs_first_repair(file: File, number: Size, now: Moment) -> Bool {
  file.replicas.get(number) is some(replica)
    and is_repairable(file, replica)
    and not replica.needs_recheck
    and is_undisputed(file)
    and (any source in file.replicas { is_reliable(file, source, now) })
    and every other in 0..file.replicas.size {
      beside = file.replicas[other]
      other == number or beside.site != replica.site or beside.standing is not :stored
    }
}

// ## When a new copy may be ordered

// Whether a new copy may be made from the one with this number.
pub spec fn is_safe_source(file: File, source: Size, now: Moment) -> Bool {
  file.replicas.get(source) is some(used) and is_reliable(file, used, now) and is_undisputed(file)
}

// Whether all that the site stores is damaged, and that's three copies, or three repairs of the
// newest have expired.
pub spec fn has_given_up(file: File, site: Str) -> Bool {
  (every replica in file.replicas {
    if is_stored_at(replica, site) { failed_twice(file, replica) }
  })
    and file.replicas.last_where(replica => is_stored_at(replica, site)) is some(newest)
    and (newest.expired_repairs >= 3
      or file.replicas.count(replica => is_stored_at(replica, site)) >= 3)
}

pub spec fn keeps_a_copy(file: File, site: Str) -> Bool {
  (any replica in file.replicas { is_stored_at(replica, site) }) and not has_given_up(file, site)
}

// How many sites that aren't retiring keep a copy, or have an open order to make one.
pub spec fn covering_sites(file: File, policy: Policy) -> Int {
  keeping = range_list(0, file.replicas.size).count(number => {
    site = file.replicas[number].site
    is_first_at_site(file, number) and not policy.retiring.has(site) and keeps_a_copy(file, site)
  })

  keeping + file.copy_orders.count(order => {
    not policy.retiring.has(order.site) and not keeps_a_copy(file, order.site)
  })
}

// Whether the file lacks a copy, and this site is one that may make it.
pub spec fn needs_copy_at(file: File, site: Str, policy: Policy) -> Bool {
  covering_sites(file, policy) < policy.min_sites
    and policy.receiving.has(site)
    and file.missed_by.count(missed => missed == site) < 3
    and (every order in file.copy_orders { order.site != site })
    and every replica in file.replicas {
      replica.site != site or replica.standing is :discarded | :written_off
    }
}

// ## What giving an order changes

// Whether a copy had no order and has just been given one. Only a discard releases it.
pub spec fn is_given_order(before: Replica, after: Replica, now: Moment) -> Bool {
  before.order is none
    and after.order is some(order)
    and order.issued == now
    and after.standing == if order.task is :discard { Standing.released } else { before.standing }
}

// Whether all that has changed is the copies' orders, and that some damaged ones are released.
pub spec fn only_orders_differ(before: File, after: File) -> Bool {
  after.deposited == before.deposited
    and after.decided == before.decided
    and after.size == before.size
    and after.conflicts == before.conflicts
    and after.replicas.size == before.replicas.size
    and every number in 0..before.replicas.size {
      (was, replica) = (before.replicas[number], after.replicas[number])
      replica == Replica { ..was, order: replica.order, standing: replica.standing }
        and (replica.standing == was.standing
          or (is_damaged(before, was) and replica.standing is :released))
    }
}

// Whether all that has changed is that this site was given some orders, each of them justified.
pub spec fn only_gains_orders(before: File, after: File, site: Str, now: Moment) -> Bool {
  only_orders_differ(before, after)
    and only_gains_copy_orders(before, after, site, now)
    and every number in 0..before.replicas.size {
      (was, replica) = (before.replicas[number], after.replicas[number])
      replica == was
        or (replica.site == site
          and is_given_order(was, replica, now)
          and replica.order is some(order)
          and is_justified(after, number, order.task, now)
          and (order.task is not :repair(_) or is_repairable(after, replica)))
    }
}

spec fn only_gains_copy_orders(before: File, after: File, site: Str, now: Moment) -> Bool {
  (every order in before.copy_orders { after.copy_orders.has(order) })
    and every order in after.copy_orders {
      before.copy_orders.has(order)
        or (order.site == site and order.issued == now and is_safe_source(after, order.source, now))
    }
}

// ## Moves within a site

// Whether this site may delete one of the file's copies at any time.
pub spec fn awaits_discard_at(file: File, site: Str) -> Bool {
  any replica in file.replicas { replica.site == site and replica.standing is :released }
}

// Whether one copy has a new location, is waiting to be read and has no order to read it, and all
// else that has changed is that some others at its site are to be read again.
pub spec fn only_moves(before: File, after: File, moved: Size, location: Str) -> Bool {
  after == File { ..before, replicas: after.replicas }
    and after.replicas.size == before.replicas.size
    and every number in 0..before.replicas.size {
      (was, replica) = (before.replicas[number], after.replicas[number])
      if number == moved {
        order = if was.order?.task is some(:reread) { none } else { was.order }
        replica == Replica {
          ..questioned(was),
          location: replica.location,
          order,
          placement: :move_unconfirmed,
        } and replica.location == location
      } else {
        replica == was
          or (replica == questioned(was) and before.replicas.get(moved)?.site == was.site)
      }
    }
}

// Whether this is a copy's first right reading since its latest move.
pub spec fn confirms_move(file: File, replica: Replica, finding: Finding) -> Bool {
  replica.placement is :move_unconfirmed and is_right(file, finding)
}

// Whether a reading confirms a stored copy's move, or turns it good at any time after that.
pub spec fn turns_good_after_move(file: File, replica: Replica, finding: Finding) -> Bool {
  replica.standing is :stored and is_right(file, finding) and match replica.placement {
    :unmoved => false
    :move_unconfirmed => true
    :move_confirmed => not is_good(file, replica)
  }
}

// ## Withdrawals

pub spec fn is_settled(file: File, replica: Replica, now: Moment) -> Bool {
  is_good(file, replica) and not is_overdue(replica, now) and not replica.needs_recheck
}

// How many sites that aren't retiring have a good copy that's neither overdue nor waiting for a
// recheck.
pub spec fn settled_sites(file: File, policy: Policy, now: Moment) -> Int {
  range_list(0, file.replicas.size).count(number => {
    site = file.replicas[number].site
    is_first_at_site(file, number)
      and not policy.retiring.has(site)
      and any replica in file.replicas { replica.site == site and is_settled(file, replica, now) }
  })
}

// Whether a withdrawal may write off this site's copies of the file.
pub spec fn can_spare(file: File, site: Str, policy: Policy, now: Moment) -> Bool {
  is_undisputed(file)
    and (every replica in file.replicas {
      not is_suspect(file, replica)
        and not (replica.site == site and replica.order?.task is some(:discard))
    })
    and settled_sites(file, policy, now) >= policy.min_sites
    and any replica in file.replicas {
      not policy.retiring.has(replica.site) and is_reliable(file, replica, now)
    }
}

// Whether all that has changed is that some of this site's copies are written off.
pub spec fn only_loses_copies_at(before: File, after: File, site: Str) -> Bool {
  after == File { ..before, replicas: after.replicas, revision: after.revision }
    and after.replicas.size == before.replicas.size
    and every number in 0..before.replicas.size {
      (was, replica) = (before.replicas[number], after.replicas[number])
      order = if was.order?.task is some(:reread) { none } else { was.order }
      replica == was
        or (was.site == site
          and was.standing is :stored | :released
          and replica == Replica { ..was, standing: :written_off, order })
    }
}

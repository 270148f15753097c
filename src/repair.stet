// When a damaged copy may be replaced, from where, and when it may then be discarded.
import ./evidence
import ./file { File, Replica }
import ./schedule { is_dated_ahead, recent_for }
import ./terms { is_justified, is_repairable, needs_first_repair }

// When a good copy's reading stops being recent. It's none for a copy that can't be relied on.
fn trusted_until(file: File, replica: Replica) -> Moment? {
  latest = try replica.latest
  if file.condition(replica) is :good and not replica.needs_recheck {
    latest.at + recent_for
  } else {
    none
  }
}

// Whether a copy has passed, as README.md calls it. A reading from the future has no known age.
// There are some after the clock has been set back.
pub fn is_verified(file: File, replica: Replica, now: Moment) -> Bool {
  latest = replica.latest else return false
  trusted_until(file, replica) is some(until) and latest.at <= now < until
}

// A site that keeps spoiling its replacements would otherwise fill up with them.
const max_damaged_copies = 3

// One that can't write them at all would otherwise spend every day's limit on that.
const max_expired_repairs = 3

pub fn has_given_up(file: File, site: Str) -> Bool {
  file.has_only_damage_at(site)
    and file.replicas.last_where(replica => replica.is_stored_at(site)) is some(newest)
    and (newest.expired_repairs >= max_expired_repairs
      or file.replicas.count(replica => replica.is_stored_at(site)) >= max_damaged_copies)
}

// A site makes one replacement at a time, which is ordered on its newest copy.
fn needs_replacement(file: File, number: Size) -> Bool {
  site = file.replicas[number].site
  not file.replicas[number].needs_recheck
    and file.has_only_damage_at(site)
    and file.replicas.find_last_where(replica => replica.is_stored_at(site)) == number
    and not has_given_up(file, site)
}

// Returns the copy to repair this one from, if it may be repaired now.
pub fn source_for(file: File, number: Size, now: Moment) -> Size? {
  claim if result is some(source) {
    is_justified(file, number, :repair(source), now) and is_repairable(file, file.replicas[number])
  }

  claim if needs_first_repair(file, number, now) { result is not none }

  if not needs_replacement(file, number) or evidence.dispute(file) is not none { return none }
  best_source(file, now)
}

// Returns the copy that was verified most recently, if any can be relied on.
pub fn best_source(file: File, now: Moment) -> Size? {
  var best: Size? = none, best_at = Moment.epoch()
  for candidate, replica in file.replicas {
    latest = replica.latest else continue
    if is_verified(file, replica, now) and (best is none or latest.at > best_at) {
      best = candidate
      best_at = latest.at
    }
  }

  best
}

// Until when this copy may be repaired, if there's no dispute and nothing more is reported.
pub fn repairable_until(file: File, number: Size) -> Moment? {
  if not needs_replacement(file, number) { return none }
  file.replicas.filter_map(replica => trusted_until(file, replica)).max()
}

// Each order has a place of its own to write to, so a repair never overwrites anything.
pub fn replacement_location(order_id: Str) -> Text { "replacements/{order_id}" }

// Whether this copy may be discarded now.
pub fn may_discard(file: File, number: Size, now: Moment) -> Bool {
  claim result == is_justified(file, number, :discard, now)

  site = file.replicas[number].site
  is_condemned(file, number)
    and file.replicas.any(replica => replica.site == site and is_verified(file, replica, now))
    and not has_good_copy_dated_ahead(file, now)
    and evidence.dispute(file) is none
}

// Whether a good copy's reading is dated ahead. It may be of any age, so its site hasn't been
// heard.
pub fn has_good_copy_dated_ahead(file: File, now: Moment) -> Bool {
  file.replicas.any(replica => is_dated_ahead(replica, now) and file.condition(replica) is :good)
}

// Until when this copy may be discarded, given no dispute, no good copy dated ahead and no more
// reports.
pub fn discardable_until(file: File, number: Size) -> Moment? {
  if not is_condemned(file, number) { return none }
  site = file.replicas[number].site
  file.replicas
    .filter_map(replica => if replica.site == site { trusted_until(file, replica) } else { none })
    .max()
}

// Discarding can't be undone, so it waits for every copy that could still turn this into a tie.
// A move that's unconfirmed may have been mistyped, and name something else.
fn is_condemned(file: File, number: Size) -> Bool {
  damaged = file.replicas[number]
  found = damaged.latest else return false
  file.condition(damaged) is :damaged | :released
    and damaged.placement is not :move_unconfirmed
    and file.replicas.all(replica => has_been_heard(file, replica, found.at))
    and not shares_location(file, number)
}

// Whether another stored copy is at this one's location. Older saved data may have that, though
// only within a file.
fn shares_location(file: File, number: Size) -> Bool {
  own = file.replicas[number]
  any other in 0..file.replicas.size {
    replica = file.replicas[other]
    other != number and replica.is_stored_at(own.site) and replica.location == own.location
  }
}

fn has_been_heard(file: File, replica: Replica, damage_found: Moment) -> Bool {
  match file.condition(replica) {
    :unread | :suspect => false
    :good => trusted_until(file, replica) is some(until) and damage_found < until
    :damaged => not replica.needs_recheck
    :released | :discarded | :written_off => true
  }
}

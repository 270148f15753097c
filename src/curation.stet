// What a curator may do about a file's copies and their evidence.
import ./checksum { Checksum }
import ./conflicts
import ./evidence
import ./file { File, Replica }
import ./history { Move }
import ./lemmas
import ./site { Limits }
import ./state { State }
import ./terms {
  awaits_discard_at, is_at_most_questioned, is_undisputed, lifts_a_hold, only_moves, only_questions,
  questioned, witness_count,
}

pub type Refusal =
  | evidence_changed
  | nothing_to_decide
  | no_such_copy
  | discard_pending
  | decision_needed
  | no_such_source
  | file_too_large
  | site_has_copy
  | site_has_order
  | too_many_copies
  | location_has_copy
  | location_has_order

const max_copies = 30

// Adds a copy that a site with these limits already holds. Follow it with `refuse_if_taken`.
pub fn register(
  edit file: File,
  site: Str,
  limits: Limits,
  location: Str,
  source: Size?,
  now: Moment,
) {
  if source is some(number) and number >= file.replicas.size { fail Refusal.no_such_source }
  if file.size > limits.daily_bytes { fail Refusal.file_too_large }

  // A copy that's added beside a damaged one is its replacement.
  if not file.has_only_damage_at(site) { fail Refusal.site_has_copy }
  if file.copy_orders.any(order => order.site == site and now < order.expires()) {
    fail Refusal.site_has_order
  }

  if file.replicas.count(replica => replica.is_present()) >= max_copies {
    fail Refusal.too_many_copies
  }

  file.replicas.push(Replica { site, location, source, added: now, origin: :registered })
}

// Refuses a location that any file has a copy at, or an open order to write to. This is the last
// test of a registration or a move, since their other refusals come first.
pub fn refuse_if_taken(state: State, site: Str, location: Str, now: Moment) {
  if state.has_copy_at(site, location) { fail Refusal.location_has_copy }
  if state.is_write_target(site, location, now) { fail Refusal.location_has_order }
}

// Makes `chosen` the accepted checksum, and sets aside the readings that contradict it. `revision`
// is the one that the curator saw, so that no reading is set aside unseen.
pub fn decide(edit file: File, chosen: Checksum, revision: Int) {
  claim if fails {
    file == old file
  } else {
    revision == (old file).revision and file.decided == chosen
  }

  // A decision ends the dispute, and leaves a good copy to repair from.
  claim if succeeds { is_undisputed(file) }

  // It changes nothing of a copy but what's set aside, and whether it's read again.
  claim file.replicas.size == (old file).replicas.size and every number in 0..file.replicas.size {
    (was, replica) = ((old file).replicas[number], file.replicas[number])
    replica == was
      or is_at_most_questioned(
        Replica { ..was, overruled: replica.overruled, dissent: [] },
        replica,
      )
  }

  if revision != file.revision { fail Refusal.evidence_changed }

  // Until damage is confirmed, a second reading may still settle it.
  if not file.has_damage() { fail Refusal.nothing_to_decide }
  if not leaves_a_good_copy(file, chosen) { fail Refusal.no_such_copy }

  changes_checksum = chosen != file.accepted()
  file.decided = chosen
  file.conflicts = []
  for number in 0..file.replicas.size { set_aside_dissent(edit file.replicas[number], chosen) }

  // Under a new checksum, every good copy has just turned good. Under the same one, none has.
  if changes_checksum { question_beside_good_copies(edit file) }
}

// Repairs need a source. A released copy won't do, since it may be gone already.
fn leaves_a_good_copy(file: File, chosen: Checksum) -> Bool {
  file.replicas.any(replica => replica.standing is :stored and replica.checksum() == chosen)
}

// A copy's earlier wrong checksums are forgotten. Its latest is remembered as overruled, so that
// reading the same damage again doesn't reopen the case.
fn set_aside_dissent(edit replica: Replica, chosen: Checksum) {
  found = replica.checksum()
  replica.overruled = if found == chosen { none } else { found }
  replica.dissent = []
}

fn question_beside_good_copies(edit file: File) {
  claim only_questions(old file, file)

  for number in 0..file.replicas.size {
    if file.condition(file.replicas[number]) is :good { file.question_failed_beside(number) }
  }
}

// Has every copy read again. Until it has been, none is repaired, used as a source or discarded.
// Repairs and new copies that kept expiring are then tried again.
pub fn recheck(edit file: File) {
  claim file == File { ..old file, replicas: file.replicas, missed_by: [] }
  claim file.replicas.size == (old file).replicas.size and every number in 0..file.replicas.size {
    file.replicas[number]
      == Replica { ..questioned((old file).replicas[number]), expired_repairs: 0 }
  }

  for number in 0..file.replicas.size {
    file.replicas[number].question()
    file.replicas[number].expired_repairs = 0
  }

  file.missed_by = []
}

// Stops auditing a copy, as when its site has closed. Nobody is told to delete it.
pub fn write_off(edit file: File, number: Size) {
  // It never lets a repair or a discard go ahead that a dispute was holding up.
  claim if fails { file == old file } else { not lifts_a_hold(old file, file) }

  if not (file.replicas.get(number) is some(replica) and replica.is_present()) {
    fail Refusal.no_such_copy
  }

  // Its location is free afterward, and that order could then delete another copy.
  if file.replicas[number].order?.task is some(:discard) { fail Refusal.discard_pending }
  var after = file
  after.replicas[number].standing = :written_off
  after.conflicts = conflicts.still_witnessed(after, file.conflicts)

  // Its agent may still write a repair, so that order stays, just to keep its location taken.
  if after.replicas[number].order?.task is some(:reread) { after.replicas[number].order = none }

  // It would stop being a witness, and the copies that agreed with it could then be replaced.
  ends_dispute = evidence.dispute(file) is not none and evidence.dispute(after) is none
  if ends_dispute and after.has_damage() { fail Refusal.decision_needed }
  file = after
}

// Records that a copy is now at another location of its site, and has it read there. Returns none
// if that's where it was. Otherwise, follow it with `refuse_if_taken`.
pub fn move(edit file: File, number: Size, location: Str) -> Move? {
  claim succeeds
    == ((old file).replicas.get(number) is some(was)
      and was.standing is :stored | :released
      and (was.location == location or not awaits_discard_at(old file, was.site)))

  claim if succeeds {
    (result is none) == ((old file).replicas[number].location == location)
  }

  claim if succeeds and result is some(moved) {
    only_moves(old file, file, number, location)
      and moved.from == (old file).replicas[number].location
      and moved.to == location
  } else {
    file == old file
  }

  // The harm: moving a file about gives a checksum another witness, or costs it one.
  claim every checksum: Checksum {
    witness_count(file, checksum) == witness_count(old file, checksum)
  } by {
    lemmas.witnesses_stay(old file, file, checksum)
  }

  if not (file.replicas.get(number) is some(replica) and replica.is_present()) {
    fail Refusal.no_such_copy
  }

  Replica { site, location: from, .. } = copy file.replicas[number]
  if from == location { return none }

  // A released copy is never read again, so nothing would show what its discard had come to name.
  if file.replicas.any(other => other.site == site and other.standing is :released) {
    fail Refusal.discard_pending
  }

  if file.replicas[number].order?.task is some(:discard) { panic("its order has released it") }

  // Another of the file's copies may really be the place that this one has left, or has come to.
  file.question_lookalikes(site, from)
  file.question_lookalikes(site, location)
  file.replicas[number].move_to(location)
  Move { from, to: location }
}

// The work on one file: what each copy needs now, and what a report of it changes. An order for a
// copy that isn't there yet is in copying.stet.
import ./checksum { Checksum }
import ./conflicts
import ./copying
import ./evidence
import ./file { File, Finding, Order, Reading, Replica, Task }
import ./history { Event }
import ./lemmas
import ./older_data
import ./repair
import ./report { BadReport, Report }
import ./schedule
import ./terms {
  confirms_move, damage_is_in_question, holds_place, is_at_most_questioned, is_disputed,
  is_given_order, is_justified, is_listable, is_overdue, is_repairable, is_right, is_rival,
  is_undisputed, keeps_dissent, needs_first_repair, only_orders_differ, questioned,
  turns_good_after_move, witness_count,
}

// Returns the work that's needed on a copy, unless its site already has some. With
// `reads_early`, a reading doesn't wait for its usual date.
pub fn next_task(file: File, number: Size, now: Moment, reads_early: Bool) -> Task? {
  replica = file.replicas[number]
  if replica.order is not none { return none }
  if repair.may_discard(file, number, now) { return :discard }
  if repair.source_for(file, number, now) is some(source) { return :repair(source) }
  next = try schedule.next_reading(file, replica)
  if reads_early or next.due_as_of(now) <= now { :reread } else { none }
}

// Orders the work that's needed on a copy, if there is any.
pub fn issue(edit file: File, number: Size, id: Str, now: Moment, reads_early: Bool) -> Order? {
  require number < file.replicas.size
  spec was = (old file).replicas[number]
  claim if result is some(order) {
    order.id == id
      and file.replicas[number].order == order
      and is_given_order(was, file.replicas[number], now)
      and is_justified(old file, number, order.task, now)
      and is_justified(file, number, order.task, now)
  }

  claim if result?.task is some(:repair(_)) { is_repairable(old file, was) }
  claim only_orders_differ(old file, file)
  claim every other in 0..file.replicas.size {
    if other != number or result is none { file.replicas[other] == (old file).replicas[other] }
  }

  // A discard that's justified is never put off, and nor is the repair of a site's only copy.
  claim if was.order is none and is_justified(old file, number, :discard, now) {
    result?.task is some(:discard)
  }

  claim if was.order is none and needs_first_repair(old file, number, now) {
    result?.task is some(:repair(_))
  }

  // An overdue copy always has some work. Times are clamped at the end of their range.
  spec year_10000 = Moment.from_seconds(253_402_300_800)
  claim if was.order is none and is_overdue(was, now) and now < year_10000 { result is not none }

  order = Order { id, task: try next_task(file, number, now, reads_early), issued: now }
  file.replicas[number].order = order
  if order.task is :discard { file.replicas[number].standing = :released }
  proof lemmas.orders_stay_justified(old file, file, now)
  order
}

// Whether an open order may be shown to its agent again. The evidence may have changed since.
pub fn still_stands(file: File, number: Size, order: Order, now: Moment) -> Bool {
  claim result == is_listable(file, number, order, now)

  file.replicas[number].is_present() and now < order.expires() and match order.task {
    :reread => true
    :discard => repair.may_discard(file, number, now)
    :repair(source) =>
      evidence.dispute(file) is none and repair.is_verified(file, file.replicas[source], now)
  }
}

// Closes the site's open order with this id, whichever kind it is.
pub fn close(edit file: File, name: Str, site: Str, id: Str, report: Report, now: Moment) -> Event {
  if copying.find_order(file, site, id) is some(at) {
    return copying.complete(edit file, name, at, report, now)
  }

  number = file.replicas.find_where(replica => replica.site == site and replica.order?.id == id)
    else panic("an indexed order is there")

  complete(edit file, number, report, now)
}

// Closes the order on a copy, so that one reading can't be counted twice. A report is taken even
// if its order no longer stands, since it says what has already happened.
pub fn complete(edit file: File, number: Size, report: Report, now: Moment) -> Event {
  require number < file.replicas.size
  spec was = (old file).replicas[number]
  claim succeeds
    == (was.order is some(open) and now < open.issued + 24h and suits(report, open.task))
  claim if succeeds { records_report(old file, file, number, report) } else { file == old file }

  // More damage is no answer to a disagreement.
  claim keeps_dissent(old file, file)

  // The harm: a discard or another bad reading ends a dispute over a checksum that a copy gives.
  claim every checksum: Checksum {
    if is_disputed(old file, checksum)
        and is_rival(file, checksum)
        and not can_settle(old file, report, checksum) {
      is_disputed(file, checksum) and not is_undisputed(file)
    }
  }

  // A moved copy may be in a damaged one's place, so older readings of that say nothing now.
  claim if succeeds
      and report is :found(finding)
      and turns_good_after_move(old file, was, finding) {
    damage_is_in_question(file, was.site, was.location)
  }

  claim adds_no_twin(old file, file)

  counted = conflicts.counted(file)
  event = record_report(edit file, number, report, now)
  spec recorded = file
  file.conflicts = conflicts.to_keep(file, counted, number, report.checksum())
  prove every checksum: Checksum {
    witness_count(file, checksum) == witness_count(recorded, checksum)
  } by {
    lemmas.witnesses_stay(recorded, file, checksum)
  }

  event
}

// Makes the report's changes to the file's copies.
fn record_report(edit file: File, number: Size, report: Report, now: Moment) -> Event {
  require number < file.replicas.size
  spec was = (old file).replicas[number]
  claim if succeeds { records_report(old file, file, number, report) } else { file == old file }
  claim keeps_dissent(old file, file) and adds_no_twin(old file, file)
  claim if succeeds
      and report is :found(finding)
      and turns_good_after_move(old file, was, finding) {
    damage_is_in_question(file, was.site, was.location)
  }

  order = file.replicas[number].order else panic("only an open order is reported")
  if now >= order.expires() { fail BadReport.expired }
  event: Event = match (order.task, report) {
    (:reread, :found(finding)) => {
      record_reading(edit file, number, Reading { finding, at: order.issued })
      :reported(number, finding)
    }
    (:repair(source), :done) => {
      location = repair.replacement_location(order.id)
      site = file.replicas[number].site
      file.replicas[number].expired_repairs = 0
      written = Replica { site, location, source, added: now, origin: :repair }
      :replaced(file.add_written(written), order)
    }
    (:discard, :done) => {
      if file.replicas[number].standing is not :released { panic("its order has released it") }
      file.replicas[number].standing = :discarded
      Replica { site, location, .. } = file.replicas[number]
      older_data.question_copies_at(edit file, site, location)
      :discarded(number)
    }
    (:reread, :done) | (:repair(_) | :discard, :found(_)) => fail BadReport.wrong_kind
  }

  file.replicas[number].order = none
  event
}

// Whether no copy has been added where the file already had one.
spec fn adds_no_twin(before: File, after: File) -> Bool {
  every added in before.replicas.size..after.replicas.size {
    not holds_place(before, after.replicas[added].site, after.replicas[added].location)
  }
}

spec fn suits(report: Report, task: Task) -> Bool { (report is :found(_)) == (task is :reread) }

spec fn can_settle(file: File, report: Report, checksum: Checksum) -> Bool {
  report is :found(finding) and (is_right(file, finding) or finding == Finding.checksum(checksum))
}

// Whether the order is closed, just what was reported is recorded, and no other copy has changed
// except to be read again.
spec fn records_report(before: File, after: File, number: Size, report: Report) -> Bool {
  before.replicas.get(number) is some(was)
    and was.order is some(order)
    and after.replicas.get(number) is some(replica)
    and after.deposited == before.deposited
    and after.decided == before.decided
    and after.size == before.size
    and match (order.task, report) {
      (:reread, :found(finding)) => replica == Replica {
        ..was,
        latest: Reading { finding, at: order.issued },
        previous: was.latest?.finding,
        dissent: replica.dissent,
        needs_recheck: was.early_order == order.id,
        order: none,
        expired_repairs: if is_right(before, finding) { 0 } else { was.expired_repairs },
        placement: if confirms_move(before, was, finding) {
          :move_confirmed
        } else {
          was.placement
        },
      }
        and every checksum in replica.dissent {
          not is_right(before, finding)
            and (was.dissent.has(checksum) or was.latest?.finding == Finding.checksum(checksum))
        }
      (:discard, _) => was.standing is :released
        and replica == Replica { ..was, standing: :discarded, order: none }
      else => replica == Replica { ..was, order: none, expired_repairs: 0 }
        or replica == Replica { ..questioned(was), order: none, expired_repairs: 0 }
    }
    and before.replicas.size <= after.replicas.size <= before.replicas.size + 1
    and (every other in 0..before.replicas.size {
      other == number or is_at_most_questioned(before.replicas[other], after.replicas[other])
    })
    and every added in before.replicas.size..after.replicas.size {
      is_replacement(after.replicas[added], was.site, order)
    }
}

// Whether a new copy is unread, and is where this repair wrote, from the source that it named.
spec fn is_replacement(added: Replica, site: Str, order: Order) -> Bool {
  order.task is :repair(source)
    and added.source == source
    and added.site == site
    and added.location == "replacements/{order.id}"
    and added.origin is :repair
    and added.standing is :stored
    and added.latest is none
    and added.previous is none
    and added.dissent.is_empty()
    and added.overruled is none
    and added.order is none
}

fn record_reading(edit file: File, number: Size, reading: Reading) {
  is_first = file.replicas[number].latest is none
  was_good_here = file.condition(file.replicas[number]) is :good
    and file.replicas[number].placement is not :move_unconfirmed
  file.replicas[number].record(reading, file.accepted())
  is_good = file.condition(file.replicas[number]) is :good
  if is_good and not was_good_here { file.question_failed_beside(number) }

  // A copy that's bad from the start may have been made from a source that has decayed.
  source = file.replicas[number].source else return
  if is_first and not is_good { file.replicas[source].question() }
}

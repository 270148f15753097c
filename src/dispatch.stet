// Chooses a site's next work from all the files, within its daily limits.
import time
import server/saved_state { Tx }
import ./file { File, Order, Replica }
import ./lemmas
import ./orders
import ./schedule { Reason }
import ./site { ByteCount, Usage }
import ./state { State }
import ./status { open_case }
import ./terms { is_listable, only_gains_orders }

// How many files that don't fit in the rest of the day are passed over in each queue. The oldest
// stays at the head, and has first claim on tomorrow.
const lookahead = 500

pub data Assignment { file: Text, number: Size, order: Order }

pub fn hand_out(edit state: State, edit tx: Tx, site: Str, wanted: Size) -> List<Assignment> {
  claim stays_within_limits(old state, state) and takes_nothing_back(old state, state)
  claim only_gives_orders(old state, state, site, old tx.now)
  claim every assignment in result { is_open(state, assignment, site, old tx.now) }
  claim is_charged(old state, state, site, old tx.now, result)

  var assigned = List<Assignment>()
  for name in candidates(state, site, tx.now, wanted + lookahead) {
    invariant only_gives_orders(old state, state, site, tx.now)

    if assigned.size == wanted { break }
    var file = state.files.get(name) else panic("an indexed file is there")
    for number in 0..file.replicas.size {
      invariant every assignment in assigned { is_open(state, assignment, site, tx.now) }
      invariant is_charged(old state, state, site, tx.now, assigned)

      if file.replicas[number].site != site or assigned.size == wanted { continue }
      spec before = state
      assignment = assign(edit state, edit tx, site, name, edit file, number) else continue
      proof batches_join(old state, before, state, site, tx.now)
      prove bytes_of(before, assignment) == bytes_of(old state, assignment)
      assigned.push(assignment)
    }
  }

  assigned
}

// Orders the work that one copy needs, if it fits in its site's day.
fn assign(
  edit state: State,
  edit tx: Tx,
  site: Str,
  name: Str,
  edit file: File,
  number: Size,
) -> Assignment? {
  proved require state.files.row(name) == file
  proved require file.replicas.get(number) is some(replica) and replica.site == site
  claim state.files.row(name) == file and file.replicas.size == (old file).replicas.size
  claim tx.now == old tx.now
  claim if result is some(assignment) {
    stays_within_limits(old state, state)
      and takes_nothing_back(old state, state)
      and only_gives_orders(old state, state, site, tx.now)
      and is_open(state, assignment, site, tx.now)
      and is_charged(old state, state, site, tx.now, [assignment])
  } else {
    identical(state, old state)
  }

  task = try orders.next_task(file, number, tx.now)
  if task is not :discard and not charge(edit state, site, file.size, tx.now) { return none }
  order = orders.issue(edit file, number, tx.new_id(), tx.now) else panic("it has a task")
  state.save(edit tx, name, edit file, :ordered(number, order))
  proof lemmas.orders_stay_justified(old file, file, tx.now)
  Assignment { file: name, number, order }
}

// Whether all that has happened to the files is that this site was given some justified orders.
pub spec fn only_gives_orders(before: State, after: State, site: Str, now: Moment) -> Bool {
  every name: Text {
    match (before.files.row(name), after.files.row(name)) {
      (some(was), some(file)) => only_gains_orders(was, file, site, now)
      (was, file) => was is none and file is none
    }
  }
}

// Whether this order is saved on one of the site's copies, and is justified.
pub spec fn is_open(state: State, assignment: Assignment, site: Str, now: Moment) -> Bool {
  state.files.row(assignment.file) is some(file)
    and file.replicas.get(assignment.number) is some(replica)
    and replica.site == site
    and replica.order == assignment.order
    and is_listable(file, assignment.number, assignment.order, now)
}

// Whether the site's usage on this day has gone up by just the readings and repairs among these
// orders, and no other usage has changed.
pub spec fn is_charged(
  before: State,
  after: State,
  site: Str,
  now: Moment,
  orders_given: [Assignment],
) -> Bool {
  today = (site, time.date(now))
  was = before.usage.row(today) else Usage {}
  used = after.usage.row(today) else Usage {}
  used.files == was.files + orders_given.count(given => given.order.task is not :discard)
    and used.bytes == was.bytes + orders_given.sum(given => bytes_of(before, given))
    and every key: (Text, time.Date) {
      key == today or after.usage.row(key) == before.usage.row(key)
    }
}

pub spec fn bytes_of(state: State, given: Assignment) -> Int {
  if given.order.task is :discard { 0 } else { state.files.row(given.file)?.size else 0 }
}

proof fn batches_join(first: State, middle: State, last: State, site: Str, now: Moment) {
  require only_gives_orders(first, middle, site, now) and only_gives_orders(middle, last, site, now)
  claim only_gives_orders(first, last, site, now)
  claim every assignment: Assignment {
    if is_open(middle, assignment, site, now) { is_open(last, assignment, site, now) }
  }

  prove every name: Text {
    if first.files.row(name) is some(one) and last.files.row(name) is some(three) {
      only_gains_orders(one, three, site, now)
    }
  }

  prove every assignment: Assignment {
    if is_open(middle, assignment, site, now) { is_open(last, assignment, site, now) }
  } by {
    if middle.files.row(assignment.file) is some(b) and last.files.row(assignment.file) is some(c) {
      lemmas.orders_stay_justified(b, c, now)
    }
  }
}

pub spec fn stays_within_limits(before: State, after: State) -> Bool {
  identical(after.sites, before.sites) and every key: (Text, time.Date) {
    after.usage.row(key) == before.usage.row(key)
      or (after.usage.row(key) is some(used)
        and after.sites.row(key.0) is some(site)
        and used.bytes <= site.limits.daily_bytes
        and used.files <= site.limits.daily_files)
  }
}

// Whether no usage has gone down, and the history has only grown.
pub spec fn takes_nothing_back(before: State, after: State) -> Bool {
  (every day: (Text, time.Date) {
    if before.usage.row(day) is some(was) {
      after.usage.row(day) is some(used) and used.bytes >= was.bytes and used.files >= was.files
    }
  })
    and every key: (Text, Text) {
      before.history.row(key) is none or after.history.row(key) == before.history.row(key)
    }
}

// Counts a file against the site's day, or returns false if it doesn't fit.
fn charge(edit state: State, site: Str, size: ByteCount, now: Moment) -> Bool {
  row = state.sites.get(site) else panic("an agent's site is never removed")
  usage = state.usage_on(site, now).with_file(size, row.limits) else return false
  state.usage.put((site, time.date(now)), usage)
  true
}

// The files that have work for a site, with the most urgent first. Each reason's readings begin
// with the one that has been due longest, and end with those dated by a clock that ran ahead.
fn candidates(state: State, site: Str, now: Moment, per_queue: Int) -> List<Text> {
  discards = state.files.all_by(it => it.discards).under(site).after((site, now))
  repairs = state.files.all_by(it => it.repairs).under(site).after((site, now))
  readings = Reason.all.flat_map(reason => {
    queue = state.files.all_by(it => it.readings).under((site, reason.name))
    due = queue.through((site, reason.name, now)).limit(per_queue).keys()
    misdated = queue.after((site, reason.name, now + schedule.longest_wait(reason)))
    due + misdated.limit(per_queue - due.size).keys()
  })

  discards.limit(per_queue).keys() + repairs.limit(per_queue).keys() + readings
}

// Drops a file's expired orders, so that their work can be ordered again. A written-off copy's
// repair is left alone, since it's closed already, and only says how long its location is taken.
pub fn drop_expired(edit state: State, edit tx: Tx, name: Str) {
  var file = state.files.get(name) else panic("an indexed file is there")
  spec original = file
  for number in 0..file.replicas.size {
    invariant state.files.row(name) == file
    invariant only_loses_expired_orders(original, file, tx.now)
    invariant every other: Text {
      other == name or state.files.row(other) == (old state).files.row(other)
    }

    order = file.replicas[number].order else continue
    if tx.now < order.expires() or not file.replicas[number].is_present() { continue }
    file.replicas[number].order = none
    if order.task is :repair(_) { count_expired_repair(edit file, number) }
    state.save(edit tx, name, edit file, :expired(number, order))
  }
}

// An expiry leaves the revision alone, unless it opens a case.
fn count_expired_repair(edit file: File, number: Size) {
  shown = open_case(file)
  file.replicas[number].expired_repairs += 1
  if open_case(file) != shown { file.revision += 1 }
}

spec fn only_loses_expired_orders(before: File, after: File, now: Moment) -> Bool {
  after == File { ..before, replicas: after.replicas, revision: after.revision }
    and after.replicas.size == before.replicas.size
    and every number in 0..before.replicas.size {
      (was, replica) = (before.replicas[number], after.replicas[number])
      replica == was
        or (replica == Replica { ..was, order: none, expired_repairs: replica.expired_repairs }
          and was.order is some(order)
          and now >= order.issued + 24h)
    }
}

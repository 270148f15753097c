// Chooses a site's next work from all the files, within its daily limits.
import time
import server/saved_state { Tx }
import server/store
import ./copying
import ./extra_readings
import ./file { CopyOrder, File, Order }
import ./lemmas
import ./orders
import ./policy { Policy }
import ./repair
import ./schedule { Reason }
import ./site { ByteCount, Usage }
import ./state { State }
import ./terms { is_listable, is_safe_source, only_gains_orders }

// How many files that don't fit in the rest of the day are passed over in each queue. The oldest
// stays at the head of its queue, but no room is kept for it.
const lookahead = 500

// An order is for the copy with this number, or for one that isn't there yet.
pub type Work = on_copy(Size, Order) | new_copy(CopyOrder)

pub data Assignment { file: Text, work: Work }

// The kinds of work, in the order that they're handed out.
type Stage = audit | new_copies | extra_readings

pub fn hand_out(edit state: State, edit tx: Tx, site: Str, wanted: Size) -> List<Assignment> {
  claim gives_just(old state, state, site, old tx.now, result)

  var assigned = List<Assignment>()
  policy = state.policy()
  for stage in Stage.all {
    // Each stage adds to a batch that's already justified and charged.
    invariant gives_just(old state, state, site, tx.now, assigned)

    if assigned.size == wanted { break }
    for name in candidates(state, site, stage, policy, tx.now, wanted + lookahead) {
      if assigned.size == wanted { break }
      var file = state.files.get(name) else panic("an indexed file is there")
      if stage is :new_copies {
        spec before = state
        assignment = assign_copy(edit state, edit tx, site, name, edit file, policy) else continue
        proof batch_grows(old state, before, state, site, tx.now, assigned, assignment)
        assigned.push(assignment)
        continue
      }

      for number in 0..file.replicas.size {
        if file.replicas[number].site != site or assigned.size == wanted { continue }
        reads_early = stage is :extra_readings
          and extra_readings.is_due(file, file.replicas[number], policy, tx.now)
        spec before = state
        assignment =
          assign(edit state, edit tx, site, name, edit file, number, reads_early) else continue
        proof batch_grows(old state, before, state, site, tx.now, assigned, assignment)
        assigned.push(assignment)
      }
    }
  }

  assigned
}

// Orders the work that one copy needs, if it fits in its site's day.
fn assign(
  edit state: State,
  edit tx: Tx,
  site: Str,
  name: Str,
  edit file: File,
  number: Size,
  reads_early: Bool,
) -> Assignment? {
  proved require state.files.row(name) == file
  proved require file.replicas.get(number) is some(replica) and replica.site == site
  claim state.files.row(name) == file and file.replicas.size == (old file).replicas.size
  claim tx.now == old tx.now
  claim if result is some(assignment) {
    gives_just(old state, state, site, tx.now, [assignment])
  } else {
    identical(state, old state)
  }

  task = try orders.next_task(file, number, tx.now, reads_early)
  if task is not :discard and not charge(edit state, site, file.size, tx.now) { return none }
  order =
    orders.issue(edit file, number, tx.new_id(), tx.now, reads_early) else panic("it has a task")
  state.save(edit tx, name, edit file, :ordered(number, order))
  proof lemmas.orders_stay_justified(old file, file, tx.now)
  Assignment { file: name, work: :on_copy(number, order) }
}

// Orders a new copy of a file, if it needs one at this site and that fits in the site's day.
fn assign_copy(
  edit state: State,
  edit tx: Tx,
  site: Str,
  name: Str,
  edit file: File,
  policy: Policy,
) -> Assignment? {
  proved require state.files.row(name) == file
  claim tx.now == old tx.now
  claim if result is some(assignment) {
    gives_just(old state, state, site, tx.now, [assignment])
  } else {
    identical(state, old state)
  }

  order = try copying.issue(edit file, site, policy, tx.new_id(), tx.now)
  if not charge(edit state, site, file.size, tx.now) { return none }
  state.save(edit tx, name, edit file, :copy_ordered(order))
  proof lemmas.orders_stay_justified(old file, file, tx.now)
  Assignment { file: name, work: :new_copy(order) }
}

// Whether the site was given these orders, and was charged for them within its limits.
spec fn gives_just(
  before: State,
  after: State,
  site: Str,
  now: Moment,
  given: [Assignment],
) -> Bool {
  stays_within_limits(before, after)
    and takes_nothing_back(before, after)
    and only_gives_orders(before, after, site, now)
    and (every assignment in given { is_open(after, assignment, site, now) })
    and is_charged(before, after, site, now, given)
}

// Whether all that has happened to the files is that this site was given some justified orders.
pub spec fn only_gives_orders(before: State, after: State, site: Str, now: Moment) -> Bool {
  every name: Text {
    match (before.files.row(name), after.files.row(name)) {
      (some(was), some(file)) => only_gains_orders(was, file, site, now)
      (was, file) => was is none and file is none
    }
  }
}

// Whether this order is saved as one of the site's, and is justified.
pub spec fn is_open(state: State, assignment: Assignment, site: Str, now: Moment) -> Bool {
  state.files.row(assignment.file) is some(file) and match assignment.work {
    :on_copy(number, order) => file.replicas.get(number) is some(replica)
      and replica.site == site
      and replica.order == order
      and is_listable(file, number, order, now)
    :new_copy(order) => file.copy_orders.has(order)
      and order.site == site
      and now < order.issued + 24h
      and is_safe_source(file, order.source, now)
  }
}

// Whether the site's usage on this day has gone up by just these orders, apart from the discards,
// and no other usage has changed.
pub spec fn is_charged(
  before: State,
  after: State,
  site: Str,
  now: Moment,
  orders_given: [Assignment],
) -> Bool {
  today = (site, time.date(now))
  was = before.usage.row(today) else Usage {}
  used = after.usage.row(today) else Usage {}
  used.files == was.files + orders_given.count(given => not is_discard(given))
    and used.bytes == was.bytes + orders_given.sum(given => bytes_of(before, given))
    and every key: (Text, time.Date) {
      key == today or after.usage.row(key) == before.usage.row(key)
    }
}

pub spec fn is_discard(given: Assignment) -> Bool {
  given.work is :on_copy(_, order) and order.task is :discard
}

pub spec fn bytes_of(state: State, given: Assignment) -> Int {
  if is_discard(given) { 0 } else { state.files.row(given.file)?.size else 0 }
}

proof fn batch_grows(
  first: State,
  middle: State,
  last: State,
  site: Str,
  now: Moment,
  given: [Assignment],
  next: Assignment,
) {
  require gives_just(first, middle, site, now, given)
    and gives_just(middle, last, site, now, [next])
  claim gives_just(first, last, site, now, given + [next])

  batches_join(first, middle, last, site, now)
  prove bytes_of(middle, next) == bytes_of(first, next)
}

proof fn batches_join(first: State, middle: State, last: State, site: Str, now: Moment) {
  require only_gives_orders(first, middle, site, now) and only_gives_orders(middle, last, site, now)
  claim only_gives_orders(first, last, site, now)
  claim every assignment: Assignment {
    if is_open(middle, assignment, site, now) { is_open(last, assignment, site, now) }
  }

  prove every name: Text {
    if first.files.row(name) is some(one) and last.files.row(name) is some(three) {
      only_gains_orders(one, three, site, now)
    }
  }

  prove every assignment: Assignment {
    if is_open(middle, assignment, site, now) { is_open(last, assignment, site, now) }
  } by {
    if middle.files.row(assignment.file) is some(b) and last.files.row(assignment.file) is some(c) {
      lemmas.orders_stay_justified(b, c, now)
    }
  }
}

pub spec fn stays_within_limits(before: State, after: State) -> Bool {
  identical(after.sites, before.sites) and every key: (Text, time.Date) {
    after.usage.row(key) == before.usage.row(key)
      or (after.usage.row(key) is some(used)
        and after.sites.row(key.0) is some(site)
        and used.bytes <= site.limits.daily_bytes
        and used.files <= site.limits.daily_files)
  }
}

// Whether no usage has gone down, and the history has only grown.
pub spec fn takes_nothing_back(before: State, after: State) -> Bool {
  (every day: (Text, time.Date) {
    if before.usage.row(day) is some(was) {
      after.usage.row(day) is some(used) and used.bytes >= was.bytes and used.files >= was.files
    }
  })
    and every key: (Text, Text) {
      before.history.row(key) is none or after.history.row(key) == before.history.row(key)
    }
}

// Counts a file against the site's day, or returns false if it doesn't fit.
fn charge(edit state: State, site: Str, size: ByteCount, now: Moment) -> Bool {
  row = state.sites.get(site) else panic("an agent's site is never removed")
  usage = state.usage_on(site, now).with_file(size, row.limits) else return false
  state.usage.put((site, time.date(now)), usage)
  true
}

// The files that may have this kind of work for a site, in the order that it's handed out.
fn candidates(
  state: State,
  site: Str,
  stage: Stage,
  policy: Policy,
  now: Moment,
  per_queue: Int,
) -> List<Text> {
  match stage {
    :audit => files_to_audit(state, site, now, per_queue)
    :new_copies if not policy.receiving.has(site) => []
    :new_copies => files_needing_sites(state, site, policy, now, per_queue, file => {
      copying.source_for(file, site, policy, now) is not none
    })
    :extra_readings => files_needing_sites(state, site, policy, now, per_queue, file => {
      file.replicas.any(replica => {
        replica.site == site
          and replica.order is none
          and extra_readings.is_due(file, replica, policy, now)
      })
    })
  }
}

// The first files by name that fit in the rest of the site's day, and that `has_work` picks. It
// only looks at those that have too few sites or a retiring one, so it costs nothing otherwise.
fn files_needing_sites(
  state: State,
  site: Str,
  policy: Policy,
  now: Moment,
  limit: Int,
  has_work: fn(File) -> Bool,
) -> List<Text> {
  row = state.sites.get(site) else panic("an agent's site is never removed")
  usage = state.usage_on(site, now)
  if usage.with_file(0, row.limits) is none { return [] }

  var walks = List<FileWalk>()
  if not policy.receiving.is_empty() {
    for count in 0..policy.min_sites {
      walks.push(state.files.all_with_key(it => it.coverage, count))
    }
  }

  for retiring in policy.retiring {
    walks.push(state.files.all_with_key(it => it.holders, retiring))
    walks.push(state.files.all_with_key(it => it.busy_sites, retiring))
  }

  var names = List<Text>()
  for walk in take walks {
    found = walk.page("", limit, (name, file) => {
      if usage.with_file(file.size, row.limits) is not none and has_work(file) {
        some(copy name)
      } else {
        none
      }
    })

    names.append(found.items)
  }

  names.sort()
  names.dedup()
  names.truncate(limit)
  names
}

type FileWalk = store.Iter<Text, File, store.InMemory, store.ByIndex<Text>>

// The files whose copies have work for a site, with the most urgent first. Each reason's readings
// begin with the one that has been due longest, and end with those dated by a clock that ran ahead.
fn files_to_audit(state: State, site: Str, now: Moment, per_queue: Int) -> List<Text> {
  repairs = state.files.all_by(it => it.repairs).under(site).after((site, now))
  readings = Reason.all.flat_map(reason => {
    queue = state.files.all_by(it => it.readings).under((site, reason.name))
    due = queue.through((site, reason.name, now)).limit(per_queue).keys()
    misdated = queue.after((site, reason.name, now + schedule.longest_wait(reason)))
    due + misdated.limit(per_queue - due.size).keys()
  })

  files_to_discard(state, site, now, per_queue) + repairs.limit(per_queue).keys() + readings
}

// The index can't tell which readings are dated ahead, and those files mustn't fill the queue.
fn files_to_discard(state: State, site: Str, now: Moment, limit: Int) -> List<Text> {
  var names = List<Text>()
  for row in state.files.all_by(it => it.discards).under(site).after((site, now)) {
    if names.size == limit { break }
    if not repair.has_good_copy_dated_ahead(row.value(), now) { names.push(row.key()) }
  }

  names
}

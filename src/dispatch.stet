// Chooses a site's next work from all the files, within its daily limits.
import time
import server/saved_state { Tx }
import ./file { Order }
import ./orders
import ./schedule { Reason }
import ./site { ByteCount }
import ./state { State }

// How many files that don't fit in the rest of the day are passed over in each queue. The oldest
// stays at the head, and has first claim on tomorrow.
const lookahead = 500

pub data Assignment { file: Text, number: Size, order: Order }

pub fn hand_out(edit state: State, edit tx: Tx, site: Str, wanted: Size) -> List<Assignment> {
  claim stays_within_limits(old state, state)

  var assigned = List<Assignment>()
  for name in candidates(state, site, tx.now, wanted + lookahead) {
    invariant stays_within_limits(old state, state)

    if assigned.size == wanted { break }
    var file = state.files.get(name) else panic("an indexed file is there")
    for number in 0..file.replicas.size {
      if file.replicas[number].site != site or assigned.size == wanted { continue }
      task = orders.next_task(file, number, tx.now) else continue
      if task is not :discard and not charge(edit state, site, file.size, tx.now) { continue }
      order = orders.issue(edit file, number, tx.new_id(), tx.now) else panic("it has a task")
      state.save(edit tx, name, edit file, :ordered(number, order))
      assigned.push(Assignment { file: name, number, order })
    }
  }

  assigned
}

spec fn stays_within_limits(before: State, after: State) -> Bool {
  identical(after.sites, before.sites) and every key: (Text, time.Date) {
    after.usage.row(key) == before.usage.row(key)
      or (after.usage.row(key) is some(used)
        and after.sites.row(key.0) is some(site)
        and used.bytes <= site.limits.daily_bytes
        and used.files <= site.limits.daily_files)
  }
}

// Counts a file against the site's day, or returns false if it doesn't fit.
fn charge(edit state: State, site: Str, size: ByteCount, now: Moment) -> Bool {
  row = state.sites.get(site) else panic("an agent's site is never removed")
  usage = state.usage_on(site, now).with_file(size, row.limits) else return false
  state.usage.put((site, time.date(now)), usage)
  true
}

// The files that have work for a site, with the most urgent first. Each reason's readings begin
// with the longest overdue.
fn candidates(state: State, site: Str, now: Moment, per_queue: Int) -> List<Text> {
  discards = state.files.all_by(it => it.discards).under(site).after((site, now))
  repairs = state.files.all_by(it => it.repairs).under(site).after((site, now))
  readings = Reason.all.flat_map(reason => {
    queue = state.files.all_by(it => it.readings).under((site, reason.name))
    queue.through((site, reason.name, now)).limit(per_queue).keys()
  })

  discards.limit(per_queue).keys() + repairs.limit(per_queue).keys() + readings
}

// Drops a file's expired orders, so that their work is ordered again. A written-off copy's repair
// is left alone, since it's closed already, and only says how long its location is taken.
pub fn drop_expired(edit state: State, edit tx: Tx, name: Str) {
  var file = state.files.get(name) else panic("an indexed file is there")
  for number in 0..file.replicas.size {
    order = file.replicas[number].order else continue
    if tx.now < order.expires() or not file.replicas[number].is_present() { continue }
    file.replicas[number].order = none
    state.save(edit tx, name, edit file, :expired(number, order))
  }
}

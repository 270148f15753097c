// These break each rule in `State.rules` on purpose. The routes never do, so nothing else would
// notice if one were weakened.
import ./file { Conflict, Placement, Reading, Replica, Standing, Task }
import ./samples {
  checksum_of, copy_order_for, file_of, finding_of, give_order, order_to, start, with_order,
}
import ./site { Limits }

const a_site = Site { limits: Limits { daily_bytes: 100, daily_files: 1 }, key_hash: "" }
const yesterday = start - 24h

// Returns whether the rules let the caller make this edit. Ids with a colon are agents'. The file
// and site0 are added to `settings`.
fn is_allowed(
  caller: Str,
  file: File,
  change: fn(edit State),
  now: Moment = start,
  settings: State = State {},
) -> Bool {
  var before = copy settings
  var tx = saved_state.fake_tx(caller, now, if caller.has(':') { 1 } else { 2 })
  before.sites.put("site0", a_site)
  before.usage.put(("site0", time.date(yesterday)), Usage { bytes: 50, files: 1 })
  before.files.put("f", file)
  before.history.put(("f", "1"), Entry { at: start, by: "marit", event: :deposited })
  var after = copy before
  change(edit after)
  saved_state.run_rules(before, after, edit tx)
  tx.broken_rule is none
}

fn may_edit(caller: Str, file: File, change: fn(edit File), now: Moment = start) -> Bool {
  is_allowed(caller, file, state => { _ = state.files.update("f", change) }, now)
}

// Makes an edit as the agent of site0, and charges the file to that site's day.
fn may_edit_charged(file: File, change: fn(edit File), now: Moment = start) -> Bool {
  is_allowed("site:site0", file, state => {
    _ = state.files.update("f", change)
    state.usage.put(("site0", time.date(now)), Usage { bytes: file.size, files: 1 })
  }, now)
}

fn may_order(task: Task, copies: Str, now: Moment = start, releases: Bool = true) -> Bool {
  may_edit_charged(file_of(copies), file => {
    give_order(edit file, 0, task, now)
    if not releases { file.replicas[0].standing = :stored }
  }, now)
}

test "a repair needs a recent good source, and no dispute" {
  expect may_order(:repair(1), "aa d")
  expect not may_order(:repair(1), "aa d", start + 168h)
  expect not may_order(:repair(1), each("aa ? d", "aa b d", "aa d aa", "a- d ab"))
}

test "a copy isn't replaced until it has failed twice" {
  expect not may_order(:repair(1), each("? d", "d d", "a d", "da d", "ad d"))
}

test "the descendants of one doubtful source are one dissenter, and others are two" {
  expect may_order(
    :repair(1),
    each("aa d aa<0 aa<0 aa<2", "aa d ? bb<2 bb<2", "aa d d<0 bb<2 bb<2"),
  )
  expect not may_order(:repair(1), each("aa d bb<1 bb<1", "aa d ? ? bb<2 bb<3", "aa d d d aa"))
}

test "a discard needs two bad readings, a recent replacement at the site, and no dispute" {
  expect may_order(:discard, "aa d@0")
  expect not may_order(:discard, "aa d@0", start + 168h)
  expect not may_order(:discard, "aa d@0", releases: false)
  expect not may_order(:discard, each("aa d", "aa d ?@0", "da d@0", "dd d@0", "aa d@0 aa"))
}

fn order_discard(edit file: File) { give_order(edit file, 0, :discard) }

test "a moved copy isn't released until it has read right" {
  var file = file_of("aa d@0")
  placement = each(Placement.all)
  file.replicas[0].placement = placement
  expect may_edit("site:site0", file, order_discard) == (placement is not :move_unconfirmed)
}

test "nothing is released while a good copy's reading is dated more than a day ahead" {
  var file = file_of("aa d@0 d")
  lead = each(24h, 24h + 1ms)
  file.replicas[2].latest = Reading { finding: finding_of('d'), at: start + lead }
  expect may_edit("site:site0", file, order_discard) == (lead == 24h)
}

test "an order can't delete or write over another stored copy" {
  expect not may_order(:discard, each("aa d=0", "aa d@0 bb=0"))

  var file = file_of("aa d bb@0")
  expect may_edit_charged(file, order_repair)
  file.replicas[2].location = "replacements/1"
  expect not may_edit_charged(file, order_repair)
}

fn order_repair(edit file: File) { give_order(edit file, 0, :repair(1)) }

fn may_add(file: File, site: Str, location: Str, now: Moment = start) -> Bool {
  added = Replica { site, location, source: none, added: now }
  may_edit("marit", file, it => it.replicas.push(added), now)
}

test "a new copy can't go where another may still be" {
  var file = file_of("aa")
  standing = each(Standing.all)
  file.replicas[0].standing = standing
  expect may_add(file, "site0", "vault/0") == (standing is :discarded | :written_off)
  expect may_add(file, "site0", "vault/1") and may_add(file, "site1", "vault/0")
}

test "a new copy can't go where a repair may still write" {
  file = with_order("aa d", :repair(1))
  expect not may_add(file, "site0", "replacements/1", start + each(0s, 24h - 1ms))
  expect may_add(file, "site0", "replacements/1", start + 24h)
  expect may_add(file, "site0", "replacements/") and may_add(file, "site1", "replacements/1")
}

test "only a curator writes off a copy, and nobody skips its release" {
  expect may_edit("marit", file_of("d"), file => file.replicas[0].standing = :written_off)
  expect not may_edit("site:site0", file_of("d"), file => file.replicas[0].standing = :written_off)
  expect not may_edit("marit", file_of("aa d@0"), file => file.replicas[0].standing = :discarded)
}

fn may_write_off(copies: Str) -> Bool {
  may_edit("marit", file_of(copies), file => file.replicas[0].standing = :written_off)
}

test "a write-off can't end a dispute and leave a copy to be replaced" {
  expect not may_write_off(each("aa aa d", "a aa d", "aa aa d d", "a a d --"))
  expect may_write_off(each("aa", "d aa aa", "aa aa aa d", "aa a d", "aa bb d"))
}

test "a copy isn't written off while its site may delete it" {
  file = with_order("aa d@0", :discard)
  expect not may_edit("marit", file, it => it.replicas[0].standing = :written_off)
}

test "only a copy's own site is given an order, which starts then and replaces no other" {
  order = order_to(:reread, id: "2")
  expect may_edit_charged(file_of("?"), it => it.replicas[0].order = order)
  expect not may_edit_charged(with_order("?", :reread), it => it.replicas[0].order = order)
  expect not may_edit_charged(file_of("?"), it => it.replicas[0].order = order, start + 1ms)
  expect not is_allowed(each("site:site1", "marit"), file_of("?"), state => {
    _ = state.files.update("f", it => it.replicas[0].order = order)
    state.usage.put(("site0", time.date(start)), Usage { bytes: 100, files: 1 })
  })
}

test "an order to repair or discard is kept until its own site reports it, or it expires" {
  file = with_order("aa d", each(Task.repair(1), :discard))
  other = each("site:site1", "marit")
  expect may_edit("site:site0", file, it => it.replicas[0].order = none)
  expect not may_edit(other, file, it => it.replicas[0].order = none, start + 24h - 1ms)
  expect may_edit(other, file, it => {
    if it.replicas[0].order?.task is some(:repair(_)) { it.replicas[0].expired_repairs = 1 }
    it.replicas[0].order = none
  }, start + 24h)
}

test "an expired repair is counted, and after three there are no more" {
  held = with_order("aa d", :repair(1))
  expect not may_edit("marit", held, it => it.replicas[0].order = none, start + 24h)

  var file = file_of("aa d")
  count = each(2, 3)
  file.replicas[0].expired_repairs = count
  expect may_edit_charged(file, order_repair) == (count == 2)
  expect not may_edit(each("marit", "site:site0"), file, it => it.replicas[0].expired_repairs = 0)
}

test "only the site that was ordered to discard a copy says that it has" {
  var file = with_order("aa d@0", :discard)
  expect may_edit("site:site0", file, it => it.replicas[0].standing = :discarded)
  expect not may_edit(each("site:site1", "marit"), file, it => it.replicas[0].standing = :discarded)
  file.replicas[0].order = none
  expect not may_edit("site:site0", file, it => it.replicas[0].standing = :discarded)
}

test "a new copy starts out stored, and with no order" {
  fresh = Replica { site: "site0", location: "new", source: none, added: start }
  ordered = Replica { ..fresh, order: order_to(:reread) }
  released = Replica { ..fresh, standing: :released }
  added = each(fresh, ordered, released)
  allowed = is_allowed("marit", file_of("d"), state => {
    _ = state.files.update("f", it => it.replicas.push(added))
    state.usage.put(("site0", time.date(start)), Usage { bytes: 100, files: 1 })
  })

  expect allowed == (added == fresh)
}

fn may_replace(caller: Str, added: Replica) -> Bool {
  may_edit(caller, with_order("aa d", :repair(1)), file => {
    file.replicas[0].order = none
    file.replicas.push(added)
  })
}

test "an agent adds only the copy that it was ordered to write, with its true source" {
  ordered = Replica { site: "site0", location: "replacements/1", source: 1, added: start }
  expect may_replace("site:site0", ordered) and not may_replace("site:site1", ordered)
  expect not may_replace("site:site0", Replica { ..ordered, source: none })
  expect not may_replace("site:site0", Replica { ..ordered, location: "elsewhere" })
  expect not may_replace("site:site0", Replica { ..ordered, site: "site2" })
  expect not may_replace("site:site0", Replica { ..ordered, previous: :missing })
}

fn answer(edit file: File) {
  file.replicas[0].record(Reading { finding: finding_of('a'), at: start }, file.accepted())
  file.replicas[0].order = none
}

test "a reading comes from the copy's own site, in answer to an order" {
  ordered = with_order("d d", :reread)
  expect may_edit("site:site0", ordered, answer)
  expect not may_edit(each("site:site1", "marit"), ordered, answer)
  expect not may_edit("site:site0", file_of("d d"), answer)
}

test "a reading counts once, from when it was ordered, and nothing else meets a recheck" {
  var file = with_order("d d", :reread)
  expect not may_edit("site:site0", file, it => {
    for _ in 0..2 { answer(edit it) }
  })

  give_order(edit file, 0, :reread, start - 1h)
  expect not may_edit("site:site0", file, answer)

  file.replicas[1].needs_recheck = true
  expect not may_edit(each("site:site1", "marit"), file, it => it.replicas[1].needs_recheck = false)
}

test "a recheck isn't met by an order from before it" {
  var file = with_order("d", :reread)
  expect may_edit("marit", file, it => it.replicas[0].question())
  expect not may_edit("marit", file, it => it.replicas[0].needs_recheck = true)

  file.replicas[0].question()
  expect may_edit("site:site0", file, answer)
  expect not may_edit("marit", file, it => it.replicas[0].early_order = none)
  expect not may_edit("site:site0", file, it => {
    answer(edit it)
    it.replicas[0].needs_recheck = false
  })
}

// Has copy 0 read right, and perhaps puts copy 1 in question.
fn may_turn_good(file: File, questions: Bool) -> Bool {
  may_edit("site:site0", file, it => {
    it.replicas[0].record(Reading { finding: finding_of('d'), at: start }, it.accepted())
    it.replicas[0].order = none
    if questions { it.replicas[1].question() }
  })
}

test "a registered copy can't turn good without the damaged one beside it being put in question" {
  var file = with_order("? aa@0", :reread)
  file.replicas[0].origin = each(:registered, :repair)
  questions = each(true, false)
  expect may_turn_good(file, questions) == (questions or file.replicas[0].origin is :repair)
}

test "nor can a moved copy, unless it's good and has already read right there" {
  readings = each("?", "d", "db")
  var file = with_order("{readings} aa@0", :reread)
  file.replicas[0].placement = each(:move_unconfirmed, :move_confirmed)
  is_routine = readings == "d" and file.replicas[0].placement is :move_confirmed
  expect may_turn_good(file, true) and may_turn_good(file, false) == is_routine
}

test "a copy that disagrees stands by its checksum until it reads right" {
  letter: u8 = each('d', 'a', 'b', '-')
  allowed = may_edit("site:site0", with_order("aa d", :reread), file => {
    file.replicas[0].record(Reading { finding: finding_of(letter), at: start }, checksum_of('d'))
    file.replicas[0].dissent = []
    file.replicas[0].order = none
  })

  expect allowed == (letter is 'd' | 'a')
}

fn with_conflict(file: File) -> File {
  File { ..file, conflicts: [Conflict { checksum: checksum_of('a'), copies: [0] }] }
}

test "a kept conflict holds up a repair, a discard and a new copy" {
  expect not may_edit_charged(with_conflict(file_of("aa d")), order_repair)
  expect not may_edit("site:site0", with_conflict(file_of("aa d@0")), order_discard)
  expect not may_copy(with_conflict(file_of("d aa")))
}

test "a conflict is kept for just as long as a copy gives its checksum" {
  file = with_conflict(with_order("aa d", :reread))
  expect not may_edit(each("marit", "site:site0"), file, it => it.conflicts = [])

  letter: u8 = each('d', 'b', '-')
  is_dropped = each(true, false)
  allowed = may_edit("site:site0", file, it => {
    it.replicas[0].record(Reading { finding: finding_of(letter), at: start }, it.accepted())
    it.replicas[0].order = none
    if is_dropped { it.conflicts = [] }
  })

  expect allowed == (is_dropped == (letter == 'd'))
}

test "a copy is no witness for what it wasn't read as" {
  expect not may_edit(each("site:site0", "marit"), file_of("d"), file => {
    file.replicas[0].dissent.push(checksum_of('a'))
  })
}

test "only a curator sets a reading aside" {
  file = file_of("d aa")
  expect may_edit("marit", file, it => it.replicas[1].overruled = checksum_of('a'))
  expect not may_edit("site:site1", file, it => it.replicas[1].overruled = checksum_of('a'))
}

test "only a curator decides, and nobody rewrites a deposit, a lineage or the history" {
  file = file_of("d aa<0")
  expect may_edit("marit", file, it => it.decided = checksum_of('a'))
  expect not may_edit("site:site1", file, it => it.decided = checksum_of('a'))
  expect not may_edit("marit", file, it => it.deposited = checksum_of('a'))
  expect not may_edit("marit", file, it => it.replicas[1].source = none)
  expect not is_allowed("marit", file, state => state.files.remove("f"))
  expect not is_allowed("marit", file, state => state.history.remove(("f", "1")))
  expect not is_allowed("site:site0", file, state => state.files.put("g", file_of("")))
  expect not is_allowed("site:site0", file, state => state.sites.remove("site0"))
}

test "only a curator changes the policy" {
  expect is_allowed("marit", file_of(""), state => state.min_sites = 2)
  expect not is_allowed("site:site0", file_of(""), state => state.min_sites = 2)
}

fn may_use(bytes: u8, files: u8) -> Bool {
  is_allowed("site:site0", file_of(""), state => {
    state.usage.put(("site0", time.date(start)), Usage { bytes, files })
  })
}

test "a day's usage stays within the site's limits" {
  expect may_use(100, 1) and not may_use(101, 1) and not may_use(100, 2)
}

fn may_restate(bytes: u8, files: u8) -> Bool {
  is_allowed("marit", file_of(""), state => {
    state.usage.put(("site0", time.date(yesterday)), Usage { bytes, files })
  })
}

test "usage is never given back" {
  expect may_restate(51, 1) and not may_restate(49, 1) and not may_restate(50, 0)
  expect not is_allowed(
    "marit",
    file_of(""),
    it => it.usage.remove(("site0", time.date(yesterday))),
  )
}

// Orders a task on each of these copies, and records this usage for site0.
fn may_charge(task: Task, numbers: [Size], usage: Usage, day: Moment = start) -> Bool {
  is_allowed("site:site0", file_of("aa d bb@0"), state => {
    _ = state.files.update("f", file => {
      for number in numbers { give_order(edit file, number, task, id: "{number}") }
    })

    state.usage.put(("site0", time.date(day)), usage)
  })
}

test "each reading and repair is charged in full, on the day that it's ordered" {
  task = each(Task.reread, :repair(1))
  full = Usage { bytes: 100, files: 1 }
  expect may_charge(task, [0], full)
  expect not may_charge(task, [0], each(Usage { ..full, bytes: 99 }, Usage { ..full, files: 0 }))
  expect not may_charge(task, [0, 2], full)
  expect not may_charge(task, [0], full, start + 24h)
}

// The site "new" is receiving, "site1" is retiring, and two sites should keep each file.
fn may_copy(
  file: File,
  caller: Str = "site:new",
  mode: Mode = :receiving,
  charged: Usage = Usage { bytes: 100, files: 1 },
  now: Moment = start,
) -> Bool {
  var settings = State { min_sites: 2 }
  settings.sites.put("new", Site { ..a_site, key_hash: "new", mode })
  settings.sites.put("site1", Site { ..a_site, key_hash: "site1", mode: :retiring })
  is_allowed(caller, file, state => {
    _ = state.files.update("f", it => it.copy_orders.push(copy_order_for("new", now)))
    state.usage.put(("new", time.date(now)), charged)
  }, now, settings)
}

test "a new copy needs a recent good source, no dispute and a file that lacks one" {
  expect may_copy(file_of(each("d", "d d", "d aa", "d d aa bb@2 cc@2")))
  expect not may_copy(file_of(each("?", "a d", "d aa aa@1", "d d ?", "d d aa")))
  expect not may_copy(file_of("d"), now: start + 168h)
}

test "a new copy is ordered by a receiving site for itself, and is charged in full" {
  file = file_of("d")
  expect not may_copy(file, caller: "site:site0")
  expect not may_copy(file, mode: each(:holding, :retiring))
  expect not may_copy(file, charged: each(Usage { bytes: 99, files: 1 }, Usage { bytes: 100 }))
}

test "a site isn't ordered to make a second copy, or after three misses, or beside another order" {
  var holding = file_of("d d"), missed = file_of("d"), ordered = file_of("d")
  holding.replicas[1].site = "new"
  missed.missed_by = ["new", "new", "new"]
  ordered.copy_orders.push(copy_order_for(each("new", "other"), id: "0"))
  expect not may_copy(holding) and not may_copy(missed) and not may_copy(ordered)
}

fn with_copy_order() -> File {
  File { ..file_of("d"), copy_orders: [copy_order_for("new")] }
}

test "an order for a new copy is kept until its own site reports it, and is counted if it expires" {
  file = with_copy_order()
  expect may_edit("site:new", file, it => it.copy_orders = [])
  expect not may_edit(each("site:site0", "marit"), file, it => it.copy_orders = [])
  expect not may_edit("marit", file, it => it.copy_orders = [], start + 24h)
  expect may_edit(
    "marit",
    file,
    it => it = File { ..it, copy_orders: [], missed_by: ["new"] },
    start + 24h,
  )
  expect not may_edit(
    each("site:new", "marit"),
    File { ..file, missed_by: ["new"] },
    it => it.missed_by = [],
  )
}

test "only the copy that was ordered goes where that order writes" {
  ordered = Replica { site: "new", location: "copies/1/f", source: 0, added: start }
  added = each(ordered, Replica { ..ordered, source: none }, Replica { ..ordered, location: "f" })
  allowed = may_edit("site:new", with_copy_order(), file => {
    file.copy_orders = []
    file.replicas.push(added)
  })

  expect allowed == (added == ordered) and not may_add(with_copy_order(), "new", "copies/1/f")
}

const to_shelf = history.Move { from: "vault/0", to: "shelf" }

fn shelve(edit file: File) { file.replicas[0].move_to("shelf") }

// Makes an edit, and adds an event to the history of the file with this name.
fn may_move(
  file: File,
  change: fn(edit File),
  caller: Str = "marit",
  name: Str = "f",
  event: Event = :moved(0, to_shelf),
) -> Bool {
  is_allowed(caller, file, state => {
    _ = state.files.update("f", change)
    state.history.put((name, "2"), Entry { at: start, by: caller, event })
  })
}

test "only a curator moves a copy, and the file's history has just that move" {
  file = file_of("d d")
  expect may_move(file, shelve)
  expect not may_move(file, shelve, caller: "site:site0")
  expect not may_edit("marit", file, shelve) and not may_move(file, shelve, name: "g")
  expect not may_move(
    file,
    shelve,
    event: each(
      Event.recheck_requested,
      :moved(1, to_shelf),
      :moved(0, history.Move { ..to_shelf, from: "attic" }),
      :moved(0, history.Move { ..to_shelf, to: "attic" }),
    ),
  )
}

test "a moved copy waits to be read, and has no order for its old location" {
  expect not may_move(file_of("d"), file => {
    shelve(edit file)
    file.replicas[0].needs_recheck = false
  })

  expect may_move(with_order("aa d", each(Task.reread, :repair(1))), shelve)
  expect not may_move(with_order("aa d", each(Task.reread, :discard)), file => {
    file.replicas[0].location = "shelf"
    file.replicas[0].placement = :move_unconfirmed
    file.replicas[0].question()
  })
}

test "a copy can't move at a site that has a released one" {
  var file = file_of(each("d aa", "d aa@0"))
  file.replicas[1].standing = :released
  expect may_move(file, shelve) == (file.replicas[1].site == "site1")
}

test "nothing confirms a move but a right reading" {
  placement: Placement = each(:unmoved, :move_confirmed)
  expect not may_move(file_of("d"), file => {
    shelve(edit file)
    file.replicas[0].placement = placement
  })

  var moved = with_order("d", :reread)
  moved.replicas[0].placement = :move_unconfirmed
  expect not may_edit(
    each("marit", "site:site0"),
    moved,
    it => it.replicas[0].placement = placement,
  )
  expect not may_edit("site:site0", moved, file => {
    answer(edit file)
    file.replicas[0].placement = placement
  })
}

test "a copy can't move where another may still be" {
  var file = file_of("d aa@0")
  standing = each(Standing.all)
  file.replicas[1].location = "shelf"
  file.replicas[1].standing = standing
  expect may_move(file, shelve) == (standing is :discarded | :written_off)
}

test "a copy can't move where a repair may still write" {
  to = each("replacements/1", "replacements/2")
  event = Event.moved(0, history.Move { ..to_shelf, to })
  allowed = may_move(with_order("aa d", :repair(1)), it => it.replicas[0].move_to(to), event: event)
  expect allowed == (to == "replacements/2")
}

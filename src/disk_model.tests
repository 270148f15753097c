// A model of the sites' disks around the whole service, where files really decay and are really
// deleted. Agents are slow, lose reports and misread, and curators change their minds. Each step
// expects that no harm has been done. The tests that take those steps are in audit.tests.
import random
import time
import server/saved_state { Tx }
import ./checksum { Checksum }
import ./copying
import ./curation
import ./expiry
import ./file { File, Finding, Replica }
import ./instructions { OrderView, Place }
import ./orders
import ./paging { Wanted }
import ./policy { Policy }
import ./report { Report }
import ./samples { checksum_of, file_of, finding_of, start }
import ./site { Limits, Mode, Site }
import ./state { State }
import ./views { file_view }
import ./withdrawal

const limits = Limits { daily_bytes: 500, daily_files: 4 }

// A letter stands for a file's contents, as in samples.tests.
pub data Stored { contents: u8, last_read_as: u8? = none }

// An agent knows only its own site, and what it was told.
pub data Held { site: Text, told: OrderView }

pub type World {
  pub state: State = State {},
  pub now: Moment = start,
  pub sites: List<Text> = [],
  pub disks: Map<(Text, Text), Stored> = Map(),
  pub held: List<Held> = [],  // the orders that agents have taken, and not yet carried out
  closed: List<Text> = [],  // the orders that a withdrawal or a move closed, whose reports get 404
  ever_accepted: List<Checksum> = [checksum_of('d')],
  reads_ordered: Map<(Text, time.Date), Int> = Map(),
  pub cut_off: Text? = none,               // a site that can't reach any source
  lapsed_repairs: Map<Size, Int> = Map(),  // by copy, since its count last started

  // By order: the places at its site that had been seen to be right when it was given.
  grounds: Map<Text, List<(Text, Text)>> = Map(),

  // The copies that have to be read again, each with the orders that were given too early for that.
  pub doubts: Map<Size, List<Text>> = Map(),
}

pub fn World.new(copies: Str) -> World {
  var world = World {}
  file = file_of(copies)
  world.state.files.put("f", file)
  for replica in file.replicas {
    world.sites.push(replica.site)
    world.state.sites.put(replica.site, Site { limits, key_hash: replica.site })
    last_read_as = replica.checksum().map(found => found.hex[0])
    world.disks[(replica.site, replica.location)] = Stored { contents: 'd', last_read_as }
  }

  world
}

pub fn World.file(self) -> File {
  @state.files.get("f") else panic("the file is never removed")
}

// Makes a change as the server would, and expects it to pass the store's rules.
fn World.change(edit self, caller: Str, make: fn(edit State, edit Tx)) {
  var tx = saved_state.fake_tx(caller, @now, if caller.has(':') { 1 } else { 2 })
  (before, seen) = (copy @state, file_view("f", @file(), Policy {}, @now))
  make(edit @state, edit tx)
  saved_state.run_rules(before, @state, edit tx)
  expect tx.broken_rule is none

  // A decision names a revision, so that has to go up with anything that a curator is shown,
  // apart from what the settings add.
  shown = file_view("f", @file(), Policy {}, @now)
  expect shown == seen or shown.revision > seen.revision

  // The store never repeats an id, but two fake transactions in one millisecond can.
  @now += 1ms
}

// ## The disks, and what has been seen of them

// A disk, unlike the service, knows that two spellings can be one place. `link` leads to its top.
fn place_of(site: Str, location: Str) -> (Text, Text) {
  (site, location.trim_prefix("./").trim_prefix("link/"))
}

pub fn World.seen_right_at(self, site: Str) -> List<(Text, Text)> {
  @disks.filter_map((place, stored) => {
    is_right = @ever_accepted.has(checksum_of(try stored.last_read_as))
    if place.0 == site and is_right { some(place) } else { none }
  })
}

pub fn World.move_on_disk(edit self, site: Str, from: Str, to: Str) {
  if @disks.swap_remove(place_of(site, from)) is some(stored) {
    @disks[place_of(site, to)] = stored
  }

  // It's still the copy that was seen to be right, wherever it is now.
  for _, edit places in @grounds {
    for edit place in places {
      if place == place_of(site, from) { place = place_of(site, to) }
    }
  }
}

fn World.doubt(edit self, number: Size) { @doubts[number] = @held.map(held => held.told.id) }

// Whether an order copies from a copy that has yet to be read again, or deletes while there's one.
fn World.rests_on_doubt(self, told: OrderView) -> Bool {
  replicas = @file().replicas
  @doubts.any((number, _) => {
    replica = replicas[number]
    is_source = told.source == Place { site: replica.site, location: replica.location }
    replica.standing is :stored and (is_source or told.action == "discard")
  })
}

// ## Agents

pub fn World.ask(edit self, site: Str) {
  today = time.date(@now)
  var batch = List<OrderView>()
  @change(
    "site:{site}",
    (state, tx) => batch = instructions.new_orders(edit state, edit tx, site, 50),
  )
  for told in batch {
    if told.action != "discard" { @reads_ordered.increment((site, today)) }
    expect not @rests_on_doubt(told)
    if told.action == "repair" { expect (@lapsed_repairs.get(@copy_for(told)) else 0) < 3 }
    @grounds[told.id] = @seen_right_at(site)
    @held.push(Held { site, told })
  }

  expect (@reads_ordered.get((site, today)) else 0) <= limits.daily_files
}

pub fn World.is_listed(self, held: Held) -> Bool {
  listed = instructions.open_orders(@state, held.site, Wanted {}, @now)
  listed.items.any(told => told.id == held.told.id)
}

fn World.copy_for(self, told: OrderView) -> Size {
  @file().replicas.find_where(replica => replica.order?.id == told.id)
    else panic("an order is open until it expires")
}

// Does an order's work on the disks. Returns none if it can't be done.
fn World.carry_out(edit self, held: Held) -> Report? {
  place = place_of(held.site, held.told.location)
  match held.told.action {
    "read" => {
      edit stored = @disks.get(place) else return :found(:missing)
      stored.last_read_as = stored.contents
      :found(finding_of(stored.contents))
    }
    "repair" | "copy" => {
      if @cut_off == held.site { return none }
      source = held.told.source else panic("it has a source")
      original = try @disks.get(place_of(source.site, source.location))
      expect original.last_read_as is not none and not @disks.has(place)
      @disks[place] = Stored { contents: original.contents }
      :done
    }
    "discard" => {
      _ = @disks.swap_remove(place)

      // The harm: a deletion leaves its site without a copy that has been seen to be right. If that
      // copy has only failed since the order was given, all the service can do is stop listing it.
      expect not @seen_right_at(held.site).is_empty()
        or (@grounds[held.told.id].any(kept => @disks.has(kept)) and not @is_listed(held))

      :done
    }
    else => panic("there's no other action")
  }
}

pub type Diligence = honest | loses_report | misreads

pub fn World.work(edit self, index: Size, diligence: Diligence) {
  held = @held.remove(index)
  if @now >= held.told.expires { return }
  var report = @carry_out(held) else return
  if diligence is :loses_report or @closed.has(held.told.id) { return }
  if diligence is :misreads and report is :found(_) { report = :found(:unreadable) }

  var file = @file()
  if file.copy_orders.find_where(order => order.id == held.told.id) is some(at) {
    return @change("site:{held.site}", (state, tx) => {
      event = copying.complete(edit file, "f", at, report, tx.now)
      state.save(edit tx, "f", edit file, event)
    })
  }

  number = @copy_for(held.told)
  if report is :done or report == Report.found(:checksum(file.accepted())) {
    @lapsed_repairs[number] = 0
  }

  if report is :found(finding) {
    if @doubts.get(number)?.has(held.told.id) == false { _ = @doubts.swap_remove(number) }
    is_bad_from_the_start =
      file.replicas[number].latest is none and finding != Finding.checksum(file.accepted())
    if is_bad_from_the_start and file.replicas[number].source is some(source) { @doubt(source) }
  }

  @change("site:{held.site}", (state, tx) => {
    event = orders.complete(edit file, number, report, tx.now)
    state.save(edit tx, "f", edit file, event)
  })
}

pub fn World.work_honestly(edit self) {
  for site in copy @sites { @ask(site) }
  while not @held.is_empty() { @work(0, :honest) }
}

// ## Curators

pub fn World.decide_for(edit self, number: Size) {
  var file = @file()
  chosen = file.replicas[number].checksum() else return
  curation.decide(edit file, chosen, file.revision) catch _ { return }
  @ever_accepted.push(chosen)
  @change("marit", (state, tx) => state.save(edit tx, "f", edit file, :decided(chosen, "")))
}

pub fn World.recheck(edit self) {
  var file = @file()
  for number in 0..file.replicas.size { @doubt(number) }
  @lapsed_repairs = Map()
  curation.recheck(edit file)
  @change("marit", (state, tx) => state.save(edit tx, "f", edit file, :recheck_requested))
}

// Writes over site0's first copy, and registers that under another spelling.
pub fn World.restore_in_place(edit self, contents: u8) {
  @disks[("site0", "vault/0")] = Stored { contents }
  var file = @file()
  number = file.replicas.size
  file.replicas.push(Replica {
    site: "site0",
    location: "./vault/0",
    source: none,
    added: @now,
    origin: :registered,
  })

  @change("marit", (state, tx) => state.save(edit tx, "f", edit file, :registered(number)))
}

// Returns whether the service accepts this move.
pub fn World.record_move(edit self, number: Size, location: Str) -> Bool {
  var file = @file()
  was = file.replicas[number]
  curation.refuse_if_taken(@state, was.site, location, @now) catch _ { return false }
  moved = (curation.move(edit file, number, location) catch _ { none }) else return false
  seen = file_view("f", @file(), Policy {}, @now)
  @change("marit", (state, tx) => state.save(edit tx, "f", edit file, :moved(number, moved)))
  shown = file_view("f", @file(), Policy {}, @now)
  opens_case = seen.case is none and file.condition(was) is :damaged
  expect shown.evidence == seen.evidence
  expect if opens_case { shown.case == "move_unconfirmed" } else { shown.case == seen.case }

  @doubt(number)
  if was.order is some(order) and order.task is :reread { @closed.push(order.id) }
  true
}

pub fn World.move(edit self, number: Size, location: Str) {
  was = @file().replicas[number]
  if @record_move(number, location) { @move_on_disk(was.site, was.location, location) }
}

// Writes off each damaged copy whose move is unconfirmed, and has its site delete it by hand.
pub fn World.clear_unconfirmed_moves(edit self) {
  for number, replica in @file().replicas {
    var file = @file()
    if replica.placement is not :move_unconfirmed or file.condition(replica) is not :damaged {
      continue
    }

    curation.write_off(edit file, number)
    @change("marit", (state, tx) => state.save(edit tx, "f", edit file, :written_off(number, "")))
    _ = @disks.swap_remove(place_of(replica.site, replica.location))
  }
}

pub fn World.set_mode(edit self, site: Str, mode: Mode) {
  @sites.push_unique(copy site)
  @state.sites.put(site, Site { limits, key_hash: site, mode })
}

pub fn World.withdraw(edit self, site: Str) {
  before = @file()
  var count = 0
  @change("marit", (state, tx) => {
    count = withdrawal.withdraw(edit state, edit tx, site, "", 1) catch _ { 0 }
  })

  expect count == 0 or @sites.count(other => @can_count_on(other)) >= @state.min_sites
  for number, replica in before.replicas {
    if @file().replicas[number].standing is :written_off and replica.order is some(order) {
      @closed.push(order.id)
    }
  }
}

// Whether a site is staying, and the service has last heard that a copy there is right.
fn World.can_count_on(self, site: Str) -> Bool {
  file = @file()
  @state.sites.get(site)?.mode is not some(:retiring) and file.replicas.any(replica => {
    replica.is_stored_at(site) and replica.checksum() == file.accepted()
  })
}

// ## Time and chance

pub fn World.wait(edit self, duration: Duration) {
  @now += duration
  for number, replica in @file().replicas {
    if replica.order is some(order) and order.task is :repair(_) and @now >= order.issued + 24h {
      @lapsed_repairs.increment(number)
    }
  }

  @change("", (state, tx) => expiry.drop_expired(edit state, edit tx, "f"))
}

pub fn World.take_random_step(edit self, edit rng: random.Rng) {
  replicas = @file().replicas
  number = Size(rng.below(replicas.size))
  match rng.below(40) {
    0..=1 => {
      edit stored = @disks.get((replicas[number].site, replicas[number].location)) else return
      stored.contents = "aabc-".bytes[rng.below(5)]
    }
    2 => @decide_for(number)
    3..=6 => @wait([1h, 24h, 170h, 2160h][rng.below(4)])
    7..=22 => @ask(replicas[number].site)
    else => if not @held.is_empty() {
      diligence: Diligence = match rng.below(12) {
        0 => :loses_report
        1 => :misreads
        else => :honest
      }

      @work(Size(rng.below(@held.size)), diligence)
    }
  }
}

// Gives honest agents three weeks, once every copy has come due.
pub fn World.settle(edit self) {
  @wait(2160h)
  for _ in 0..21 {
    @work_honestly()
    @wait(24h)
  }
}

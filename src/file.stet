// A deposited file and all of its copies. A copy is a Replica here, since `copy` is a keyword.
import ./checksum { Checksum }
import ./older_data
import ./site { ByteCount }
import ./terms { damage_is_in_question, only_questions }

pub type Finding = checksum(Checksum) | missing | unreadable

// `at` is when the reading was ordered, which is the earliest that it can have been made.
pub data Reading { finding: Finding, at: Moment }

// A repair makes a new copy from the one with this number.
pub type Task = reread | repair(Size) | discard

// What the API calls a task.
pub fn Task.action(self) -> Str {
  match self {
    :reread => "read"
    :repair(_) => "repair"
    :discard => "discard"
  }
}

pub data Order { id: Text, task: Task, issued: Moment }

pub const order_lifetime = 24h

pub fn Order.expires(self) -> Moment { @issued + order_lifetime }

// An order for a site to make a copy where it has none, from the copy with the number `source`.
pub data CopyOrder { id: Text, site: Text, source: Size, issued: Moment }

pub fn CopyOrder.expires(self) -> Moment { @issued + order_lifetime }

// Each order has a place of its own to write to, so it never overwrites anything.
pub fn CopyOrder.location(self, file_name: Str) -> Text { "copies/{@id}/{file_name}" }

// A copy is released when it's first ordered to be discarded. It may be gone at any time after
// that, so it's never relied on again.
pub type Standing = stored | released | discarded | written_off

// Whether a curator registered a copy, or an order made it. Older saved data doesn't say.
pub type Origin = registered | repair | copy_order | unrecorded

// A copy's latest move is confirmed once it has read right at its new location. Older saved data
// has every copy as unmoved.
pub type Placement = unmoved | move_unconfirmed | move_confirmed

pub data Replica {
  site: Text,
  location: Text,
  source: Size?,  // the copy that it was made from, or none for the deposited medium itself
  added: Moment,
  standing: Standing = :stored,
  latest: Reading? = none,
  previous: Finding? = none,
  dissent: List<Checksum> = [],  // the wrong checksums of earlier readings, since it was last right
  needs_recheck: Bool = false,   // its latest reading has been put in question
  early_order: Text? = none,     // the order that was already open then, which can't answer that
  overruled: Checksum? = none,   // a checksum of its own that a curator has decided against
  order: Order? = none,          // the work that its site has been given, and hasn't reported yet
  expired_repairs: Int = 0,      // how many orders to repair it have expired in a row
  origin: Origin = :unrecorded,
  placement: Placement = :unmoved,
}

// Whether a curator gave its location, by registering or moving it.
fn Replica.is_placed_by_curator(self) -> Bool {
  @origin is :registered or @placement is not :unmoved or older_data.looks_placed_by_curator(self)
}

pub fn Replica.is_stored_at(self, site: Str) -> Bool { @standing is :stored and @site == site }

// Whether it may still be on its site's storage.
pub fn Replica.is_present(self) -> Bool { @standing is :stored | :released }

pub fn Replica.is_present_at(self, site: Str, location: Str) -> Bool {
  @is_present() and @site == site and @location == location
}

// The checksum of its latest reading, if that gave one.
pub fn Replica.checksum(self) -> Checksum? {
  if @latest?.finding is some(:checksum(found)) { found } else { none }
}

// A wrong checksum that independent witnesses agreed on, and the numbers of the copies that gave
// it.
pub data Conflict { checksum: Checksum, copies: List<Size> }

// A copy's number is its position in `replicas`. None is ever removed, so that its descendants
// keep their history.
pub data File {
  title: Text,
  size: ByteCount,
  deposited: Checksum,
  decided: Checksum? = none,  // by a curator, the last time that one did
  replicas: List<Replica> = [],
  revision: Int = 0,  // goes up whenever the evidence changes
  copy_orders: List<CopyOrder> = [],  // the open ones, and at most one for each site
  missed_by: List<Text> = [],  // a site, once for each of its copy orders that has expired in a row
  conflicts: List<Conflict> = [],  // those that still stand, after their witnesses fell to one
}
  where every number in 0..replicas.size {
    if replicas[number].source is some(source) { source < number }
  }

// The checksum that the copies ought to have.
pub fn File.accepted(self) -> Checksum { @decided else @deposited }

// A copy is suspect after one reading that disagrees with the record, and damaged after two in a
// row.
pub type Condition = unread | good | suspect | damaged | released | discarded | written_off

pub fn File.condition(self, replica: Replica) -> Condition {
  match replica.standing {
    :stored => {}
    :released => return :released
    :discarded => return :discarded
    :written_off => return :written_off
  }

  latest = replica.latest else return :unread
  if @agrees_with(latest.finding) { return :good }
  if replica.previous is some(previous) and not @agrees_with(previous) {
    :damaged
  } else {
    :suspect
  }
}

fn File.agrees_with(self, finding: Finding) -> Bool {
  finding is :checksum(found) and found == @accepted()
}

pub fn File.has_damage(self) -> Bool {
  @replicas.any(replica => @condition(replica) is :damaged | :released)
}

pub fn File.has_only_damage_at(self, site: Str) -> Bool {
  @replicas.all(replica => not replica.is_stored_at(site) or @condition(replica) is :damaged)
}

// Its latest checksum, and those that it still stands by from before.
pub fn Replica.checksums(self) -> List<Checksum> {
  if @checksum() is some(found) and not @dissent.has(found) { @dissent + [found] } else { @dissent }
}

// Further decay doesn't take back what a copy was seen to hold. Only a right reading does.
pub fn Replica.record(edit self, reading: Reading, accepted: Checksum) {
  if reading.finding == Finding.checksum(accepted) {
    @dissent = []
    @expired_repairs = 0
    if @placement is :move_unconfirmed { @placement = :move_confirmed }
  } else if @checksum() is some(found) and found != accepted {
    @dissent.push_unique(found)
  }

  @previous = @latest?.finding
  @latest = reading
  @needs_recheck = @order is some(order) and @early_order == order.id
}

// Has it read again. If its site holds an order, it may have made that reading already.
pub fn Replica.question(edit self) {
  @needs_recheck = true
  @early_order = @order?.id
}

// An order to read it is closed, since that names the old location. A repair writes elsewhere.
pub fn Replica.move_to(edit self, location: Str) {
  @location = location
  @placement = :move_unconfirmed
  @question()
  if @order?.task is some(:reread) { @order = none }
}

// Adds the copy that a repair or a `copy` order has written, and returns its number. If older data
// already has one at that location, that one stands for it, so a place never gets two records.
pub fn File.add_written(edit self, take written: Replica) -> Size {
  older_data.question_copies_at(edit self, written.site, written.location)
  found = @replicas.find_where(replica => replica.is_present_at(written.site, written.location))
  if found is some(number) { return number }
  @replicas.push(written)

  // allow(slow-guard): the lineage is checked on return, and a file has only a few copies
  @replicas.size - 1
}

// Call this when a copy turns good, or its move is confirmed. If a curator gave its location, it
// may be in the place of one of its site's failed copies, under another name, so those are read
// again. One with the same spelling needn't be, since it isn't discarded while the two share a
// location.
pub fn File.question_failed_beside(edit self, newly_good: Size) {
  claim only_questions(old self, self) and @replicas[newly_good] == (old self).replicas[newly_good]
  claim if @replicas[newly_good].placement is not :unmoved {
    damage_is_in_question(self, @replicas[newly_good].site, @replicas[newly_good].location)
  }

  if not @replicas[newly_good].is_placed_by_curator() { return }
  for number in 0..@replicas.size {
    (good, other) = (@replicas[newly_good], @replicas[number])
    if other.site != good.site or other.location == good.location { continue }
    if @condition(other) is :suspect | :damaged { @replicas[number].question() }
  }
}

// Has each of the site's copies read again that's at this location, or at one that looks the same.
pub fn File.question_lookalikes(edit self, site: Str, location: Str) {
  claim only_questions(old self, self)
  claim every number, replica in @replicas {
    replica.site == site or replica == (old self).replicas[number]
  }

  parts = path_parts(location)
  for number in 0..@replicas.size {
    replica = @replicas[number]
    if replica.is_stored_at(site) and path_parts(replica.location) == parts {
      @replicas[number].question()
    }
  }
}

// A location as a file system might take it. That's a guess, so it only ever causes a reading.
fn path_parts(location: Str) -> List<Text> {
  var parts = List<Text>()
  for name in location.split('/') {
    match name {
      "" | "." => {}
      ".." => { _ = parts.pop() }
      else => parts.push(name.lower_ascii())
    }
  }

  parts
}

expect path_parts(each("vault/f", "./vault/f", "/Vault//f", "shelf/../vault/f")) == ["vault", "f"]

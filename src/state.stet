// The stored data, and the rules that every change to it has to pass.
import error
import time
import server/saved_state { Tx }
import server/store
import ./access
import ./copying
import ./evidence
import ./file { File }
import ./history { Entry, Event }
import ./policy { MinSites, Policy }
import ./repair
import ./rules
import ./schedule
import ./site { Mode, Site, Usage }
import ./status { status_of }
import ./terms { holds_place, is_at }

pub data SiteIndexes { key_hash: store.Index<Text>, mode: store.Index<Text> }

pub SiteIndexes is store.Indexes<Text, Site> {
  fn add_keys(edit self, _name: Text, site: Site) {
    @key_hash.add_unique(site.key_hash)
    @mode.add(site.mode.name)
  }
}

// A key that has several parts begins with a site's name.
pub data FileIndexes {
  status: store.Index<Text>,
  holders: store.Index<Text>,  // the sites with stored or released copies, and how many
  locations: store.Index<(Text, Text)>,  // unique between files, but not within one
  write_targets: store.Index<(Text, Text, Moment)>,  // by location, and when the order expires
  sizes: store.Index<(Text, Int)>,
  readings: store.Index<(Text, Text, Moment)>,  // by reason, and when it's due
  repairs: store.Index<(Text, Moment)>,  // by when the last source goes stale
  discards: store.Index<(Text, Moment)>,  // by when the replacement goes stale
  coverage: store.Index<Int>,  // how many sites cover it, counting those that are retiring
  open_orders: store.Index<(Text, Text)>,
  busy_sites: store.Index<Text>,  // the sites that have an open order
  expiries: store.Due,
}

pub FileIndexes is store.Indexes<Text, File> {
  fn add_keys(edit self, name: Text, file: File) {
    claim every place: (Text, Text) {
      @locations.has(place) == ((old @locations).has(place) or holds_place(file, place.0, place.1))
    }

    @status.add(status_of(file).name)
    if file.replicas.any(replica => file.condition(replica) is :good) {
      @coverage.add(copying.covering_sites(file, Policy {}))
    }

    for order in file.copy_orders {
      @write_targets.add((order.site, order.location(name), order.expires()))
      @sizes.add((order.site, file.size))
      @open_orders.add_unique((order.site, order.id))
      @busy_sites.add(order.site)
      @expiries.add(order.expires())
    }

    may_mend = file.has_damage() and evidence.dispute(file) is none
    for number, replica in file.replicas {
      invariant every place: (Text, Text) {
        @locations.has(place)
          == ((old @locations).has(place)
            or any done in 0..number { is_at(file.replicas[done], place.0, place.1) })
      }

      if replica.order is some(order) and order.task is :repair(_) {
        @write_targets.add((replica.site, repair.replacement_location(order.id), order.expires()))
      }

      if not replica.is_present() { continue }
      @locations.add_unique((replica.site, replica.location))
      @holders.add_amount(replica.site, 1)
      @sizes.add((replica.site, file.size))
      if replica.order is some(order) {
        @open_orders.add_unique((replica.site, order.id))
        @busy_sites.add(replica.site)
        @expiries.add(order.expires())
        continue
      }

      if schedule.next_reading(file, replica) is some(next) {
        @readings.add((replica.site, next.reason.name, next.due))
      }

      if not may_mend { continue }
      if repair.discardable_until(file, number) is some(until) {
        @discards.add((replica.site, until))
      }

      if repair.repairable_until(file, number) is some(until) {
        @repairs.add((replica.site, until))
      }
    }
  }
}

pub type State {
  pub sites: store.Table<Text, Site, store.InMemory, SiteIndexes> = store.Table(),
  pub files: store.Table<Text, File, store.InMemory, FileIndexes> = store.Table(),
  pub usage: store.Table<(Text, time.Date), Usage> = store.Table(),  // by site and UTC day
  pub history: store.Table<(Text, Text), Entry, store.OnDisk> = store.Table(),  // by file and id
  pub min_sites: MinSites = 1,
}

pub State is store.Tables

pub const database = saved_state.Database<State>.new()

pub fn State.site_with_key(self, key_hash: Str) -> Text? {
  (name, _) = try @sites.find(it => it.key_hash, key_hash)
  name
}

pub fn State.policy(self) -> Policy {
  claim result.min_sites == @min_sites and every site: Text {
    result.receiving.has(site) == (@sites.row(site)?.mode is some(:receiving))
      and result.retiring.has(site) == (@sites.row(site)?.mode is some(:retiring))
  }

  Policy {
    min_sites: @min_sites,
    receiving: @sites.all_with_key(it => it.mode, Mode.receiving.name).keys(),
    retiring: @sites.all_with_key(it => it.mode, Mode.retiring.name).keys(),
  }
}

// Whether a copy of any file may still be here.
pub fn State.has_copy_at(self, site: Str, location: Str) -> Bool {
  claim result == is_occupied(self, site, location)

  @files.count_by(it => it.locations, (site, location)) > 0
}

pub spec fn is_occupied(state: State, site: Str, location: Str) -> Bool {
  any name: Text {
    state.files.row(name) is some(file) and holds_place(file, site, location)
  }
}

// Whether an agent may still act on an order to write here, for any file.
pub fn State.is_write_target(self, site: Str, location: Str, now: Moment) -> Bool {
  targets = @files.all_by(it => it.write_targets).under((site, location))
  targets.after((site, location, now)).count() > 0
}

// Saves a file, along with the event that changed it.
pub fn State.save(edit self, edit tx: Tx, name: Str, edit file: File, event: Event) {
  if event.changes_evidence() { file.revision += 1 }
  @files.put(name, file)
  @history.insert((name, tx.new_id()), Entry { at: tx.now, by: tx.user_id, event })
}

pub fn State.usage_on(self, site: Str, now: Moment) -> Usage {
  @usage.get((site, time.date(now))) else Usage {}
}

pub State is saved_state.Stored {
  fn check_caller(self, user: saved_state.AppUser, _now: Moment) {
    key_hash = user.key_hash else return
    if @site_with_key(key_hash) is none { fail error.new(401, code: "key_revoked") }
  }

  fn rules(before: State, after: State, edit tx: Tx) {
    // A new table won't compile until it's listed here.
    State { sites, files, usage, history, min_sites } = after

    only_curators = sites.all_changes(before.sites, (_, _, _) => access.is_curator(tx))
    tx.guard_rule("only a curator changes a site", only_curators)

    curator_sets_policy = min_sites == before.min_sites or access.is_curator(tx)
    tx.guard_rule("only a curator changes the policy", curator_sets_policy)

    curator_deposits = files.all_changes(before.files, (_, was, now) => {
      was is not none
        or (access.is_curator(tx) and now?.replicas.size == 0 and now?.copy_orders.size == 0)
    })

    tx.guard_rule("a curator makes a deposit record", curator_deposits)

    records_are_fixed = files.all_changes(before.files, (_, was, now) => match (was, now) {
      (none, _) => true
      (some(_), none) => false
      (some(earlier), some(later)) => rules.keeps_records(earlier, later)
    })

    kept_records = tx.keeps_rule("nobody rewrites a deposit record or a lineage", records_are_fixed)
    proved require kept_records

    curator_moves =
      access.is_curator(tx) or all_edits(before, after, (was, now) => rules.moves_nothing(was, now))

    tx.guard_rule("only a curator moves a copy", curator_moves)

    moves_on_record = all_named_edits(before, after, (name, was, now) => {
      rules.moves_are_recorded(was, now, event => {
        adds_entry(before, after, name, Entry { at: tx.now, by: tx.user_id, event })
      })
    })

    kept_moves_on_record = tx.keeps_rule("each move is in the file's history", moves_on_record)
    proved require kept_moves_on_record

    rereads_moved = all_edits(before, after, (was, now) => rules.moved_copies_are_reread(was, now))
    kept_rereads_moved =
      tx.keeps_rule("a moved copy is read again, and leaves no order behind", rereads_moved)
    proved require kept_rereads_moved

    moves_wait = all_edits(before, after, (was, now) => rules.moves_wait_for_discards(was, now))
    kept_moves_wait = tx.keeps_rule("no copy moves beside a released one", moves_wait)
    proved require kept_moves_wait

    confirmed = all_edits(before, after, (was, now) => rules.only_readings_confirm_moves(was, now))
    kept_confirmed = tx.keeps_rule("a move is unconfirmed until its copy reads right", confirmed)
    proved require kept_confirmed

    safe = all_edits(before, after, (was, now) => rules.orders_are_safe(was, now, tx.now))
    kept_safe =
      tx.keeps_rule("a repair or a discard needs a recent good copy, and no dispute", safe)
    proved require kept_safe

    safe_copies =
      all_edits(before, after, (was, now) => rules.copy_orders_are_safe(was, now, tx.now))
    kept_safe_copies =
      tx.keeps_rule("a new copy needs a recent good source, and no dispute", safe_copies)
    proved require kept_safe_copies

    needed_copies = all_edits(before, after, (was, now) => {
      now.copy_orders.is_empty() or rules.copy_orders_are_needed(was, now, after.policy())
    })

    tx.guard_rule("a new copy is only ordered for a file that lacks one", needed_copies)

    own_places = all_edits(before, after, (was, now) => {
      rules.arrivals_are_alone(was, now, replica => {
        after.is_write_target(replica.site, replica.location, tx.now)
      })
    })

    tx.guard_rule("a new or moved copy has its location to itself", own_places)

    spares_others = all_named_edits(before, after, (name, was, now) => {
      rules.orders_spare_other_copies(
        name,
        was,
        now,
        (site, location) => after.has_copy_at(site, location),
      )
    })

    tx.guard_rule("no order deletes or writes over another stored copy", spares_others)

    in_order = all_edits(before, after, (was, now) => rules.standings_are_in_order(was, now))
    kept_in_order =
      tx.keeps_rule("a copy is kept until it has failed twice, or is written off", in_order)
    proved require kept_in_order

    curator_writes_off = access.is_curator(tx)
      or all_edits(before, after, (was, now) => rules.writes_off_nothing(was, now))

    tx.guard_rule("only a curator writes off a copy", curator_writes_off)

    holds_stay = all_edits(before, after, (was, now) => {
      rules.writes_off_nothing(was, now) or not rules.lifts_a_hold(was, now)
    })

    kept_holds = tx.keeps_rule("a write-off doesn't end a dispute over a damaged copy", holds_stay)
    proved require kept_holds

    own_readings = all_edits(before, after, (was, now) => {
      rules.readings_are_ordered(was, now, access.acting_site(tx))
    })

    kept_own_readings =
      tx.keeps_rule("a reading answers an order to the copy's own site", own_readings)
    proved require kept_own_readings

    rereads = all_edits(before, after, (was, now) => rules.rereads_beside_new_passes(was, now))
    tx.guard_rule("damage is read again once a registered or moved copy passes beside it", rereads)

    own_orders = all_edits(before, after, (was, now) => {
      rules.orders_stay_with_their_site(was, now, access.acting_site(tx), tx.now)
    })

    kept_own_orders =
      tx.keeps_rule("only a copy's own site takes an order, or reports it done", own_orders)
    proved require kept_own_orders

    own_copy_orders = all_edits(before, after, (was, now) => {
      rules.copy_orders_stay_with_their_site(was, now, access.acting_site(tx), tx.now)
    })

    kept_own_copy_orders =
      tx.keeps_rule("only its own site takes or closes an order for a new copy", own_copy_orders)
    proved require kept_own_copy_orders

    counts_misses = all_edits(before, after, (was, now) => {
      rules.counts_missed_copies(was, now, access.is_curator(tx), tx.now)
    })

    tx.guard_rule("an expired order for a new copy is counted against its site", counts_misses)

    counts_expiries = all_edits(before, after, (was, now) => {
      rules.counts_expired_repairs(was, now, access.is_curator(tx), tx.now)
    })

    tx.guard_rule("an expired repair is counted until the count starts again", counts_expiries)

    own_copies = access.is_curator(tx) or all_named_edits(before, after, (name, was, now) => {
      rules.new_copies_are_ordered(name, was, now, access.acting_site(tx))
    })

    tx.guard_rule("a new copy comes from a curator, or from an order to its site", own_copies)

    curator_decides = access.is_curator(tx)
      or all_edits(before, after, (was, now) => rules.keeps_decision(was, now))

    tx.guard_rule(
      "only a curator changes the accepted checksum, or sets a reading aside",
      curator_decides,
    )

    keeps_dissent =
      access.is_curator(tx) or all_edits(before, after, (was, now) => rules.keeps_dissent(was, now))

    tx.guard_rule("a bad reading never takes a witness away", keeps_dissent)

    conflicts_last = all_edits(before, after, (was, now) => rules.conflicts_last(was, now))
    tx.guard_rule("a conflict is kept while a copy gives its checksum", conflicts_last)

    within_limits = usage.all_changes(before.usage, ((name, _), _, now) => {
      now is some(used)
        and sites.get(name) is some(site)
        and used.bytes <= site.limits.daily_bytes
        and used.files <= site.limits.daily_files
    })

    kept_within_limits = tx.keeps_rule("a site's work stays within its daily limits", within_limits)
    proved require kept_within_limits

    only_rises = usage.all_changes(before.usage, (_, was, now) => {
      now is some(used) and used.bytes >= (was?.bytes else 0) and used.files >= (was?.files else 0)
    })

    kept_only_rises = tx.keeps_rule("a day's usage never goes down", only_rises)
    proved require kept_only_rises

    is_charged = charges_new_work(before, after, tx.now)
    tx.guard_rule("each reading, repair and new copy is charged to its site's day", is_charged)

    history_is_fixed = history.all_old_rows(before.history, _ => false)
    kept_history = tx.keeps_rule("history is never rewritten", history_is_fixed)
    proved require kept_history
  }
}

// Whether `rule` holds of each file that a change has edited, as it was and as it is.
fn all_edits(before: State, after: State, rule: fn(File, File) -> Bool) -> Bool {
  all_named_edits(before, after, (_, was, now) => rule(was, now))
}

fn all_named_edits(before: State, after: State, rule: fn(Text, File, File) -> Bool) -> Bool {
  after.files.all_changes(before.files, (name, was, now) => match (was, now) {
    (some(earlier), some(later)) => rule(name, earlier, later)
    else => true
  })
}

// Whether a change has put this entry in a file's history.
fn adds_entry(before: State, after: State, name: Str, entry: Entry) -> Bool {
  not after.history.all_changes(before.history, (key, _, added) => key.0 != name or added != entry)
}

// Whether each site's usage today has gone up by just the work that a change has given it.
fn charges_new_work(before: State, after: State, now: Moment) -> Bool {
  var sizes = Map<Text, List<Int>>()
  _ = after.files.all_changes(before.files, (_, earlier, later) => {
    file = later else return true
    for site in rules.sites_given_work(earlier, file) {
      sizes.get_or_insert(site, []).push(file.size)
    }

    true
  })

  sizes.all((site, given) => {
    (was, used) = (before.usage_on(site, now), after.usage_on(site, now))
    used.files == was.files + given.size and used.bytes == was.bytes + given.sum()
  })
}

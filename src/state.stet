// The stored data, and the rules that every change to it has to pass. Most are in guards.stet.
part guards

import error
import time
import server/saved_state { Tx }
import server/store
import ./access { acting_site, is_curator }
import ./copying
import ./evidence
import ./file { File }
import ./history { Entry, Event }
import ./policy { MinSites, Policy }
import ./repair
import ./rules
import ./schedule
import ./site { Mode, Site, Usage }
import ./status { status_of }
import ./terms { holds_place, is_at }

pub data SiteIndexes { key_hash: store.Index<Text>, mode: store.Index<Text> }

pub SiteIndexes is store.Indexes<Text, Site> {
  fn add_keys(edit self, _name: Text, site: Site) {
    @key_hash.add_unique(site.key_hash)
    @mode.add(site.mode.name)
  }
}

// A key that has several parts begins with a site's name.
pub data FileIndexes {
  status: store.Index<Text>,
  holders: store.Index<Text>,  // the sites with stored or released copies, and how many
  locations: store.Index<(Text, Text)>,  // unique between files, but not within one
  write_targets: store.Index<(Text, Text, Moment)>,  // by location, and when the order expires
  sizes: store.Index<(Text, Int)>,
  readings: store.Index<(Text, Text, Moment)>,  // by reason, and when it's due
  repairs: store.Index<(Text, Moment)>,  // by when the last source goes stale
  discards: store.Index<(Text, Moment)>,  // by when the replacement goes stale
  coverage: store.Index<Int>,  // how many sites cover it, counting those that are retiring
  open_orders: store.Index<(Text, Text)>,
  busy_sites: store.Index<Text>,  // the sites that have an open order
  expiries: store.Due,
}

pub FileIndexes is store.Indexes<Text, File> {
  fn add_keys(edit self, name: Text, file: File) {
    claim every place: (Text, Text) {
      @locations.has(place) == ((old @locations).has(place) or holds_place(file, place.0, place.1))
    }

    @status.add(status_of(file).name)
    if file.replicas.any(replica => file.condition(replica) is :good) {
      @coverage.add(copying.covering_sites(file, Policy {}))
    }

    for order in file.copy_orders {
      @write_targets.add((order.site, order.location(name), order.expires()))
      @sizes.add((order.site, file.size))
      @open_orders.add_unique((order.site, order.id))
      @busy_sites.add(order.site)
      @expiries.add(order.expires())
    }

    may_mend = file.has_damage() and evidence.dispute(file) is none
    for number, replica in file.replicas {
      invariant every place: (Text, Text) {
        @locations.has(place)
          == ((old @locations).has(place)
            or any done in 0..number { is_at(file.replicas[done], place.0, place.1) })
      }

      if replica.order is some(order) and order.task is :repair(_) {
        @write_targets.add((replica.site, repair.replacement_location(order.id), order.expires()))
      }

      if not replica.is_present() { continue }
      @locations.add_unique((replica.site, replica.location))
      @holders.add_amount(replica.site, 1)
      @sizes.add((replica.site, file.size))
      if replica.order is some(order) {
        @open_orders.add_unique((replica.site, order.id))
        @busy_sites.add(replica.site)
        @expiries.add(order.expires())
        continue
      }

      if schedule.next_reading(file, replica) is some(next) {
        @readings.add((replica.site, next.reason.name, next.due))
      }

      if not may_mend { continue }
      if repair.discardable_until(file, number) is some(until) {
        @discards.add((replica.site, until))
      }

      if repair.repairable_until(file, number) is some(until) {
        @repairs.add((replica.site, until))
      }
    }
  }
}

pub type State {
  pub sites: store.Table<Text, Site, store.InMemory, SiteIndexes> = store.Table(),
  pub files: store.Table<Text, File, store.InMemory, FileIndexes> = store.Table(),
  pub usage: store.Table<(Text, time.Date), Usage> = store.Table(),  // by site and UTC day
  pub history: store.Table<(Text, Text), Entry, store.OnDisk> = store.Table(),  // by file and id
  pub min_sites: MinSites = 1,
}

pub State is store.Tables

pub const database = saved_state.Database<State>.new()

pub fn State.site_with_key(self, key_hash: Str) -> Text? {
  (name, _) = try @sites.find(it => it.key_hash, key_hash)
  name
}

pub fn State.policy(self) -> Policy {
  claim result.min_sites == @min_sites and every site: Text {
    result.receiving.has(site) == (@sites.row(site)?.mode is some(:receiving))
      and result.retiring.has(site) == (@sites.row(site)?.mode is some(:retiring))
  }

  Policy {
    min_sites: @min_sites,
    receiving: @sites.all_with_key(it => it.mode, Mode.receiving.name).keys(),
    retiring: @sites.all_with_key(it => it.mode, Mode.retiring.name).keys(),
  }
}

// Whether a copy of any file may still be here.
pub fn State.has_copy_at(self, site: Str, location: Str) -> Bool {
  claim result == is_occupied(self, site, location)

  @files.count_by(it => it.locations, (site, location)) > 0
}

pub spec fn is_occupied(state: State, site: Str, location: Str) -> Bool {
  any name: Text {
    state.files.row(name) is some(file) and holds_place(file, site, location)
  }
}

// Whether an agent may still act on an order to write here, for any file.
pub fn State.is_write_target(self, site: Str, location: Str, now: Moment) -> Bool {
  targets = @files.all_by(it => it.write_targets).under((site, location))
  targets.after((site, location, now)).count() > 0
}

// Saves a file, along with the event that changed it.
pub fn State.save(edit self, edit tx: Tx, name: Str, edit file: File, event: Event) {
  if event.changes_evidence() { file.revision += 1 }
  @files.put(name, file)
  @history.insert((name, tx.new_id()), Entry { at: tx.now, by: tx.user_id, event })
}

pub fn State.usage_on(self, site: Str, now: Moment) -> Usage {
  @usage.get((site, time.date(now))) else Usage {}
}

pub State is saved_state.Stored {
  fn check_caller(self, user: saved_state.AppUser, _now: Moment) {
    key_hash = user.key_hash else return
    if @site_with_key(key_hash) is none { fail error.new(401, code: "key_revoked") }
  }

  fn rules(before: State, after: State, edit tx: Tx) {
    // A new table won't compile until it's listed here.
    State { sites: _, files, usage: _, history, min_sites: _ } = after

    // Keep a `proved require` in this function. That's what hands those in guards.stet on to each
    // route and job.
    records_are_fixed = files.all_changes(before.files, (_, was, file) => match (was, file) {
      (none, _) => true
      (some(_), none) => false
      (some(earlier), some(later)) => rules.keeps_records(earlier, later)
    })

    kept_records = tx.keeps_rule("nobody rewrites a deposit record or a lineage", records_are_fixed)
    proved require kept_records

    history_is_fixed = history.all_old_rows(before.history, _ => false)
    kept_history = tx.keeps_rule("history is never rewritten", history_is_fixed)
    proved require kept_history

    guard_access(before, after, edit tx)
    guard_evidence(before, after, edit tx)
    guard_discards_and_repairs(before, after, edit tx)
    guard_new_copies(before, after, edit tx)
    guard_locations(before, after, edit tx)
    guard_daily_limits(before, after, edit tx)
  }
}

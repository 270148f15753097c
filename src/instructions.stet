// What a site's agent is told to do. It acts on these locations, and never sees a copy's record.
import json { Json }
import time
import server/saved_state { Tx }
import ./copying
import ./dispatch
import ./file { CopyOrder, File, Order, Replica }
import ./orders
import ./paging { Page, Wanted }
import ./repair
import ./site { Usage }
import ./state { State, is_occupied }
import ./terms {
  all_are_heard, failed_twice, is_listable, is_reliable, is_safe_source, is_undisputed,
}

// An order doesn't say which checksum is expected, so an agent has to read the file to know it.
pub type OrderView {
  pub readonly id: Text,
  pub readonly action: Text,
  pub readonly file: Text,
  pub readonly size: Int,
  pub readonly location: Text,
  pub readonly source: Place? = none,
  pub readonly expires: Moment,
}

pub OrderView is Json

pub data Place { site: Text, location: Text }

// Orders new work for a site, and returns what its agent is told.
pub fn new_orders(edit state: State, edit tx: Tx, site: Str, wanted: Size) -> List<OrderView> {
  claim every told in result { is_safe_to_follow(state, site, told, old tx.now) }
  claim is_charged_for(old state, state, site, old tx.now, result)
  claim dispatch.only_gives_orders(old state, state, site, old tx.now)
  claim dispatch.stays_within_limits(old state, state)
  claim dispatch.takes_nothing_back(old state, state)

  assignments = dispatch.hand_out(edit state, edit tx, site, wanted)
  var views = List<OrderView>()
  for done, assigned in assignments {
    invariant views.count(told => told.action != "discard")
      == assignments[..done].count(given => not dispatch.is_discard(given))
    invariant views.sum(told => bytes_charged(told))
      == assignments[..done].sum(given => dispatch.bytes_of(old state, given))

    file = state.files.get(assigned.file) else panic("an assigned file is there")
    shown = match assigned.work {
      :on_copy(number, order) => view(assigned.file, file, number, order)
      :new_copy(order) => copy_view(assigned.file, file, order)
    }

    views.push(shown)
  }

  views
}

// The site's open orders that still stand. A page is counted in files.
pub fn open_orders(state: State, site: Str, wanted: Wanted, now: Moment) -> Page<OrderView> {
  claim every told in result.items { is_safe_to_follow(state, site, told, now) }
  claim every told in result.items { overwrites_nothing(state, site, told) }

  files = state.files.all_with_key(it => it.busy_sites, site)
  page =
    files.page(wanted.from, wanted.limit, (name, file) => open_for(state, name, file, site, now))
  Page { items: page.items.flat_map(views => views), next: page.next }
}

fn open_for(state: State, name: Str, file: File, site: Str, now: Moment) -> List<OrderView> {
  claim every told in result { told.file == name and is_safe_for(file, site, told, now) }
  claim every told in result { overwrites_nothing(state, site, told) }

  var views = List<OrderView>()
  for number, replica in file.replicas {
    order = replica.order else continue
    if replica.site != site or not orders.still_stands(file, number, order, now) { continue }

    // Older saved data may have a copy, of any file, where a repair would write.
    shown = view(name, file, number, order)
    if order.task is :repair(_) and state.has_copy_at(site, shown.location) { continue }
    views.push(shown)
  }

  for order in file.copy_orders {
    if order.site != site or not copying.still_stands(file, order, now) { continue }
    shown = copy_view(name, file, order)
    if not state.has_copy_at(site, shown.location) { views.push(shown) }
  }

  views
}

fn view(name: Str, file: File, number: Size, order: Order) -> OrderView {
  claim result.file == name and result.size == file.size
  claim (result.action == "discard") == (order.task is :discard)
  claim result.action != "copy"
  claim (result.action == "repair") == (order.task is :repair(_))
  claim every now: Moment {
    if is_listable(file, number, order, now) and file.replicas[number].order == order {
      is_safe_for(file, file.replicas[number].site, result, now)
    }
  }

  in_place = OrderView {
    id: order.id,
    action: order.task.action(),
    file: name,
    size: file.size,
    location: file.replicas[number].location,
    expires: order.expires(),
  }

  match order.task {
    :reread | :discard => in_place
    :repair(source) => OrderView {
      ..in_place,
      location: repair.replacement_location(order.id),
      source: Place { site: file.replicas[source].site, location: file.replicas[source].location },
    }
  }
}

fn copy_view(name: Str, file: File, order: CopyOrder) -> OrderView {
  claim result.file == name and result.size == file.size and result.action == "copy"
  claim every now: Moment {
    if file.copy_orders.has(order)
        and now < order.issued + 24h
        and is_safe_source(file, order.source, now) {
      is_safe_for(file, order.site, result, now)
    }
  }

  source = file.replicas[order.source]
  OrderView {
    id: order.id,
    action: "copy",
    file: name,
    size: file.size,
    location: order.location(name),
    source: Place { site: source.site, location: source.location },
    expires: order.expires(),
  }
}

pub spec fn is_safe_to_follow(state: State, site: Str, told: OrderView, now: Moment) -> Bool {
  state.files.row(told.file) is some(file) and is_safe_for(file, site, told, now)
}

// Whether the agent is told of an open order of its own site, and can do just what that says.
spec fn is_safe_for(file: File, site: Str, told: OrderView, now: Moment) -> Bool {
  told.size == file.size
    and now < told.expires
    and (is_safe_on_copy(file, site, told, now) or is_safe_new_copy(file, site, told, now))
}

spec fn is_safe_new_copy(file: File, site: Str, told: OrderView, now: Moment) -> Bool {
  any order in file.copy_orders {
    order.site == site
      and told.id == order.id
      and told.expires == order.issued + 24h
      and told.action == "copy"
      and told.location == "copies/{told.id}/{told.file}"
      and told.source is some(place)
      and file.replicas.get(order.source) is some(used)
      and may_copy_from(file, used, place, now)
  }
}

spec fn is_safe_on_copy(file: File, site: Str, told: OrderView, now: Moment) -> Bool {
  any replica in file.replicas {
    replica.site == site
      and replica.order is some(order)
      and told.id == order.id
      and told.expires == order.issued + 24h
      and match order.task {
        :reread =>
          told.action == "read" and told.location == replica.location and told.source is none
        :repair(source) => told.action == "repair"
          and told.location == "replacements/{told.id}"
          and told.source is some(place)
          and file.replicas.get(source) is some(used)
          and may_copy_from(file, used, place, now)
        :discard => told.action == "discard"
          and told.location == replica.location
          and told.source is none
          and may_delete(file, replica, site, told.location, now)
          and replica.placement is not :move_unconfirmed
          and replica.latest is some(damage)
          and all_are_heard(file, damage.at, now)
      }
  }
}

spec fn overwrites_nothing(state: State, site: Str, told: OrderView) -> Bool {
  (told.action != "repair" and told.action != "copy") or not is_occupied(state, site, told.location)
}

spec fn may_copy_from(file: File, used: Replica, place: Place, now: Moment) -> Bool {
  used.site == place.site
    and used.location == place.location
    and is_reliable(file, used, now)
    and is_undisputed(file)
}

// Whether all that's stored at this location is the damaged copy, and the site has a good one at
// another.
spec fn may_delete(file: File, damaged: Replica, site: Str, location: Str, now: Moment) -> Bool {
  is_undisputed(file)
    and (any kept in file.replicas {
      kept.site == site and kept.location != location and is_reliable(file, kept, now)
    })
    and every hit in file.replicas {
      if hit.site == site and hit.location == location and hit.standing is :stored {
        hit == damaged and failed_twice(file, hit)
      }
    }
}

// Whether the site's usage on this day has gone up by the work that it's told of, apart from
// discards, and is still within its limits if there are any.
spec fn is_charged_for(
  before: State,
  after: State,
  site: Str,
  now: Moment,
  batch: [OrderView],
) -> Bool {
  was = before.usage.row((site, time.date(now))) else Usage {}
  used = after.usage.row((site, time.date(now))) else Usage {}
  used.files == was.files + batch.count(told => told.action != "discard")
    and used.bytes == was.bytes + batch.sum(told => bytes_charged(told))
    and (used.files == was.files
      or (after.sites.row(site)?.limits is some(limits)
        and used.files <= limits.daily_files
        and used.bytes <= limits.daily_bytes))
}

spec fn bytes_charged(told: OrderView) -> Int {
  if told.action == "discard" { 0 } else { told.size }
}

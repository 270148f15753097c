// A `copy` order: when a receiving site is given one, from where, and what its report changes.
import ./evidence
import ./file { CopyOrder, File, Replica }
import ./history { Event }
import ./policy { Policy }
import ./repair
import ./report { BadReport, Report }
import ./terms { holds_place, is_at_most_questioned, is_safe_source, needs_copy_at }

// A site that can't make a copy would otherwise keep the others from being asked.
const max_expired_orders = 3

fn keeps_a_copy(file: File, site: Str) -> Bool {
  claim result == terms.keeps_a_copy(file, site)

  file.replicas.any(replica => replica.is_stored_at(site)) and not repair.has_given_up(file, site)
}

// How many sites have a copy that's good or can become so, or have been ordered to make one.
pub fn covering_sites(file: File, policy: Policy) -> Int {
  claim result == terms.covering_sites(file, policy)

  ordered = file.copy_orders.count(order => {
    policy.is_staying(order.site) and not keeps_a_copy(file, order.site)
  })

  policy.count_sites(file, site => keeps_a_copy(file, site)) + ordered
}

// Whether this site should make a copy, given a source and no dispute.
fn is_wanted_at(file: File, site: Str, policy: Policy) -> Bool {
  claim result == needs_copy_at(file, site, policy)

  policy.receiving.has(site)
    and not file.copy_orders.any(order => order.site == site)
    and not file.replicas.any(replica => replica.is_present() and replica.site == site)
    and file.missed_by.count(missed => missed == site) < max_expired_orders
    and covering_sites(file, policy) < policy.min_sites
}

// Returns the copy to make this site's from, if it may be ordered to make one now.
pub fn source_for(file: File, site: Str, policy: Policy, now: Moment) -> Size? {
  claim if result is some(source) { is_safe_source(file, source, now) }
  claim (result is not none)
    == (needs_copy_at(file, site, policy)
      and any source in 0..file.replicas.size { is_safe_source(file, source, now) })

  if not is_wanted_at(file, site, policy) { return none }
  source = try repair.best_source(file, now)
  if evidence.dispute(file) is none { source } else { none }
}

// Whether some site would be given an order, if a good copy had been read recently.
pub fn lacks_only_a_reading(file: File, policy: Policy, now: Moment) -> Bool {
  repair.best_source(file, now) is none
    and policy.receiving.any(site => is_wanted_at(file, site, policy))
    and evidence.dispute(file) is none
}

// Orders this site to make a copy, if the file needs one there.
pub fn issue(edit file: File, site: Str, policy: Policy, id: Str, now: Moment) -> CopyOrder? {
  claim if result is some(order) {
    order.id == id
      and order.site == site
      and order.issued == now
      and needs_copy_at(old file, site, policy)
      and is_safe_source(old file, order.source, now)
      and file == File { ..old file, copy_orders: file.copy_orders }
      and file.copy_orders == (old file).copy_orders + [order]
  } else {
    file == old file
  }

  order = CopyOrder { id, site, source: try source_for(file, site, policy, now), issued: now }
  file.copy_orders.push(order)
  order
}

// Whether an open order may be shown to its agent again. The settings have no say in that.
pub fn still_stands(file: File, order: CopyOrder, now: Moment) -> Bool {
  claim result == (now < order.issued + 24h and is_safe_source(file, order.source, now))

  now < order.expires()
    and repair.is_verified(file, file.replicas[order.source], now)
    and evidence.dispute(file) is none
}

// The position in `copy_orders` of the site's open order with this id, if it's one of those.
pub fn find_order(file: File, site: Str, id: Str) -> Size? {
  file.copy_orders.find_where(order => order.site == site and order.id == id)
}

// Closes the order for a new copy that's at this position in `copy_orders`. Like any other, it's
// taken even if it no longer stands.
pub fn complete(edit file: File, name: Str, at: Size, report: Report, now: Moment) -> Event {
  require at < file.copy_orders.size
  spec open = (old file).copy_orders[at]
  claim succeeds == (now < open.issued + 24h and report is :done)
  claim if succeeds { records_copy(old file, file, name, at) } else { file == old file }

  order = file.copy_orders[at]
  if now >= order.expires() { fail BadReport.expired }
  if report is not :done { fail BadReport.wrong_kind }
  CopyOrder { site, source, .. } = order
  location = order.location(name)
  number = file.add_written(Replica { site, location, source, added: now, origin: :copy_order })
  _ = file.copy_orders.remove(at)
  file.missed_by.retain(missed => missed != site)
  :copied(number, order)
}

// Whether just that order is closed, and an unread copy is added where it wrote, from the source
// that it named. If the file already had a copy there, none is added.
spec fn records_copy(before: File, after: File, name: Str, at: Size) -> Bool {
  before.copy_orders.get(at) is some(order) and {
    location = "copies/{order.id}/{name}"
    count = before.replicas.size
    after == File {
      ..before,
      replicas: after.replicas,
      copy_orders: after.copy_orders,
      missed_by: after.missed_by,
    }
      and after.copy_orders == before.copy_orders[..at] + before.copy_orders[at + 1..]
      and after.replicas.size
        == (if holds_place(before, order.site, location) { count } else { count + 1 })
      and (every other in 0..count {
        is_at_most_questioned(before.replicas[other], after.replicas[other])
      })
      and every number in count..after.replicas.size {
        added = after.replicas[number]
        added == Replica {
          site: order.site,
          location: added.location,
          source: order.source,
          added: added.added,
          origin: :copy_order,
        } and added.location == location
      }
  }
}

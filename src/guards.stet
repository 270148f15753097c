// The rules that `State.rules` applies, by subject. Each has its name here, and most have their
// test in the matching section of rules.stet. All are checked as the server runs, and those with a
// `proved require` are also proved of every route and job.
part of state

// What only a curator may do, and what only a copy's own site may.
fn guard_access(before: State, after: State, edit tx: Tx) {
  curator_changes_sites = after.sites.all_changes(before.sites, (_, _, _) => is_curator(tx))
  tx.guard_rule("only a curator changes a site", curator_changes_sites)

  curator_sets_policy = after.min_sites == before.min_sites or is_curator(tx)
  tx.guard_rule("only a curator changes the policy", curator_sets_policy)

  curator_deposits = after.files.all_changes(before.files, (_, was, file) => {
    was is not none or (is_curator(tx) and file?.replicas.size == 0 and file?.copy_orders.size == 0)
  })

  tx.guard_rule("a curator makes a deposit record", curator_deposits)

  curator_moves = is_curator(tx) or all_edits(before, after, rules.moves_nothing)
  tx.guard_rule("only a curator moves a copy", curator_moves)

  curator_writes_off = is_curator(tx) or all_edits(before, after, rules.writes_off_nothing)
  tx.guard_rule("only a curator writes off a copy", curator_writes_off)

  decides = is_curator(tx) or all_edits(before, after, rules.keeps_decision)
  tx.guard_rule("only a curator changes the accepted checksum, or sets a reading aside", decides)

  own_copies = is_curator(tx) or all_named_edits(before, after, (name, was, file) => {
    rules.new_copies_are_ordered(name, was, file, acting_site(tx))
  })

  tx.guard_rule("a new copy comes from a curator, or from an order to its site", own_copies)

  own_orders = all_edits(before, after, (was, file) => {
    rules.orders_stay_with_their_site(was, file, acting_site(tx), tx.now)
  })

  kept_own_orders =
    tx.keeps_rule("only a copy's own site takes an order, or reports it done", own_orders)
  proved require kept_own_orders

  own_copy_orders = all_edits(before, after, (was, file) => {
    rules.copy_orders_stay_with_their_site(was, file, acting_site(tx), tx.now)
  })

  kept_own_copy_orders =
    tx.keeps_rule("only its own site takes or closes an order for a new copy", own_copy_orders)
  proved require kept_own_copy_orders
}

fn guard_evidence(before: State, after: State, edit tx: Tx) {
  own_readings =
    all_edits(before, after, (was, file) => rules.readings_are_ordered(was, file, acting_site(tx)))
  kept_own_readings =
    tx.keeps_rule("a reading answers an order to the copy's own site", own_readings)
  proved require kept_own_readings

  keeps_dissent = is_curator(tx) or all_edits(before, after, rules.keeps_dissent)
  tx.guard_rule("a bad reading never takes back a wrong checksum that its copy gave", keeps_dissent)

  conflicts_last = all_edits(before, after, rules.conflicts_last)
  tx.guard_rule("a conflict is kept while a copy gives its checksum", conflicts_last)
}

// Every rule about when a copy may be deleted or replaced.
fn guard_discards_and_repairs(before: State, after: State, edit tx: Tx) {
  safe = all_edits(before, after, (was, file) => rules.orders_are_safe(was, file, tx.now))
  kept_safe = tx.keeps_rule("a repair or a discard needs a recent good copy, and no dispute", safe)
  proved require kept_safe

  in_order = all_edits(before, after, rules.standings_are_in_order)
  kept_in_order =
    tx.keeps_rule("a copy is kept until it has failed twice, or is written off", in_order)
  proved require kept_in_order

  spares_others = all_named_edits(before, after, (name, was, file) => {
    rules.orders_spare_other_copies(name, was, file, (site, location) => {
      after.has_copy_at(site, location)
    })
  })

  tx.guard_rule("no order deletes or writes over another stored copy", spares_others)

  rereads = all_edits(before, after, rules.rereads_beside_newly_good)
  tx.guard_rule("damage is reread once a registered or moved copy turns good beside it", rereads)

  moves_wait = all_edits(before, after, rules.moves_wait_for_discards)
  kept_moves_wait = tx.keeps_rule("no copy moves beside a released one", moves_wait)
  proved require kept_moves_wait

  holds_stay = all_edits(before, after, (was, file) => {
    rules.writes_off_nothing(was, file) or not rules.lifts_a_hold(was, file)
  })

  kept_holds_stay =
    tx.keeps_rule("a write-off doesn't end a dispute over a damaged copy", holds_stay)
  proved require kept_holds_stay

  counts_expiries = all_edits(before, after, (was, file) => {
    rules.counts_expired_repairs(was, file, is_curator(tx), tx.now)
  })

  tx.guard_rule("an expired repair is counted until the count starts again", counts_expiries)
}

fn guard_new_copies(before: State, after: State, edit tx: Tx) {
  safe = all_edits(before, after, (was, file) => rules.copy_orders_are_safe(was, file, tx.now))
  kept_safe = tx.keeps_rule("a new copy needs a recent good source, and no dispute", safe)
  proved require kept_safe

  needed = all_edits(before, after, (was, file) => {
    file.copy_orders.is_empty() or rules.copy_orders_are_needed(was, file, after.policy())
  })

  tx.guard_rule("a new copy is only ordered for a file that lacks one", needed)

  counts_misses = all_edits(before, after, (was, file) => {
    rules.counts_missed_copies(was, file, is_curator(tx), tx.now)
  })

  tx.guard_rule("an expired order for a new copy is counted against its site", counts_misses)
}

// Where a copy may be put, and what follows from a move within its site.
fn guard_locations(before: State, after: State, edit tx: Tx) {
  own_places = all_edits(before, after, (was, file) => {
    rules.arrivals_are_alone(was, file, replica => {
      after.is_write_target(replica.site, replica.location, tx.now)
    })
  })

  tx.guard_rule("a new or moved copy has its location to itself", own_places)

  moves_on_record = all_named_edits(before, after, (name, was, file) => {
    rules.moves_are_recorded(was, file, event => {
      adds_entry(before, after, name, Entry { at: tx.now, by: tx.user_id, event })
    })
  })

  kept_moves_on_record = tx.keeps_rule("each move is in the file's history", moves_on_record)
  proved require kept_moves_on_record

  rereads_moved = all_edits(before, after, rules.moved_copies_are_reread)
  kept_rereads_moved =
    tx.keeps_rule("a moved copy is read again, and leaves no order behind", rereads_moved)
  proved require kept_rereads_moved

  confirmed = all_edits(before, after, rules.only_readings_confirm_moves)
  kept_confirmed = tx.keeps_rule("a move is unconfirmed until its copy reads right", confirmed)
  proved require kept_confirmed
}

fn guard_daily_limits(before: State, after: State, edit tx: Tx) {
  within_limits = after.usage.all_changes(before.usage, ((name, _), _, usage) => {
    usage is some(used)
      and after.sites.get(name) is some(site)
      and used.bytes <= site.limits.daily_bytes
      and used.files <= site.limits.daily_files
  })

  kept_within_limits = tx.keeps_rule("a site's work stays within its daily limits", within_limits)
  proved require kept_within_limits

  only_rises = after.usage.all_changes(before.usage, (_, was, usage) => {
    usage is some(used) and used.bytes >= (was?.bytes else 0) and used.files >= (was?.files else 0)
  })

  kept_only_rises = tx.keeps_rule("a day's usage never goes down", only_rises)
  proved require kept_only_rises

  is_charged = charges_new_work(before, after, tx.now)
  tx.guard_rule("each reading, repair and new copy is charged to its site's day", is_charged)
}

// Whether `rule` holds of each file that a change has edited, as it was and as it is.
fn all_edits(before: State, after: State, rule: fn(File, File) -> Bool) -> Bool {
  all_named_edits(before, after, (_, was, file) => rule(was, file))
}

fn all_named_edits(before: State, after: State, rule: fn(Text, File, File) -> Bool) -> Bool {
  after.files.all_changes(before.files, (name, was, file) => match (was, file) {
    (some(earlier), some(later)) => rule(name, earlier, later)
    else => true
  })
}

// Whether a change has put this entry in a file's history.
fn adds_entry(before: State, after: State, name: Str, entry: Entry) -> Bool {
  not after.history.all_changes(before.history, (key, _, added) => key.0 != name or added != entry)
}

// Whether each site's usage today has gone up by just the work that a change has given it.
fn charges_new_work(before: State, after: State, now: Moment) -> Bool {
  var sizes = Map<Text, List<Int>>()
  _ = after.files.all_changes(before.files, (_, earlier, later) => {
    file = later else return true
    for site in rules.sites_given_work(earlier, file) {
      sizes.get_or_insert(site, []).push(file.size)
    }

    true
  })

  sizes.all((site, given) => {
    (was, used) = (before.usage_on(site, now), after.usage_on(site, now))
    used.files == was.files + given.size and used.bytes == was.bytes + given.sum()
  })
}

// Writes off a retiring site's copies, of the files that are safe without them.
import server/saved_state { Tx }
import ./curation
import ./evidence
import ./file { File, Replica }
import ./lemmas
import ./policy { Policy }
import ./repair
import ./schedule
import ./state { State }
import ./terms { good_sites, only_loses_copies_at }

pub data NotRetiring {}

// Writes off the site's copies of the first `max_files` files that can spare them, and returns how
// many copies that was.
pub fn withdraw(edit state: State, edit tx: Tx, site: Str, reason: Str, max_files: Int) -> Int {
  spec policy_then = (old state).policy()
  claim fails == not policy_then.retiring.has(site)
  claim only_withdraws(old state, state, site, policy_then, old tx.now)

  // The harm: a file that has lost a copy is left with too few good sites that are staying.
  claim every name: Text {
    if state.files.row(name) is some(file) and (old state).files.row(name) != file {
      good_sites(file, policy_then) >= (old state).min_sites
    }
  }

  (policy, now) = (state.policy(), tx.now)
  if policy.is_staying(site) { fail NotRetiring {} }
  var count = 0
  for name in first_to_spare(state, site, policy, now, max_files) {
    invariant only_withdraws(old state, state, site, policy, now)

    count += write_off_copies(edit state, edit tx, name, site, reason)
  }

  prove every name: Text {
    if (old state).files.row(name) is some(was)
        and state.files.row(name) is some(file)
        and file != was {
      good_sites(file, policy) >= policy.min_sites
    }
  } by {
    if (old state).files.row(name) is some(was) and state.files.row(name) is some(file) {
      lemmas.withdrawal_keeps_sites(was, file, site, policy, now)
    }
  }

  count
}

fn first_to_spare(state: State, site: Str, policy: Policy, now: Moment, limit: Int) -> List<Text> {
  claim every name in result {
    state.files.row(name) is some(file) and terms.can_spare(file, site, policy, now)
  }

  var names = List<Text>()
  for row in state.files.all_with_key(it => it.holders, site) {
    if names.size == limit { break }
    if can_spare(row.value(), site, policy, now) { names.push(row.key()) }
  }

  names
}

fn write_off_copies(edit state: State, edit tx: Tx, name: Str, site: Str, reason: Str) -> Int {
  proved require state.files.row(name) is some(spared) and spared.conflicts.is_empty()
  claim (old state).files.row(name) is some(was)
    and state.files.row(name) is some(saved)
    and only_loses_copies_at(was, saved, site)

  claim only_changes_file(old state, state, name)

  var file = state.files.get(name) else panic("an indexed file is there"), count = 0
  spec original = file
  for number in 0..file.replicas.size {
    invariant state.files.row(name) == file and only_loses_copies_at(original, file, site)
    invariant only_changes_file(old state, state, name)

    if file.replicas[number].site != site or not file.replicas[number].is_present() { continue }
    curation.write_off(edit file, number) catch _ { panic("it has no dispute or open discard") }
    state.save(edit tx, name, edit file, :written_off(number, reason))
    count += 1
  }

  count
}

spec fn only_changes_file(before: State, after: State, name: Str) -> Bool {
  every other: Text {
    other == name or after.files.row(other) == before.files.row(other)
  }
}

// Whether each file is as it was, or could spare the site's copies and has lost nothing else.
spec fn only_withdraws(
  before: State,
  after: State,
  site: Str,
  policy: Policy,
  now: Moment,
) -> Bool {
  every name: Text {
    match (before.files.row(name), after.files.row(name)) {
      (some(was), some(file)) => file == was
        or (terms.can_spare(was, site, policy, now) and only_loses_copies_at(was, file, site))
      (was, file) => was is none and file is none
    }
  }
}

fn can_spare(file: File, site: Str, policy: Policy, now: Moment) -> Bool {
  claim result == terms.can_spare(file, site, policy, now)

  has_recent_reading(file, policy, now) and is_settled_elsewhere(file, site, policy, now)
}

// Whether some retiring site's copies could be spared, if one that stays had been read recently.
pub fn lacks_only_a_reading(file: File, policy: Policy, now: Moment) -> Bool {
  not has_recent_reading(file, policy, now) and file.replicas.any(replica => {
    replica.is_present()
      and not policy.is_staying(replica.site)
      and is_settled_elsewhere(file, replica.site, policy, now)
  })
}

fn has_recent_reading(file: File, policy: Policy, now: Moment) -> Bool {
  file.replicas.any(replica => {
    policy.is_staying(replica.site) and repair.is_verified(file, replica, now)
  })
}

// Whether the file could spare the site's copies, given a recent reading.
fn is_settled_elsewhere(file: File, site: Str, policy: Policy, now: Moment) -> Bool {
  is_busy = file.replicas.any(replica => {
    file.condition(replica) is :suspect
      or (replica.site == site and replica.order?.task is some(:discard))
  })

  settled_sites = policy.count_sites(file, other => {
    file.replicas.any(replica => replica.site == other and is_settled(file, replica, now))
  })

  not is_busy and settled_sites >= policy.min_sites and evidence.dispute(file) is none
}

fn is_settled(file: File, replica: Replica, now: Moment) -> Bool {
  file.condition(replica) is :good
    and not replica.needs_recheck
    and not schedule.is_overdue(replica, now)
}

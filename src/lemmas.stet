// Why one order never undoes the grounds for another, even in the same batch, and why a withdrawal
// leaves a file its good sites.
import ./checksum { Checksum }
import ./file { File, Task }
import ./policy { Policy }
import ./terms {
  good_sites, only_loses_copies_at, settled_sites, adds_a_witness, descends_from, is_doubtful,
  is_justified, is_safe_source, is_undisputed, only_orders_differ, share_a_doubtful_source,
  speaks_for, witness_count,
}

pub proof fn orders_stay_justified(before: File, after: File, now: Moment) {
  require only_orders_differ(before, after)
  claim every number in 0..before.replicas.size {
    every task: Task {
      if is_justified(before, number, task, now) { is_justified(after, number, task, now) }
    }
  }

  claim every source: Size {
    if is_safe_source(before, source, now) { is_safe_source(after, source, now) }
  }

  orders_start_no_dispute(before, after)
}

proof fn orders_start_no_dispute(before: File, after: File) {
  require only_orders_differ(before, after)
  claim if is_undisputed(before) { is_undisputed(after) }

  prove every checksum: Checksum {
    witness_count(after, checksum) == witness_count(before, checksum)
  } by {
    witnesses_stay(before, after, checksum)
  }
}

// A count of witnesses depends on nothing but the record, the lineage and what each copy says.
pub proof fn witnesses_stay(before: File, after: File, checksum: Checksum) {
  require after.deposited == before.deposited and after.decided == before.decided
  require after.replicas.size == before.replicas.size and every number in 0..before.replicas.size {
    after.replicas[number].source == before.replicas[number].source
      and is_doubtful(after, number) == is_doubtful(before, number)
      and speaks_for(after, number, checksum) == speaks_for(before, number, checksum)
  }

  claim witness_count(after, checksum) == witness_count(before, checksum)

  prove every number: Size {
    every ancestor: Size {
      descends_from(after, number, ancestor) == descends_from(before, number, ancestor)
    }
  }

  prove every number in 0..before.replicas.size {
    adds_a_witness(after, number, checksum) == adds_a_witness(before, number, checksum)
  }
}

pub proof fn withdrawal_keeps_sites(
  before: File,
  after: File,
  site: Str,
  policy: Policy,
  now: Moment,
) {
  claim if policy.retiring.has(site) and only_loses_copies_at(before, after, site) {
    good_sites(after, policy) >= settled_sites(before, policy, now)
  }
}

// Why one order never undoes the grounds for another, even in the same batch.
import ./checksum { Checksum }
import ./file { File, Task }
import ./terms {
  adds_a_witness, descends_from, is_doubtful, is_justified, is_undisputed, only_gains_orders,
  only_orders_differ, share_a_doubtful_source, speaks_for, witness_count,
}

pub proof fn orders_stay_justified(before: File, after: File, now: Moment) {
  require only_orders_differ(before, after)
  claim every number in 0..before.replicas.size {
    every task: Task {
      if is_justified(before, number, task, now) { is_justified(after, number, task, now) }
    }
  }

  orders_start_no_dispute(before, after)
}

pub proof fn gains_join(first: File, middle: File, last: File, site: Str, now: Moment) {
  require only_gains_orders(first, middle, site, now) and only_gains_orders(middle, last, site, now)
  claim only_gains_orders(first, last, site, now)

  orders_stay_justified(middle, last, now)
  prove only_orders_differ(first, last)
}

proof fn orders_start_no_dispute(before: File, after: File) {
  require only_orders_differ(before, after)
  claim if is_undisputed(before) { is_undisputed(after) }

  prove every checksum: Checksum {
    witness_count(after, checksum) == witness_count(before, checksum)
  } by {
    orders_keep_witnesses(before, after, checksum)
  }
}

proof fn orders_keep_witnesses(before: File, after: File, checksum: Checksum) {
  require only_orders_differ(before, after)
  claim witness_count(after, checksum) == witness_count(before, checksum)

  prove every number: Size {
    every ancestor: Size {
      descends_from(after, number, ancestor) == descends_from(before, number, ancestor)
    }
  } by {
    orders_keep_lineage(before, after, number, ancestor)
  }

  prove every number: Size { is_doubtful(after, number) == is_doubtful(before, number) }
  prove every number: Size {
    speaks_for(after, number, checksum) == speaks_for(before, number, checksum)
  }

  prove every one: Size {
    every another: Size {
      share_a_doubtful_source(after, one, another) == share_a_doubtful_source(before, one, another)
    }
  }

  prove every number in 0..before.replicas.size {
    adds_a_witness(after, number, checksum) == adds_a_witness(before, number, checksum)
  }
}

proof fn orders_keep_lineage(before: File, after: File, number: Size, ancestor: Size) {
  require only_orders_differ(before, after)
  decreases number
  claim descends_from(after, number, ancestor) == descends_from(before, number, ancestor)

  if before.replicas.get(number)?.source is some(source) and source < number {
    orders_keep_lineage(before, after, source, ancestor)
  }
}

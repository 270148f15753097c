// What happens to an order that isn't reported in time.
import server/saved_state { Tx }
import ./file { File }
import ./state { State }
import ./status { open_case }

// Drops a file's expired orders, so that their work can be ordered again. A written-off copy's
// repair is left alone, since it's closed already, and only says how long its location is taken.
pub fn drop_expired(edit state: State, edit tx: Tx, name: Str) {
  var file = state.files.get(name) else panic("an indexed file is there")
  spec original = file
  for number in 0..file.replicas.size {
    invariant state.files.row(name) == file
    invariant only_loses_expired_orders(original, file, tx.now)
    invariant every other: Text {
      other == name or state.files.row(other) == (old state).files.row(other)
    }

    order = file.replicas[number].order else continue
    if tx.now < order.expires() or not file.replicas[number].is_present() { continue }
    file.replicas[number].order = none
    if order.task is :repair(_) { count_expired_repair(edit file, number) }
    state.save(edit tx, name, edit file, :expired(number, order))
  }

  spec with_copy_orders = file
  while file.copy_orders.find_where(order => tx.now >= order.expires()) is some(at) {
    invariant state.files.row(name) == file
    invariant only_loses_expired_copy_orders(with_copy_orders, file, tx.now)
    invariant every other: Text {
      other == name or state.files.row(other) == (old state).files.row(other)
    }

    order = file.copy_orders.remove(at)
    file.missed_by.push(order.site)
    state.save(edit tx, name, edit file, :copy_expired(order))
  }
}

// An expiry leaves the revision alone, unless it opens a case.
fn count_expired_repair(edit file: File, number: Size) {
  shown = open_case(file)
  file.replicas[number].expired_repairs += 1
  if open_case(file) != shown { file.revision += 1 }
}

spec fn only_loses_expired_orders(before: File, after: File, now: Moment) -> Bool {
  after == File { ..before, replicas: after.replicas, revision: after.revision }
    and after.replicas.size == before.replicas.size
    and every number in 0..before.replicas.size {
      (was, replica) = (before.replicas[number], after.replicas[number])
      replica == was
        or (replica == file.Replica { ..was, order: none, expired_repairs: replica.expired_repairs }
          and was.order is some(order)
          and now >= order.issued + 24h)
    }
}

spec fn only_loses_expired_copy_orders(before: File, after: File, now: Moment) -> Bool {
  after == File { ..before, copy_orders: after.copy_orders, missed_by: after.missed_by }
    and (every order in after.copy_orders { before.copy_orders.has(order) })
    and every order in before.copy_orders {
      after.copy_orders.has(order) or now >= order.issued + 24h
    }
}

// The readings that are due early, because a new copy or a withdrawal is waiting for one.
import ./copying
import ./file { File, Replica }
import ./policy { Policy }
import ./schedule
import ./withdrawal

// Whether a right reading of this copy is all that a `copy` order or a withdrawal lacks.
pub fn is_due(file: File, replica: Replica, policy: Policy, now: Moment) -> Bool {
  file.condition(replica) is :good
    and (copying.lacks_only_a_reading(file, policy, now)
      or (policy.is_staying(replica.site) and withdrawal.lacks_only_a_reading(file, policy, now)))
}

// When a copy is next due to be read, for this reason or any other.
pub fn next_due(file: File, replica: Replica, policy: Policy, now: Moment) -> Moment? {
  usual = (try schedule.next_reading(file, replica)).due_as_of(now)
  if replica.latest is some(latest) and is_due(file, replica, policy, now) {
    min(usual, min(latest.at + schedule.recent_for, now))
  } else {
    usual
  }
}

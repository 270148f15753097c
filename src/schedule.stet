// When each copy is read next, and why.
import ./file { File, Replica }

pub const routine_interval = 24h * 90

// That's a week past the routine reading.
const overdue_after = 24h * 97

// A reading that's dated further ahead than this was ordered while the clock was wrong.
const clock_slack = 24h

// How long a reading counts as recent.
pub const recent_for = 24h * 7

// The reasons for a reading, with the most urgent first.
pub type Reason = second_reading | recheck | comparison | first_reading | routine

// A date that's further off than this comes from a clock that ran ahead, so it isn't waited for.
pub table longest_wait(reason: Reason) -> Duration {
  :routine                                      => routine_interval + clock_slack
  :comparison                                   => recent_for + clock_slack
  :second_reading or :recheck or :first_reading => 0s
}

pub data NextReading { reason: Reason, due: Moment }

pub fn NextReading.due_as_of(self, now: Moment) -> Moment {
  if @due > now + longest_wait(@reason) { now } else { @due }
}

pub fn is_dated_ahead(replica: Replica, now: Moment) -> Bool {
  replica.latest is some(latest) and latest.at - now > clock_slack
}

pub fn is_overdue(replica: Replica, now: Moment) -> Bool {
  replica.standing is :stored
    and replica.latest is some(latest)
    and (now - latest.at >= overdue_after or is_dated_ahead(replica, now))
}

pub fn next_reading(file: File, replica: Replica) -> NextReading? {
  if replica.standing is not :stored { return none }

  // While a file has a damaged copy, its other copies are the evidence, and are kept recent.
  latest = replica.latest else {
    reason: Reason = if file.has_damage() { :comparison } else { :first_reading }
    return NextReading { reason, due: replica.added }
  }

  match file.condition(replica) {
    :suspect => NextReading { reason: :second_reading, due: latest.at }
    _ if replica.needs_recheck => NextReading { reason: :recheck, due: replica.added }
    :good if file.has_damage() => NextReading { reason: :comparison, due: latest.at + recent_for }
    else => NextReading { reason: :routine, due: latest.at + routine_interval }
  }
}

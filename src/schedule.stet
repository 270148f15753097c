// When each copy is read next, and why.
import ./file { File, Replica }

pub const routine_interval = 24h * 90

// How long a reading counts as recent.
pub const recent_for = 24h * 7

// The reasons for a reading, with the most urgent first.
pub type Reason = second_reading | recheck | comparison | first_reading | routine

pub data NextReading { reason: Reason, due: Moment }

pub fn next_reading(file: File, replica: Replica) -> NextReading? {
  if replica.standing is not :stored { return none }

  // While a file has a damaged copy, its other copies are the evidence, and are kept recent.
  latest = replica.latest else {
    reason: Reason = if file.has_damage() { :comparison } else { :first_reading }
    return NextReading { reason, due: replica.added }
  }

  match file.condition(replica) {
    :suspect => NextReading { reason: :second_reading, due: latest.at }
    _ if replica.needs_recheck => NextReading { reason: :recheck, due: replica.added }
    :good if file.has_damage() => NextReading { reason: :comparison, due: latest.at + recent_for }
    else => NextReading { reason: :routine, due: latest.at + routine_interval }
  }
}

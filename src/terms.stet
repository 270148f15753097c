// The terms that the claims are stated in. They're written from NOTES.md, and call none of the code
// that they judge, so that a slip there can't change them too. Keep it that way.
import ./checksum { Checksum }
import ./file { File, Finding, Replica }

pub spec fn right_checksum(file: File) -> Checksum { file.decided else file.deposited }

pub spec fn is_right(file: File, finding: Finding) -> Bool {
  finding is :checksum(found) and found == right_checksum(file)
}

pub spec fn is_good(file: File, replica: Replica) -> Bool {
  replica.standing is :stored
    and replica.latest is some(reading)
    and is_right(file, reading.finding)
}

pub spec fn is_doubtful(file: File, number: Size) -> Bool {
  not (file.replicas.get(number) is some(replica) and is_good(file, replica))
}

// A copy counts as its own descendant.
pub spec fn descends_from(file: File, number: Size, ancestor: Size) -> Bool {
  decreases number
  claim if result { ancestor <= number }

  number == ancestor
    or (file.replicas.get(number)?.source is some(source)
      and source < number
      and descends_from(file, source, ancestor))
}

pub spec fn share_a_doubtful_source(file: File, one: Size, another: Size) -> Bool {
  any source in 0..file.replicas.size {
    is_doubtful(file, source)
      and descends_from(file, one, source)
      and descends_from(file, another, source)
  }
}

// Whether this copy's latest reading is evidence for the checksum.
pub spec fn speaks_for(file: File, number: Size, checksum: Checksum) -> Bool {
  file.replicas.get(number) is some(replica)
    and replica.standing is :stored | :released
    and replica.latest?.finding is some(:checksum(found))
    and found == checksum
    and replica.overruled != checksum
}

// Of the copies that speak for a checksum and share a doubtful source, only the first counts.
pub spec fn adds_a_witness(file: File, number: Size, checksum: Checksum) -> Bool {
  speaks_for(file, number, checksum) and every earlier in 0..number {
    not (speaks_for(file, earlier, checksum) and share_a_doubtful_source(file, earlier, number))
  }
}

pub spec fn copy_witnesses(file: File, checksum: Checksum) -> Int {
  range_list(0, file.replicas.size).count(number => adds_a_witness(file, number, checksum))
}

pub spec fn record_gives(file: File, checksum: Checksum) -> Bool {
  checksum == file.deposited or checksum == right_checksum(file)
}

pub spec fn witness_count(file: File, checksum: Checksum) -> Int {
  copy_witnesses(file, checksum) + if record_gives(file, checksum) { 1 } else { 0 }
}

// Whether some copy is good, and any other checksum that a copy speaks for has just one witness,
// who is outnumbered.
pub spec fn is_undisputed(file: File) -> Bool {
  (any replica in file.replicas { is_good(file, replica) })
    and every number, replica in file.replicas {
      if replica.latest?.finding is some(:checksum(other))
          and other != right_checksum(file)
          and speaks_for(file, number, other) {
        witness_count(file, other) <= 1
          and witness_count(file, other) < witness_count(file, right_checksum(file))
      }
    }
}

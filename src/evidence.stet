// Weighs the readings of a file's copies against its deposit record and each other.
import ./checksum { Checksum }
import ./file { File, Replica }
import ./terms {
  adds_a_witness, copy_witnesses, descends_from, is_doubtful, is_rival, is_undisputed, record_gives,
  share_a_doubtful_source, speaks_for, witness_count,
}

// Returns the number of the copy that stands for this one as a witness. That's its oldest doubtful
// ancestor, or else itself, so the copies under one doubtful source all get the same answer.
pub fn witness(file: File, number: Size) -> Size {
  require number < file.replicas.size
  decreases number
  claim terminates
  claim result <= number and descends_from(file, number, result)
  claim result == number or is_doubtful(file, result)

  source = file.replicas[number].source else return number

  // allow(deep-input): it goes one level for each generation of a file's copies
  elder = witness(file, source)
  if file.condition(file.replicas[elder]) is :good { number } else { elder }
}

pub proof fn descendants_share_a_witness(file: File, number: Size, ancestor: Size) {
  require number < file.replicas.size and ancestor < file.replicas.size
  require descends_from(file, number, ancestor) and is_doubtful(file, ancestor)
  decreases number
  claim witness(file, number) == witness(file, ancestor)

  if number != ancestor and file.replicas[number].source is some(source) {
    descendants_share_a_witness(file, source, ancestor)
  }
}

pub proof fn only_they_share_a_witness(file: File, one: Size, another: Size) {
  require one < another < file.replicas.size
  claim (witness(file, one) == witness(file, another))
    == share_a_doubtful_source(file, one, another)

  // Both have the witness of any doubtful source that they share.
  prove every source in 0..file.replicas.size {
    if is_doubtful(file, source)
        and descends_from(file, one, source)
        and descends_from(file, another, source) {
      witness(file, one) == witness(file, another)
    }
  } by {
    descendants_share_a_witness(file, one, source)
    descendants_share_a_witness(file, another, source)  // The same goes for the other copy.
  }
}

// Whether a copy speaks for this checksum. One reading is enough here, so that a disagreement holds
// up repairs before it's confirmed.
pub fn testifies(replica: Replica, checksum: Checksum) -> Bool {
  replica.is_present()
    and (replica.checksum() == checksum or replica.dissent.has(checksum))
    and replica.overruled != checksum
}

// How many independent witnesses give this checksum. The record is one, for the deposit's checksum
// and for any that a curator has accepted in its place.
pub fn support(file: File, checksum: Checksum) -> Int {
  claim result == witness_count(file, checksum)

  // Two independent copies are never counted as one.
  claim every one in 0..file.replicas.size {
    every another in 0..file.replicas.size {
      if testifies(file.replicas[one], checksum)
          and testifies(file.replicas[another], checksum)
          and witness(file, one) != witness(file, another) {
        result >= 2
      }
    }
  }

  is_on_record = checksum == file.deposited or checksum == file.accepted()
  witnesses_for(file, checksum).size + if is_on_record { 1 } else { 0 }
}

// However often a doubtful source has been copied, it can't outvote anyone.
pub proof fn one_source_adds_one(file: File, checksum: Checksum, source: Size) {
  require source < file.replicas.size and is_doubtful(file, source)
  require every number in 0..file.replicas.size {
    if speaks_for(file, number, checksum) { descends_from(file, number, source) }
  }

  claim support(file, checksum) <= if record_gives(file, checksum) { 2 } else { 1 }
}

fn witnesses_for(file: File, checksum: Checksum) -> Set<Size> {
  claim result.size == copy_witnesses(file, checksum)
  claim every number in 0..file.replicas.size {
    if testifies(file.replicas[number], checksum) { result.has(witness(file, number)) }
  }

  claim every counted in result {
    any number in 0..file.replicas.size {
      testifies(file.replicas[number], checksum) and witness(file, number) == counted
    }
  }

  var witnesses = Set<Size>()
  for number, replica in file.replicas {
    // A copy adds to the set just when no earlier one that agrees shares a doubtful source with it.
    invariant witnesses.size
      == range_list(0, number).count(done => adds_a_witness(file, done, checksum))
    invariant every done in 0..number {
      if speaks_for(file, done, checksum) { witnesses.has(witness(file, done)) }
    }

    invariant every counted in witnesses {
      any done in 0..number {
        speaks_for(file, done, checksum) and witness(file, done) == counted
      }
    }

    prove every earlier in 0..number {
      (witness(file, earlier) == witness(file, number))
        == share_a_doubtful_source(file, earlier, number)
    } by {
      only_they_share_a_witness(file, earlier, number)
    }

    prove speaks_for(file, number, checksum) == testifies(replica, checksum)
    prove adds_a_witness(file, number, checksum)
      == (speaks_for(file, number, checksum) and not witnesses.has(witness(file, number)))
    if testifies(replica, checksum) { witnesses.add(witness(file, number)) }
  }

  witnesses
}

pub type Dispute = tied | conflict | no_good_copy

// Returns why the evidence can't justify a repair, or none if it can.
pub fn dispute(file: File) -> Dispute? {
  claim (result is none) == is_undisputed(file)

  // With no dispute, the accepted checksum has more witnesses than any other copy's.
  claim if result is none {
    every other: Checksum {
      if is_rival(file, other) {
        support(file, other) < support(file, file.accepted()) and support(file, other) <= 1
      }
    }
  }

  rival = strongest_rival(file)
  if rival == support(file, file.accepted()) { return :tied }

  // Decay doesn't give the same wrong checksum twice, so being outnumbered doesn't explain this.
  if rival >= 2 or not file.conflicts.is_empty() { return :conflict }
  if file.replicas.any(replica => file.condition(replica) is :good) { none } else { :no_good_copy }
}

// The most support that any copy's checksum has, apart from the accepted one.
fn strongest_rival(file: File) -> Int {
  claim every other: Checksum {
    if is_rival(file, other) { witness_count(file, other) <= result }
  }

  claim result == 0 or any other: Checksum {
    is_rival(file, other) and witness_count(file, other) == result
  }

  var strongest = 0
  spoken = testimony(file)
  for done, checksum in spoken {
    invariant every other in spoken[..done] {
      other == file.accepted() or witness_count(file, other) <= strongest
    }

    if checksum != file.accepted() { strongest = max(strongest, support(file, checksum)) }
  }

  strongest
}

// Each checksum that some copy speaks for.
pub fn testimony(file: File) -> List<Checksum> {
  claim every checksum: Checksum {
    result.has(checksum)
      == any number in 0..file.replicas.size { speaks_for(file, number, checksum) }
  }

  var checksums = List<Checksum>()
  for number, replica in file.replicas {
    given = replica.checksums()
    for at, found in given {
      invariant every checksum: Checksum {
        checksums.has(checksum)
          == ((any done in 0..number { speaks_for(file, done, checksum) })
            or (given[..at].has(checksum) and testifies(replica, checksum)))
      }

      if testifies(replica, found) { checksums.push_unique(found) }
    }
  }

  checksums
}

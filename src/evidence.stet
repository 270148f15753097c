// Weighs the readings of a file's copies against its deposit record and each other.
import ./checksum { Checksum }
import ./file { File, Replica }

// Returns the number of the copy that stands for this one as a witness. That's its oldest doubtful
// ancestor, or else itself, so the copies under one doubtful source all get the same answer.
pub fn witness(file: File, number: Size) -> Size {
  source = file.replicas[number].source else return number
  elder = witness(file, source)
  if file.condition(file.replicas[elder]) is :good { number } else { elder }
}

// The checksum that a copy speaks for. One reading is enough here, so that a disagreement holds up
// repairs before it's confirmed.
pub fn testimony(replica: Replica) -> Checksum? {
  found = try replica.checksum()
  if replica.is_present() and replica.overruled != found { found } else { none }
}

// How many independent witnesses give this checksum. The record is one, for the deposit's checksum
// and for any that a curator has accepted in its place.
pub fn support(file: File, checksum: Checksum) -> Int {
  var witnesses = Set<Size>()
  for number, replica in file.replicas {
    if testimony(replica) == checksum { witnesses.add(witness(file, number)) }
  }

  witnesses.size + if checksum == file.deposited or checksum == file.accepted() { 1 } else { 0 }
}

pub type Dispute = tied | conflict | no_good_copy

// Returns why the evidence can't justify a repair, or none if it can.
pub fn dispute(file: File) -> Dispute? {
  rival = strongest_rival(file)
  if rival == support(file, file.accepted()) { return :tied }

  // Decay doesn't give the same wrong checksum twice, so being outnumbered doesn't explain this.
  if rival >= 2 { return :conflict }
  if file.replicas.any(replica => file.condition(replica) is :good) { none } else { :no_good_copy }
}

// The most support that any copy's checksum has, apart from the accepted one.
fn strongest_rival(file: File) -> Int {
  var strongest = 0
  for replica in file.replicas {
    checksum = testimony(replica) else continue
    if checksum != file.accepted() { strongest = max(strongest, support(file, checksum)) }
  }

  strongest
}

// What a curator may do about a file's evidence.
import ./checksum { Checksum }
import ./file { File }

pub type Refusal = evidence_changed | nothing_to_decide | no_such_copy

// Makes `chosen` the accepted checksum, and sets aside the readings that contradict it. `revision`
// is the one that the curator saw, so that no reading is set aside unseen.
pub fn decide(edit file: File, chosen: Checksum, revision: Int) {
  if revision != file.revision { fail Refusal.evidence_changed }
  if not file.has_damage() { fail Refusal.nothing_to_decide }
  if not file.replicas.any(
    replica => replica.standing is :stored and replica.checksum() == chosen
  ) {
    fail Refusal.no_such_copy
  }

  file.decided = chosen
  for number in 0..file.replicas.size {
    found = file.replicas[number].checksum()
    file.replicas[number].overruled = if found == chosen { none } else { found }
  }
}

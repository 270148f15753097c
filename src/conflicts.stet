// Keeps a file in dispute when a wrong checksum's witnesses fall to one, though nothing has
// explained why they agreed.
import ./checksum { Checksum }
import ./evidence { support, testifies }
import ./file { Conflict, File }
import ./terms { is_rival, right_checksum, witness_count }

// The conflicts that the file's counts of witnesses show now.
pub fn counted(file: File) -> List<Conflict> {
  claim every checksum: Checksum {
    (any conflict in result { conflict.checksum == checksum })
      == (is_rival(file, checksum) and witness_count(file, checksum) >= 2)
  }

  evidence.testimony(file)
    .filter(checksum => checksum != file.accepted() and support(file, checksum) >= 2)
    .map(checksum => Conflict { checksum, copies: copies_giving(file, checksum) })
}

fn copies_giving(file: File, checksum: Checksum) -> List<Size> {
  var numbers = List<Size>()
  for number, replica in file.replicas {
    if testifies(replica, checksum) { numbers.push(number) }
  }

  numbers
}

// The conflicts to keep after a report on the copy with this number. `earlier` is what was counted
// before it, and `found` is the checksum that it gave, if any.
pub fn to_keep(file: File, earlier: [Conflict], number: Size, found: Checksum?) -> List<Conflict> {
  claim every conflict: Conflict {
    stood = file.conflicts.has(conflict)
      or (earlier.has(conflict) and witness_count(file, conflict.checksum) < 2)
    may_settle = found == conflict.checksum or found == right_checksum(file)
    if stood and is_rival(file, conflict.checksum) and not may_settle { result.has(conflict) }
  }

  // A right reading is new evidence, so a conflict that it takes a witness from is settled.
  fallen = if found == file.accepted() { List<Conflict>() } else { newly_fallen(file, earlier) }
  still_witnessed(file, file.conflicts + fallen)
    .filter(conflict => not is_explained(file, conflict, number, found))
}

// Those of the earlier conflicts that the counts no longer show, and that aren't kept already.
fn newly_fallen(file: File, earlier: [Conflict]) -> List<Conflict> {
  earlier.filter(
    conflict => support(file, conflict.checksum) < 2 and not file.conflicts.has(conflict)
  )
}

// A source that has the checksum itself explains why the copies that came from it agree. A source
// of only some of them doesn't, since the others still agreed independently.
fn is_explained(file: File, conflict: Conflict, source: Size, found: Checksum?) -> Bool {
  found == conflict.checksum and conflict.copies.all(number => comes_from(file, number, source))
}

fn comes_from(file: File, number: Size, ancestor: Size) -> Bool {
  var reached = number
  while reached > ancestor { reached = file.replicas[reached].source else return false }
  reached == ancestor
}

// Those of these conflicts whose checksum some copy still gives.
pub fn still_witnessed(file: File, conflicts: [Conflict]) -> List<Conflict> {
  conflicts.filter(conflict => file.replicas.any(replica => testifies(replica, conflict.checksum)))
}

// Keeps a file in dispute when a wrong checksum's witnesses fall to one, though nothing has
// explained why they agreed.
import ./checksum { Checksum }
import ./evidence { support, testifies }
import ./file { Conflict, File }
import ./terms { is_rival, witness_count }

// The conflicts that the file's counts of witnesses show now.
pub fn counted(file: File) -> List<Conflict> {
  claim every checksum: Checksum {
    (any conflict in result { conflict.checksum == checksum })
      == (is_rival(file, checksum) and witness_count(file, checksum) >= 2)
  }

  evidence.testimony(file)
    .filter(checksum => checksum != file.accepted() and support(file, checksum) >= 2)
    .map(checksum => Conflict { checksum, copies: copies_giving(file, checksum) })
}

fn copies_giving(file: File, checksum: Checksum) -> List<Size> {
  var numbers = List<Size>()
  for number, replica in file.replicas {
    if testifies(replica, checksum) { numbers.push(number) }
  }

  numbers
}

// Keeps each of these conflicts that the counts no longer show.
pub fn keep(edit file: File, earlier: [Conflict]) {
  for conflict in earlier.filter(conflict => support(file, conflict.checksum) < 2) {
    file.conflicts.push_unique(conflict)
  }
}

// A source that has the checksum itself explains why the copies that came from it agree.
pub fn drop_explained(edit file: File, source: Size, found: Checksum) {
  file.conflicts = file.conflicts.filter(conflict => {
    conflict.checksum != found
      or not conflict.copies.all(number => comes_from(file, number, source))
  })
}

fn comes_from(file: File, number: Size, ancestor: Size) -> Bool {
  var reached = number
  while reached > ancestor { reached = file.replicas[reached].source else return false }
  reached == ancestor
}

pub fn drop_unwitnessed(edit file: File) {
  file.conflicts = file.conflicts.filter(conflict => {
    file.replicas.any(replica => testifies(replica, conflict.checksum))
  })
}

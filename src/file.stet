// A deposited file and all of its copies. A copy is a Replica here, since `copy` is a keyword.
import ./checksum { Checksum }
import ./site { ByteCount }

// `source` is the number of the copy that this one was made from, or none if it was made from the
// deposited medium itself.
pub data Replica { site: Text, location: Text, source: Size?, added: Moment }

// A copy's number is its position in `replicas`. None is ever removed, so that its descendants
// keep their history.
pub data File { title: Text, size: ByteCount, deposited: Checksum, replicas: List<Replica> = [] }
  where every number in 0..replicas.size {
    if replicas[number].source is some(source) { source < number }
  }

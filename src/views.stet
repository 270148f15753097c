// What curators are shown of a file.
import json { Json }
import ./file { File, Finding }
import ./schedule

pub data FindingView { result: Text, checksum: Text? = none }
pub FindingView is Json

pub fn finding_view(finding: Finding) -> FindingView {
  match finding {
    :checksum(checksum) => FindingView { result: "read", checksum: checksum.hex }
    :missing => FindingView { result: "missing" }
    :unreadable => FindingView { result: "unreadable" }
  }
}

data ReplicaView {
  number: Int,
  site: Text,
  location: Text,
  source: Int?,
  condition: Text,
  finding: FindingView?,
  last_reading: Moment?,
  next_reading: Moment?,
}

ReplicaView is Json { writes_null = true }

pub data FileView { name: Text, title: Text, size: Int, deposited: Text, copies: List<ReplicaView> }
pub FileView is Json { writes_null = true }

pub fn file_view(name: Str, file: File) -> FileView {
  FileView {
    name,
    title: file.title,
    size: file.size,
    deposited: file.deposited.hex,
    copies: List.filled_by(file.replicas.size, number => replica_view(file, number)),
  }
}

fn replica_view(file: File, number: Size) -> ReplicaView {
  replica = file.replicas[number]
  ReplicaView {
    number,
    site: replica.site,
    location: replica.location,
    source: replica.source,
    condition: file.condition(replica).name,
    finding: replica.latest.map(reading => finding_view(reading.finding)),
    last_reading: replica.latest?.at,
    next_reading: schedule.next_reading(file, replica).due,
  }
}

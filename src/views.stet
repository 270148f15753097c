// What curators are shown of a file.
import json { Json }
import ./checksum { Checksum }
import ./evidence
import ./extra_readings
import ./file { File, Finding }
import ./policy { Policy }
import ./status { open_case, status_at }
import ./terms { good_sites, shows_health }

pub data FindingView { result: Text, checksum: Text? = none }
pub FindingView is Json

pub fn finding_view(finding: Finding) -> FindingView {
  match finding {
    :checksum(checksum) => FindingView { result: "read", checksum: checksum.hex }
    :missing => FindingView { result: "missing" }
    :unreadable => FindingView { result: "unreadable" }
  }
}

data ReplicaView {
  number: Int,
  site: Text,
  location: Text,
  source: Int?,
  witness: Int,
  condition: Text,
  finding: FindingView?,
  overruled: Bool,
  last_reading: Moment?,
  next_reading: Moment?,
}

ReplicaView is Json { writes_null = true }

data SupportView { checksum: Text, witnesses: Int }

pub data FileView {
  name: Text,
  title: Text,
  size: Int,
  deposited: Text,
  accepted: Text,
  revision: Int,
  status: Text,
  case: Text?,
  good_sites: Int,
  evidence: List<SupportView>,
  copies: List<ReplicaView>,
}

pub FileView is Json { writes_null = true }

pub fn file_view(name: Str, file: File, policy: Policy, now: Moment) -> FileView {
  claim shows_health(result.status, file, policy, now)
  claim result.good_sites == good_sites(file, policy)

  FileView {
    name,
    title: file.title,
    size: file.size,
    deposited: file.deposited.hex,
    accepted: file.accepted().hex,
    revision: file.revision,
    status: status_at(file, policy, now).name,
    case: open_case(file)?.reason(),
    good_sites: policy.good_sites(file),
    evidence: support_views(file),
    copies: List.filled_by(file.replicas.size, number => replica_view(file, number, policy, now)),
  }
}

fn support_views(file: File) -> List<SupportView> {
  var checksums: List<Checksum> = [file.accepted()]
  checksums.push_unique(file.deposited)
  for checksum in evidence.testimony(file) { checksums.push_unique(checksum) }
  checksums.map(checksum => {
    SupportView { checksum: checksum.hex, witnesses: evidence.support(file, checksum) }
  })
}

fn replica_view(file: File, number: Size, policy: Policy, now: Moment) -> ReplicaView {
  replica = file.replicas[number]
  ReplicaView {
    number,
    site: replica.site,
    location: replica.location,
    source: replica.source,
    witness: evidence.witness(file, number),
    condition: file.condition(replica).name,
    finding: replica.latest.map(reading => finding_view(reading.finding)),
    overruled: replica.overruled is some(checksum) and replica.checksum() == checksum,
    last_reading: replica.latest?.at,
    next_reading: extra_readings.next_due(file, replica, policy, now),
  }
}

pub data FileSummary { name: Text, title: Text, status: Text, case: Text?, good_sites: Int }
pub FileSummary is Json { writes_null = true }

pub fn file_summary(name: Str, file: File, policy: Policy, now: Moment) -> FileSummary {
  claim shows_health(result.status, file, policy, now)
  claim result.good_sites == good_sites(file, policy)

  FileSummary {
    name,
    title: file.title,
    status: status_at(file, policy, now).name,
    case: open_case(file)?.reason(),
    good_sites: policy.good_sites(file),
  }
}

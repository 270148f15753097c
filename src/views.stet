// What curators are shown of a file.
import json { Json }
import ./file { File }

data ReplicaView { number: Int, site: Text, location: Text, source: Int? }
ReplicaView is Json { writes_null = true }

pub data FileView { name: Text, title: Text, size: Int, deposited: Text, copies: List<ReplicaView> }
pub FileView is Json { writes_null = true }

pub fn file_view(name: Str, file: File) -> FileView {
  FileView {
    name,
    title: file.title,
    size: file.size,
    deposited: file.deposited.hex,
    copies: List.filled_by(file.replicas.size, number => replica_view(file, number)),
  }
}

fn replica_view(file: File, number: Size) -> ReplicaView {
  replica = file.replicas[number]
  ReplicaView { number, site: replica.site, location: replica.location, source: replica.source }
}

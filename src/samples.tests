// Builds files and orders for the tests that need no server.
import ./checksum { Checksum }
import ./file { CopyOrder, File, Finding, Order, Reading, Replica, Task }

pub const start = Moment.from_seconds(1_800_000_000)

pub fn checksum_of(letter: u8) -> Checksum { Checksum { hex: "{Char(letter)}".repeat(64) } }

// A letter stands for a checksum, where `d` is the deposit's. `-` is a missing copy.
pub fn finding_of(letter: u8) -> Finding {
  if letter == '-' { :missing } else { :checksum(checksum_of(letter)) }
}

// Each word is a copy at a site of its own: its readings in order, or `?` for none, and then `<`
// and the number of its source, if it has one. So "d aa<0" is a good copy and its damaged child.
// A word that ends in `@0` is at the same site as copy 0, and with `=0` at its location too.
pub fn file_of(copies: Str) -> File {
  var file = File { title: "Disk", size: 100, deposited: checksum_of('d') }
  for word in copies.words() {
    (_, twin) = word.cut('=')
    (lineage, site) = word.cut(if twin is none { '@' } else { '=' })
    (readings, source) = lineage.cut('<')
    var replica = Replica {
      site: "site{site else "{file.replicas.size}"}",
      location: "vault/{twin else "{file.replicas.size}"}",
      source: source.map(number => Size(number.to_int() else panic("a source is a number"))),
      added: start,
    }

    for letter in readings.bytes {
      if letter != '?' {
        replica.record(Reading { finding: finding_of(letter), at: start }, file.accepted())
      }
    }

    file.replicas.push(replica)
  }

  file
}

pub fn order_to(task: Task, issued: Moment = start, id: Str = "1") -> Order {
  Order { id, task, issued }
}

// An order for this site to make a new copy from copy 0.
pub fn copy_order_for(site: Str, issued: Moment = start, id: Str = "1") -> CopyOrder {
  CopyOrder { id, site, source: 0, issued }
}

// Gives a copy an open order. One to discard it also releases it.
pub fn give_order(
  edit file: File,
  number: Size,
  task: Task,
  issued: Moment = start,
  id: Str = "1",
) {
  file.replicas[number].order = order_to(task, issued, id)
  if task is :discard { file.replicas[number].standing = :released }
}

// As `file_of`, where copy 0 has order 1 open for this task.
pub fn with_order(copies: Str, task: Task) -> File {
  var file = file_of(copies)
  give_order(edit file, 0, task)
  file
}

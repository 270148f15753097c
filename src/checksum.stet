// Fingerprints of file contents.

// A SHA-256 in hex, as a client may send it.
pub type SentChecksum = Text
  where it.size == 64 and it.bytes.all(is_hex_digit), "must be a SHA-256, as 64 hex digits"

// The same in lower case, so that two spellings of one checksum never look like a disagreement.
pub data Checksum { hex: Text }

pub fn Checksum.new(sent: SentChecksum) -> Checksum { Checksum { hex: sent.lower_ascii() } }

fn is_hex_digit(byte: u8) -> Bool { byte is '0'..='9' | 'a'..='f' | 'A'..='F' }

expect Checksum("aB".repeat(32)) == Checksum("Ab".repeat(32))
expect SentChecksum.of(each("", "a".repeat(63), "a".repeat(65), "g".repeat(64))) is none

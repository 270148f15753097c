// A storage site, and how much work it may be given in a day.

// The name of a site or a file. It has to be usable in a path as it is.
pub type Name = Text
  where is_name(it),
    "must be 1 to 100 letters, digits, dots, dashes or underscores, starting with a letter or digit"

fn is_name(text: Str) -> Bool {
  1 <= text.size <= 100
    and text[0] is not '.' | '-' | '_'
    and text.bytes.all(byte => byte.is_letter() or byte.is_digit() or byte is '.' | '-' | '_')
}

// Up to a petabyte, which a JavaScript client can still read exactly.
pub type ByteCount = Int where 0 <= it <= 1_000_000_000_000_000
pub type FileCount = Int where 0 <= it <= 1_000_000_000

pub data Limits { daily_bytes: ByteCount, daily_files: FileCount }

// A receiving site takes new copies. A retiring one works as before, but no file can count on it.
pub type Mode = holding | receiving | retiring

// `key_hash` is the SHA-256 of its agent's key, in hex.
pub data Site { limits: Limits, key_hash: Text, mode: Mode = :holding }

// The work that a site has been given on one day.
pub data Usage { bytes: ByteCount = 0, files: FileCount = 0 }

// Returns the usage with one more file, or none if that doesn't fit in the day.
pub fn Usage.with_file(self, size: ByteCount, limits: Limits) -> Usage? {
  claim (result is not none)
    == (@bytes + size <= limits.daily_bytes and @files < limits.daily_files)
  claim if result is some(used) { used.bytes == @bytes + size and used.files == @files + 1 }

  if size > limits.daily_bytes - @bytes or @files >= limits.daily_files { return none }
  Usage { bytes: @bytes + size, files: @files + 1 }
}

expect is_name("den-haag") and is_name("WP5.1_disk-1")
expect not is_name(each("", "..", "a/b", "a b", "café", "a".repeat(101)))

// What has happened to a file. Entries are only ever added.
import ./file { Finding, Order }

// A Size here is a copy's number.
pub type Event =
  | deposited
  | registered(Size)
  | ordered(Size, Order)
  | expired(Size, Order)
  | reported(Size, Finding)
  | replaced(Size, Order)
  | discarded(Size)

// `by` is a curator's name, or `site:` and a site's. It's empty for what the server did by itself.
pub data Entry { at: Moment, by: Text, event: Event }

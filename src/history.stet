// What has happened to a file. Entries are only ever added.
import ./checksum { Checksum }
import ./file { CopyOrder, Finding, Order }

// A Size here is a copy's number, and a Text is a curator's reason.
pub type Event =
  | deposited
  | registered(Size)
  | ordered(Size, Order)
  | expired(Size, Order)
  | reported(Size, Finding)
  | replaced(Size, Order)
  | discarded(Size)
  | decided(Checksum, Text)
  | recheck_requested
  | written_off(Size, Text)
  | copy_ordered(CopyOrder)
  | copy_expired(CopyOrder)
  | copied(Size, CopyOrder)
  | moved(Size, Move)

// The locations that a copy had before and after a move within its site.
pub data Move { from: Text, to: Text }

pub fn Event.changes_evidence(self) -> Bool {
  match self {
    :ordered(_, order) => order.task is :discard  // which releases its copy
    :expired(_, _) | :copy_ordered(_) | :copy_expired(_) => false
    else => true
  }
}

// `by` is a curator's name, or `site:` and a site's. It's empty for what the server did by itself.
pub data Entry { at: Moment, by: Text, event: Event }

// The allowances for data that earlier versions saved.
import ./file { CopyOrder, File, Replica }
import ./repair
import ./terms { only_questions }

// Call this when an order has deleted or written to a location. Earlier versions let another copy
// be there, and that one has to be read again.
pub fn question_copies_at(edit file: File, site: Str, location: Str) {
  claim only_questions(old file, file)

  for number in 0..file.replicas.size {
    if file.replicas[number].is_present_at(site, location) { file.replicas[number].question() }
  }
}

// Earlier versions didn't save who added a copy, or that it had moved, so this guesses. Until it's
// moved, a copy that an order wrote has a source, and that order's id in its location.
pub fn looks_placed_by_curator(replica: Replica) -> Bool {
  source = replica.source else return true
  id = replica.location.split('/').first_where(is_order_id) else return true

  // Origins were saved before there were `copy` orders, so any other order was a repair.
  if replica.origin is not :copy_order {
    return replica.location != repair.replacement_location(id)
  }

  // A copy doesn't know its file's name, so this goes by the order's folder.
  folder = CopyOrder { id, site: replica.site, source, issued: replica.added }.location("")
  not "{replica.location}/".starts_with(folder)
}

fn is_order_id(text: Str) -> Bool {
  text.size == 32 and text.bytes.all(byte => byte is '0'..='9' | 'a'..='f')
}

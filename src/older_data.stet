// The allowances for data that earlier versions saved.
import ./file { File }
import ./terms { only_questions }

// Call this when an order has deleted or written to a location. Earlier versions let another copy
// be there, and that one has to be read again.
pub fn question_copies_at(edit file: File, site: Str, location: Str) {
  claim only_questions(old file, file)

  for number in 0..file.replicas.size {
    if file.replicas[number].is_present_at(site, location) { file.replicas[number].question() }
  }
}

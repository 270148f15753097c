import ./evidence
import ./file { Reading }
import ./samples { checksum_of, file_of, finding_of, give_order, start }

test "a decision for any stored checksum settles a dispute" {
  var file = file_of(each("d aa aa bb", "d aa a- ba bb"))
  decide(edit file, checksum_of(each('d', 'a', 'b')), 0)
  expect evidence.dispute(file) is none
  expect file.deposited == checksum_of('d')
}

test "a decision needs current evidence, some damage and a copy that has the checksum" {
  var tied = file_of("aa bb"), sound = file_of("d a")
  expect decide(edit tied, checksum_of('a'), 1) fails :evidence_changed
  expect decide(edit tied, checksum_of('d'), 0) fails :no_such_copy
  expect decide(edit sound, checksum_of('a'), 0) fails :nothing_to_decide
}

test "a new witness for the deposit record reopens a decision against it" {
  var file = file_of("aa ?")
  decide(edit file, checksum_of('a'), 0)
  file.replicas[1].record(Reading { finding: finding_of('d'), at: start }, file.accepted())
  expect evidence.dispute(file) == :tied
}

test "an overruled copy counts again when it reads differently" {
  var file = file_of("d aa aa")
  decide(edit file, checksum_of('d'), 0)
  for number in [1, 2] {
    file.replicas[number].record(Reading { finding: finding_of('b'), at: start }, file.accepted())
  }

  expect evidence.dispute(file) == :tied
}

test "a write-off is refused just when it ends a dispute, and leaves good and damaged copies" {
  var held = file_of(each("aa aa d", "a aa d", "aa aa d d", "a a d --"))
  expect write_off(edit held, 0) fails :decision_needed

  var free = file_of(each("aa", "aa --", "d aa aa", "aa aa aa d", "aa a d", "a a d", "aa bb d"))
  write_off(edit free, 0)
  expect free.replicas[0].standing is :written_off
}

test "a write-off can't let the discard of a released copy go ahead" {
  var file = file_of("aa aa d@1")
  file.replicas[1].standing = :released
  expect write_off(edit file, each(0, 1)) fails :decision_needed

  give_order(edit file, 1, :discard)
  expect write_off(edit file, 1) fails :discard_pending
}

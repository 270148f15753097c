import ./file { Reading }
import ./samples { file_of, start }

test "a damaged copy is repaired from the most recently verified one" {
  var file = file_of("aa d d d")
  file.replicas[2].record(
    Reading { finding: samples.finding_of('d'), at: start + 1h },
    file.accepted(),
  )
  expect source_for(file, 0, start + 2h) == 2
}

test "a source has to have been verified in the last seven days" {
  file = file_of("aa d")
  expect source_for(file, 0, start + each(0s, 168h - 1ms)) == 1
  expect source_for(file, 0, start + each(-1ms, 168h)) is none
  expect repairable_until(file, 0) == start + 168h
}

test "nothing is repaired after one bad reading, or while the evidence is disputed" {
  expect source_for(file_of(each("d d", "a d", "aa ?", "aa aa d", "aa a d d")), 0, start) is none
}

test "a site makes one replacement at a time" {
  expect source_for(file_of("aa d {each("?", "b", "d")}<1@0"), 0, start) is none

  failed = file_of("aa d bb<1@0")
  expect source_for(failed, 0, start) is none and source_for(failed, 2, start) == 1
}

test "a site gives up when it holds three damaged copies" {
  file = file_of("aa d bb<1@0 cc<1@0")
  expect source_for(file, each(0, 2, 3), start) is none
  expect has_given_up(file, "site0") and not has_given_up(file, "site1")
}

test "a damaged copy is kept until a replacement at its own site has passed" {
  expect not may_discard(
    file_of(each("aa d d", "aa d ?<1@0", "aa d b<1@0", "aa d bb<1@0")),
    0,
    start,
  )

  replaced = file_of("aa d d<1@0")
  expect may_discard(replaced, 0, start + each(0s, 168h - 1ms))
  expect not may_discard(replaced, 0, start + each(-1ms, 168h))
  expect not may_discard(replaced, each(1, 2), start)
  expect discardable_until(replaced, 0) == start + 168h
}

test "it's kept while another stored copy has its location" {
  var file = file_of("aa d {each("d=0", "bb=0")} d@0")
  expect not may_discard(file, each(0, 2), start) and discardable_until(file, 0) is none

  file.replicas[2].standing = each(:released, :discarded, :written_off)
  expect may_discard(file, 0, start)
}

test "it's kept while another copy is unheard, or the evidence is disputed" {
  expect not may_discard(file_of("aa d d<1@0 {each("?", "b", "aa")}"), 0, start)
  expect may_discard(file_of("aa d d<1@0 {each("d", "bb", "aa<0")}"), 0, start)

  var file = file_of("aa d d<1@0 d")
  file.replicas[3].record(
    Reading { finding: samples.finding_of('d'), at: start - 168h },
    file.accepted(),
  )
  expect not may_discard(file, 0, start)
}

test "a copy whose move is unconfirmed is kept, but holds up no other discard" {
  var file = file_of("-- d bb@0 d@0")
  file.replicas[0].placement = :move_unconfirmed
  expect not may_discard(file, 0, start) and discardable_until(file, 0) is none
  expect may_discard(file, 2, start)
}

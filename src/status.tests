import ./samples { file_of, start }

test "a file's status follows its copies" {
  expect status_of(file_of("")) == :no_copies
  expect status_of(file_of(each("d", "d aad"))) == :sound
  expect status_of(file_of(each("?", "a", "d ?", "d a a"))) == :checking
  expect status_of(file_of(each("d aa", "d -- ?"))) == :repairing
  expect status_of(file_of(each("aa", "--", "d aa a"))) == :case
}

test "an unconfirmed move is a case while its copy is damaged, unless there's another" {
  for (copies, reason) in [
    ("d d", ""),
    ("d- d aa", ""),
    ("-- d", "move_unconfirmed"),
    ("-- d d@0", "move_unconfirmed"),
    ("--", "no_good_copy"),
    ("aa aa d", "tied"),
    ("-- d bb@0 cc@0", "repairs_failing"),
  ] {
    var file = file_of(copies)
    file.replicas[0].placement = :move_unconfirmed
    expect (open_case(file)?.reason() else "") == reason
  }
}

test "a file is overdue from 97 days after a reading, and more than a day before one" {
  expect status_at(file_of("d"), Policy {}, start + each(-24h, 0s, 24h * 97 - 1ms)) == :sound
  expect status_at(file_of("d"), Policy {}, start + each(-24h - 1ms, 24h * 97)) == :overdue
}

test "two good copies at one site are one good site" {
  two_sites = Policy { min_sites: 2 }
  expect status_at(file_of("d d@0"), two_sites, start) == :short
  expect status_at(file_of(each("d d", "d d@0 d")), two_sites, start) == :sound
}

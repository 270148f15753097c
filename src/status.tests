import ./samples { file_of, start }

test "a file's status follows its copies" {
  expect status_of(file_of("")) == :no_copies
  expect status_of(file_of(each("d", "d aad"))) == :sound
  expect status_of(file_of(each("?", "a", "d ?", "d a a"))) == :checking
  expect status_of(file_of(each("d aa", "d -- ?"))) == :repairing
  expect status_of(file_of(each("aa", "--", "d aa a"))) == :case
}

test "a file is overdue from 97 days after a reading, and more than a day before one" {
  expect status_at(file_of("d"), start + each(-24h, 0s, 24h * 97 - 1ms)) == :sound
  expect status_at(file_of("d"), start + each(-24h - 1ms, 24h * 97)) == :overdue
}

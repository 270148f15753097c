import ./samples { file_of }

test "a file's status follows its copies" {
  expect status_of(file_of("")) == :no_copies
  expect status_of(file_of(each("d", "d aad"))) == :sound
  expect status_of(file_of(each("?", "a", "d ?", "d a a"))) == :checking
  expect status_of(file_of(each("d aa", "d -- ?"))) == :repairing
  expect status_of(file_of(each("aa", "--", "d aa a"))) == :case
}

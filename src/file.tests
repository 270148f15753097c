import ./samples { file_of }

fn condition_after(readings: Str) -> Condition {
  file = file_of(readings)
  file.condition(file.replicas[0])
}

test "it takes two bad readings in a row to call a copy damaged" {
  expect condition_after("?") == :unread
  expect condition_after(each("d", "ad", "aad")) == :good
  expect condition_after(each("a", "-", "da", "ada")) == :suspect
  expect condition_after(each("aa", "ab", "--", "da-")) == :damaged
}

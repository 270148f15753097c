import ./samples { file_of, start }

// Returns why the first copy is read next, and after how long.
fn next_for(copies: Str) -> (Reason, Duration) {
  file = file_of(copies)
  next = next_reading(file, file.replicas[0]) else panic("the copy is stored")
  (next.reason, next.due - start)
}

test "a new or suspect copy is read at once, and any other after 90 days" {
  expect next_for("? d") == (:first_reading, 0s)
  expect next_for("da d") == (:second_reading, 0s)
  expect next_for(each("d d", "d a", "aa d")) == (:routine, 2160h)
}

test "confirmed damage brings the other sites' readings forward" {
  expect next_for("? aa") == (:comparison, 0s)
  expect next_for("d aa") == (:comparison, 168h)
}

import ./samples { file_of, start }

// The numbers of the copies that are due, once every reading is a week old.
fn due(copies: Str, policy: Policy, now: Moment = start + 168h) -> List<Int> {
  file = file_of(copies)
  var numbers = List<Int>()
  for number, replica in file.replicas {
    if is_due(file, replica, policy, now) { numbers.push(number) }
  }

  numbers
}

test "every good copy is read for a copy order that lacks only that" {
  policy = Policy { min_sites: 4, receiving: ["new"], retiring: ["site0"] }
  expect due("d d aa ?", policy) == [0, 1]
  expect due("d d aa ?", policy, start + 168h - 1ms).is_empty()
  expect due("d d aa aa", policy).is_empty()
  expect due("d ? ? ? ?", policy).is_empty()
  expect due("d d", Policy { ..policy, receiving: each([], ["site1"]) }).is_empty()
}

test "the good copies that are staying are read for a withdrawal that lacks only that" {
  policy = Policy { min_sites: 2, retiring: ["site0"] }
  expect due("d d d bb", policy) == [1, 2]
  expect due("d d d bb", policy, start + each(168h - 1ms, 24h * 97)).is_empty()
  expect due(each("d d", "d d d a", "d d d aa aa"), policy).is_empty()
  expect due("d d d", Policy { ..policy, retiring: ["elsewhere"] }).is_empty()
}

test "an extra reading is shown as due from when the last one stopped being recent" {
  (file, policy) = (file_of("d"), Policy { min_sites: 2, receiving: ["new"] })
  expect next_due(file, file.replicas[0], policy, start + 200h) == start + 168h
  expect next_due(file, file.replicas[0], policy, start - 1h) == start - 1h
  expect next_due(file, file.replicas[0], policy, start) == start + schedule.routine_interval
}

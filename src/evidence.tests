import ./samples { checksum_of, file_of }

fn support_for(letter: u8, copies: Str) -> Int { support(file_of(copies), checksum_of(letter)) }

test "the deposit record and each independent copy are a witness" {
  expect support_for('d', "") == 1
  expect support_for('d', "d d ? -- aa") == 3
  expect support_for('a', "aa a d") == 2
}

test "copies descended from one doubtful source are one witness" {
  expect support_for('a', "aa aa<0 aa<0 aa<2") == 1
  expect support_for('a', "{each("?", "--", "b", "bb")} aa<0 aa<0") == 1
  expect support_for('d', "aa d<0 d<0 d<1") == 2

  // A good copy in between doesn't make them independent.
  expect support_for('a', "bb d<0 aa<1 aa<1") == 1
}

test "copies of a good source, or of different doubtful ones, are separate witnesses" {
  expect support_for('a', "d aa<0 aa<0") == 2
  expect support_for('a', "? ? aa<0 aa<1") == 2
  expect support_for('a', "d ?<0 ?<0 aa<1 aa<2") == 2
}

test "a lone dissenter is outweighed, however often it has been copied" {
  expect dispute(file_of(each("d", "d aa", "d --", "d aa bb", "d aa aa<1 aa<1 aa<2"))) is none
}

test "equal evidence is a tie" {
  expect dispute(file_of(each("aa", "aa bb", "aa aa<0 aa<0", "d aa aa", "d aa a"))) == :tied
}

test "a copy stands by a wrong checksum until it reads right" {
  expect dispute(file_of("d aa {each("a-", "aa--", "aabb", "b-a-c")}")) == :tied
  expect dispute(file_of("d aa {each("aad", "a-d", "ad--", "abdb")}")) is none

  // It's no witness for the record once it has failed.
  expect support_for('d', "d-") == 1
}

test "independent witnesses for another checksum are a conflict, whoever has more" {
  expect dispute(file_of(each("aa aa", "d aa aa aa", "d d d aa aa"))) == :conflict
}

test "the record alone can't repair anything" {
  expect dispute(file_of(each("", "?", "-- --"))) == :no_good_copy
}

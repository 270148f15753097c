// Disputes that outlast a fall in their count of witnesses.
import server/scenarios { TestClient, kill, start }
import ./curation
import ./file { Task }
import ./orders
import ./report { Report }
import ./samples { file_of, finding_of, give_order }
import ./scenes {
  carry_out, fail_to_read, has_no_work, new_site, post_copy, post_decision, post_recheck, read_as,
  report_done, show, site_with_copy, take_order, with_delft,
}

with scenarios

// Expects this case, with these counts of witnesses for the deposit's checksum and the other one.
fn expect_case(case: Str?, in_favor: Int, against: Int) {
  file = show("wp51")
  expect file.json_at("case") == if case is some(name) { "\"{name}\"" } else { "null" }
  expect file.text_at("status") == if case is none { "repairing" } else { "case" }
  expect file.int_at("evidence.0.witnesses") == in_favor
  expect file.int_at("evidence.1.witnesses") == against
}

fn decide_for_deposit() {
  expect post_decision("wp51", "d", show("wp51").int_at("revision")).status() == 200
}

data Family { delft: TestClient, children: List<TestClient>, gouda: TestClient }

// Copies 1 to 3 came from Delft's, and tie with it, Gouda's and the record. All are to be
// rechecked.
fn with_tied_family(scene: fn(Family)) {
  with_delft("d", delft => {
    children = ["leiden", "utrecht", "breda"].map(site => {
      agent = new_site(site)
      expect post_copy("wp51", site, source: 0, location: "vault/f").status() == 201
      read_as(agent, "aa")
      agent
    })

    gouda = site_with_copy("gouda", "d")
    read_as(delft, "d")
    expect_case("tied", 3, 3)
    expect post_recheck().status() == 200
    scene(Family { delft, children, gouda })
  })
}

test "a bad reading of their source doesn't end a dispute among its copies" {
  with_tied_family(family => {
    leiden = family.children[0]
    fail_to_read(family.delft)
    expect_case("conflict", 2, 1)
    read_as(family.gouda, "d")
    read_as(leiden, "a")
    expect has_no_work(leiden)
    kill()
    start([])
    expect has_no_work(leiden)

    decide_for_deposit()
    expect take_order(leiden, "repair").text_at("items.0.source.site") == "gouda"
  })
}

test "a source that gives its copies' checksum settles their dispute" {
  with_tied_family(family => {
    read_as(family.delft, each("a", "ba"))
    expect_case(none, 2, 1)
    read_as(family.gouda, "d")
    read_as(family.children[0], "a")
    _ = take_order(family.children[0], "repair")
  })
}

test "reporting a discard doesn't end the conflict that its copy was in" {
  with_delft("d", delft => {
    (leiden, utrecht) = (site_with_copy("leiden", "d"), site_with_copy("utrecht", "d"))
    expect post_recheck().status() == 200
    for agent in [leiden, utrecht] { read_as(agent, "d") }
    read_as(delft, "aa")
    carry_out(delft, "repair")
    read_as(delft, "d")
    discard = take_order(delft, "discard").text_at("items.0.id")

    expect post_recheck().status() == 200
    read_as(leiden, "aa")
    read_as(utrecht, "d")
    expect_case("conflict", 3, 2)
    expect report_done(delft, discard).status() == 204
    expect show("wp51").text_at("copies.0.condition") == "discarded"
    expect_case("conflict", 3, 1)
    expect has_no_work(leiden)

    if each(true, false) {
      decide_for_deposit()
      _ = take_order(leiden, "repair")
    } else {
      expect post_recheck().status() == 200
      read_as(leiden, "d")
      expect show("wp51").text_at("status") == "sound"
    }
  })
}

fn complete_task(edit file: File, number: Size, task: Task, result: Report) {
  give_order(edit file, number, task)
  _ = orders.complete(edit file, number, result, samples.start)
}

fn discard(edit file: File, number: Size) { complete_task(edit file, number, :discard, :done) }

// Each word is a copy's number and what it's read as, in the letters of samples.tests.
fn reread(edit file: File, readings: Str) {
  for word in readings.words() {
    complete_task(edit file, Size(word[0] - '0'), :reread, :found(finding_of(word[1])))
  }
}

fn after_readings(copies: Str, readings: Str) -> File {
  var file = file_of(copies)
  reread(edit file, readings)
  file
}

// Copies 1 and 2 agree with each other, against their source and an independent copy.
const siblings = "d aa<0 aa<0 d"

fn dispute_after(readings: Str, copies: Str = siblings) -> evidence.Dispute? {
  evidence.dispute(after_readings(copies, readings))
}

test "a kept conflict lasts until no copy gives its checksum, and doesn't then come back" {
  expect dispute_after(each("0-", "0b", "0- 0-", "0- 1d", "0- 1d 0d", "0- 1d 2-", "0- 1d 2b"))
    == :conflict
  expect dispute_after(each("0- 1d 2d", "0- 1d 2d 2a 2a")) is none
}

test "it's a tie if the counts make it one" {
  expect dispute_after(each("0- 3-", "0- 0d 3-")) == :tied
}

test "none is kept after a right reading, or while two witnesses remain" {
  expect dispute_after("1d") is none
  expect dispute_after("0- 4d", "{siblings} aa") is none
}

test "only a source of all the copies that agreed can explain them, and just for its checksum" {
  expect dispute_after(each("0- 1a", "0- 2d 1a", "0- 3a 3d"), "{siblings} aa<1") == :conflict
  expect dispute_after(each("1- 0a", "0- 1a"), "d d<0 aa<1 aa<1 d") is none

  two_pairs = "{siblings} bb<0 bb<0"
  expect dispute_after("0a", two_pairs) == :conflict
  expect dispute_after("0a 4d 5d", two_pairs) is none
}

test "a write-off ends a kept conflict only if that leaves nothing to replace" {
  var file = after_readings(siblings, "0-"), with_damage = after_readings(siblings, "0- 0-")
  curation.write_off(edit file, 1)
  expect evidence.dispute(file) == :conflict
  curation.write_off(edit file, 2)
  expect evidence.dispute(file) is none

  curation.write_off(edit with_damage, 1)
  expect curation.write_off(edit with_damage, 2) fails :decision_needed
}

test "a conflict that a discard leaves isn't settled by rereading its last witness" {
  var file = file_of("aa aa d d aa<1")
  discard(edit file, 0)
  reread(edit file, "1a 4d 1a")
  expect evidence.dispute(file) == :conflict
}

test "a conflict ends when its last witness is discarded" {
  var file = file_of("aa aa d d")
  for number in 0..2 { discard(edit file, number) }
  expect evidence.dispute(file) is none
}

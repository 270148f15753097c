// Disputes that outlast a fall in their count of witnesses, through the real server.
import server/scenarios { TestClient, kill, start }
import ./scenes {
  fail_to_read, has_no_work, new_site, post_copy, post_decision, post_recheck, read_as, show,
  site_with_copy, take_order, with_delft,
}

with scenarios

// Expects this case, with these counts of witnesses for the deposit's checksum and the other one.
fn expect_case(case: Str?, in_favor: Int, against: Int) {
  file = show("wp51")
  expect file.json_at("case") == if case is some(name) { "\"{name}\"" } else { "null" }
  expect file.text_at("status") == if case is none { "repairing" } else { "case" }
  expect file.int_at("evidence.0.witnesses") == in_favor
  expect file.int_at("evidence.1.witnesses") == against
}

fn decide_for_deposit() {
  expect post_decision("wp51", "d", show("wp51").int_at("revision")).status() == 200
}

data Family { delft: TestClient, children: List<TestClient>, gouda: TestClient }

// Copies 1 to 3 came from Delft's, and tie with it, Gouda's and the record. All are to be
// rechecked.
fn with_tied_family(scene: fn(Family)) {
  with_delft("d", delft => {
    children = ["leiden", "utrecht", "breda"].map(site => {
      agent = new_site(site)
      expect post_copy("wp51", site, source: 0, location: "vault/f").status() == 201
      read_as(agent, "aa")
      agent
    })

    gouda = site_with_copy("gouda", "d")
    read_as(delft, "d")
    expect_case("tied", 3, 3)
    expect post_recheck().status() == 200
    scene(Family { delft, children, gouda })
  })
}

test "a bad reading of their source doesn't end a dispute among its copies" {
  with_tied_family(family => {
    leiden = family.children[0]
    fail_to_read(family.delft)
    expect_case("conflict", 2, 1)
    read_as(family.gouda, "d")
    read_as(leiden, "a")
    expect has_no_work(leiden)
    kill()
    start([])
    expect has_no_work(leiden)

    decide_for_deposit()
    expect take_order(leiden, "repair").text_at("items.0.source.site") == "gouda"
  })
}

test "a source that gives its copies' checksum settles their dispute" {
  with_tied_family(family => {
    read_as(family.delft, "a")
    expect_case(none, 2, 1)
    read_as(family.gouda, "d")
    read_as(family.children[0], "a")
    _ = take_order(family.children[0], "repair")
  })
}

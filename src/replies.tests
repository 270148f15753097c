// The details of replies that clients rely on, through the real server: a copy's evidence, the
// history, pages, and which refusal comes first.
import json { Json }
import server/scenarios { TestClient, kill, start }
import ./scenes {
  agent_with_key, carry_out, column, curator, fail_to_read, is_refused, new_file, new_site,
  post_copy, post_decision, post_move, post_recheck, read_as, read_at, report_done, report_sum,
  show, show_history, sum, take_order, with_server,
}

with scenarios

fn register(file: Str, site: Str, source: Int? = none, location: Str = "vault/f") {
  expect post_copy(file, site, source, location).status() == 201
}

// Runs a scene with Delft, whose copy of wp51 is unread, Leiden, whose copy is good, and Utrecht,
// which has none.
fn with_three_sites(scene: fn(TestClient, TestClient, TestClient)) {
  with_server(() => {
    agents = ["delft", "leiden", "utrecht"].map(site => new_site(site, 1000, 100))
    new_file("wp51", [], size: 5)
    for site in ["delft", "leiden"] { register("wp51", site) }
    read_as(agents[1], "d")
    scene(agents[0], agents[1], agents[2])
  })
}

fn add_dos() {
  new_file("dos", [], size: 5)
  register("dos", "delft", location: "vault/g")
}

// Has a site find its copy damaged and replace it. Returns the id of its order to discard.
fn reach_discard(agent: TestClient) -> Text {
  read_as(agent, "aa")
  carry_out(agent, "repair")
  read_as(agent, "d")
  take_order(agent, "discard").text_at("items.0.id")
}

data Entry { event: Text, number: Int? = none, action: Text? = none }
Entry is Json { number as "copy" }
data Entries is Json { items: List<Entry> }

test "the history of a repair names each step's copy and action" {
  with_three_sites((delft, _, _) => {
    expect report_done(delft, reach_discard(delft)).status() == 204
    expect post_recheck().status() == 200

    entries = json.decode<Entries>(show_history().body).items
    expect entries[..7] == [
      Entry { event: "recheck_requested" },
      Entry { event: "discarded", number: 0 },
      Entry { event: "ordered", number: 0, action: "discard" },
      Entry { event: "reported", number: 2 },
      Entry { event: "ordered", number: 2, action: "read" },
      Entry { event: "replaced", number: 2, action: "repair" },
      Entry { event: "ordered", number: 0, action: "repair" },
    ]
  })
}

test "a copy shows its witness and its finding, and whether a decision overruled that" {
  with_three_sites((delft, _, utrecht) => {
    register("wp51", "utrecht", source: 0)
    read_as(delft, "aa")
    read_as(utrecht, "a")
    fail_to_read(utrecht)
    file = show("wp51")
    expect file.json_at("copies.2.finding") == `{"result":"unreadable"}`
    for number, witness in [0, 1, 0] {
      expect file.int_at("copies.{number}.witness") == witness
      expect file.json_at("copies.{number}.overruled") == "false"
    }

    decided = post_decision("wp51", "d", file.int_at("revision"))
    for number, overruled in ["true", "false", "false"] {
      expect decided.json_at("copies.{number}.overruled") == overruled
    }

    expect decided.json_at("evidence") == "[\{\"checksum\":\"{sum("d")}\",\"witnesses\":2}]"
  })
}

test "sites are listed in pages of 1 to 200" {
  with_three_sites((_, _, _) => {
    first = curator().get("/sites?limit=2")
    expect column(first, "name") == ["delft", "leiden"]
    second = curator().get("/sites?limit=2&from={first.text_at("next")}")
    expect column(second, "name") == ["utrecht"] and second.json_at("next") == "null"
    for (limit, status) in [(0, 400), (200, 200), (201, 400)] {
      expect curator().get("/sites?limit={limit}").status() == status
    }
  })
}

test "a page of open orders is counted in files" {
  with_three_sites((delft, _, _) => {
    read_as(delft, "aa")
    carry_out(delft, "repair")
    expect post_recheck().status() == 200
    add_dos()
    expect delft.post("/orders", "").int_at("items.size") == 3

    first = delft.get("/orders?limit=1")
    expect column(first, "file") == ["dos"]
    second = delft.get("/orders?limit=1&from={first.text_at("next")}")
    expect column(second, "file") == ["wp51", "wp51"] and second.json_at("next") == "null"
  })
}

test "an order outlasts the key that it was taken with" {
  with_three_sites((delft, _, _) => {
    given = take_order(delft, "read")
    id = given.text_at("items.0.id")
    renewed = agent_with_key("delft", curator().post("/sites/delft/key", ""))
    expect report_sum(delft, id, "d").status() == 401
    expect renewed.get("/orders").json_at("items") == given.json_at("items")
    expect report_sum(renewed, id, "d").status() == 204
    expect show("wp51").text_at("status") == "sound"
    expect curator().post("/sites/breda/key", "").status() == 404
  })
}

test "a registration is refused for its file, its site, its source and its size, in that order" {
  with_three_sites((_, _, _) => {
    new_file("big", [], size: 1001)
    expect post_copy("other", "breda", 7, "vault/f").status() == 404
    expect post_copy("big", "breda", 7, "vault/f").status() == 400
    for file in ["big", "wp51"] {
      expect is_refused(post_copy(file, "delft", 7, "vault/f"), "no_such_source")
    }

    expect is_refused(post_copy("big", "delft", none, "vault/f"), "file_too_large")
  })
}

test "a released copy keeps another file's copy from its location, but not from moving" {
  with_three_sites((delft, _, _) => {
    _ = reach_discard(delft)
    add_dos()
    expect is_refused(post_move(0, "vault/f", "dos"), "location_taken")
    expect post_move(0, "shelf/g", "dos").status() == 200
  })
}

test "a kept conflict is shown before an unconfirmed move, and both outlast a restart" {
  with_three_sites((delft, leiden, utrecht) => {
    register("wp51", "utrecht")
    read_as(utrecht, "d")
    discard = reach_discard(delft)
    expect post_move(1, "shelf/f").status() == 200
    for _ in 0..2 { read_at(leiden, "shelf/f", "a") }
    expect report_done(delft, discard).status() == 204
    (file, events) = (show("wp51"), show_history())
    expect file.text_at("case") == "conflict"

    kill()
    start([])
    expect show("wp51").body == file.body and show_history().body == events.body
    expect post_decision("wp51", "d", file.int_at("revision")).text_at("case") == "move_unconfirmed"
    _ = take_order(leiden, "repair")
  })
}

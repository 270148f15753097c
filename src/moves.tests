// Moving a copy within its site, through the real server.
import tasks
import server/scenarios { TestClient, kill, start }
import ./scenes {
  carry_out, column, curator, fail_to_read, has_no_work, is_refused, listed_ids, new_file,
  pass_a_day, post_copy, post_file, post_move, post_recheck, post_write_off, read_as, read_at,
  report_done, report_sum, show, show_history, site_with_copy, take_order, with_damage, with_delft,
}

with scenarios

// Runs a scene with the agents of Delft and Leiden, whose copies of wp51 at vault/f are good.
fn with_two_sites(scene: fn(TestClient, TestClient)) {
  with_delft("d", delft => scene(delft, site_with_copy("leiden", "d")))
}

fn move(number: Int, location: Str) { expect post_move(number, location).status() == 200 }

// All that a curator can see of wp51.
fn record() -> (Text, Text) { (show("wp51").body, show_history().body) }

// Runs a scene with Delft and Leiden, once Delft's damaged copy 0 has a good replacement in copy 2.
fn with_replacement(scene: fn(TestClient, TestClient)) {
  with_damage((delft, leiden) => {
    carry_out(delft, "repair")
    read_as(delft, "d")
    scene(delft, leiden)
  })
}

test "a moved copy keeps its evidence, and only it is read again" {
  with_two_sites((delft, leiden) => {
    before = show("wp51")
    file = post_move(0, "shelf/f")
    expect file.status() == 200 and file.text_at("status") == "sound"
    expect file.int_at("copies.size") == 2 and file.int_at("evidence.0.witnesses") == 3
    expect file.int_at("revision") == before.int_at("revision") + 1
    expect file.text_at("copies.0.condition") == "good"
    expect file.text_at("copies.0.location") == "shelf/f"
    expect file.text_at("copies.0.last_reading") == before.text_at("copies.0.last_reading")

    events = show_history()
    expect events.text_at("items.0.event") == "moved" and events.text_at("items.0.by") == "marit"
    expect events.int_at("items.0.copy") == 0
    expect events.text_at("items.0.from") == "vault/f" and events.text_at("items.0.to") == "shelf/f"

    kill()
    start([])
    expect record() == (file.body, events.body) and has_no_work(leiden)
    read_at(delft, "shelf/f", "d")
  })
}

test "a repaired file is put back at its old path" {
  with_replacement((delft, leiden) => {
    carry_out(delft, "discard")
    expect post_move(2, "vault/f").int_at("copies.2.source") == 1
    read_at(delft, "vault/f", "d")
    expect show("wp51").text_at("status") == "sound" and has_no_work(delft) and has_no_work(leiden)
  })
}

test "a mistyped move is mended by another" {
  with_two_sites((delft, _) => {
    move(0, "shelf/typo")
    order = take_order(delft, "read")
    expect order.text_at("items.0.location") == "shelf/typo"
    id = order.text_at("items.0.id")
    expect delft.post("/orders/{id}/report", `{"result":"missing"}`).status() == 204
    expect show("wp51").text_at("copies.0.condition") == "suspect"

    expect post_move(0, "shelf/f").text_at("copies.0.condition") == "suspect"
    read_at(delft, "shelf/f", "d")
    expect show("wp51").text_at("status") == "sound"
  })
}

test "a copy whose move was mistyped is repaired, but makes a case and isn't discarded" {
  with_two_sites((delft, _) => {
    move(0, "shelf/")
    for _ in 0..2 { fail_to_read(delft) }
    expect column(curator().get("/files?status=case"), "case") == ["move_unconfirmed"]
    carry_out(delft, "repair")
    read_as(delft, "d")
    expect has_no_work(delft)
    kill()
    start([])
    expect has_no_work(delft) and show("wp51").text_at("case") == "move_unconfirmed"

    if each(true, false) {
      expect post_write_off(0).status() == 200
    } else {
      move(0, "shelf/f")
      read_at(delft, "shelf/f", "d")
    }

    expect show("wp51").text_at("status") == "sound"
  })
}

test "an order to read the old location is closed, and still counts against its day" {
  with_two_sites((delft, _) => {
    expect post_recheck().status() == 200
    id = take_order(delft, "read").text_at("items.0.id")
    move(0, "shelf/f")
    expect delft.get("/orders").int_at("items.size") == 0
    expect report_sum(delft, id, "d").status() == 404

    read_at(delft, "shelf/f", "d")
    site = delft.get("/site")
    expect site.int_at("today.files") == 3 and site.int_at("today.bytes") == 15
    expect has_no_work(delft)
  })
}

test "a repair names its source's new location" {
  with_two_sites((delft, leiden) => {
    move(1, "shelf/f")
    expect post_recheck().status() == 200
    read_at(leiden, "shelf/f", "d")
    read_as(delft, "aa")
    source = take_order(delft, "repair").json_at("items.0.source")
    expect source == `{"site":"leiden","location":"shelf/f"}`
  })
}

test "a move frees the old location, and takes the new one" {
  with_two_sites((_, _) => {
    move(0, "shelf/f")
    expect post_file("dos").status() == 201
    expect is_refused(post_copy("dos", "delft", location: "shelf/f"), "location_taken")
    expect post_copy("dos", "delft", location: "vault/f").status() == 201
  })
}

test "a move to where the copy is changes nothing" {
  with_two_sites((delft, _) => {
    before = record()
    reply = post_move(0, "vault/f")
    expect reply.status() == 200 and reply.body == before.0
    expect record() == before and has_no_work(delft)
  })
}

test "a move needs a curator, a copy that's still there and a location" {
  with_two_sites((delft, _) => {
    expect post_write_off(1).status() == 200
    before = record()
    expect is_refused(post_move(9, "shelf/f"), "no_such_copy")
    for location in ["shelf/f", "vault/f"] {
      expect is_refused(post_move(1, location), "no_such_copy")
    }

    expect post_move(0, "shelf/f", file: "other").status() == 404

    path = "/files/wp51/copies/0/move"
    expect curator().post(path, `{}`).status() == 400
    expect post_move(0, "").status() == 400 and post_move(0, "x".repeat(1001)).status() == 400
    expect delft.post(path, `{"location":"shelf/f"}`).status() == 403
    expect record() == before and show("wp51").text_at("copies.0.location") == "vault/f"
    move(0, "x".repeat(1000))
  })
}

fn expect_refusal(number: Int, location: Str, code: Str) {
  before = record()
  expect is_refused(post_move(number, location), code) and record() == before
}

test "no move gets in the way of a repair or its discard" {
  with_damage((delft, _) => {
    repair = take_order(delft, "repair")
    expect_refusal(0, repair.text_at("items.0.location"), "location_taken")
    expect report_done(delft, repair.text_at("items.0.id")).status() == 204
    read_as(delft, "d")
    expect_refusal(2, "vault/f", "location_taken")

    discard = take_order(delft, "discard")
    expect_refusal(2, "vault/f", "discard_pending")
    expect_refusal(0, "attic/f", "discard_pending")
    move(0, "vault/f")
    expect report_done(delft, discard.text_at("items.0.id")).status() == 204
    expect_refusal(0, "attic/f", "no_such_copy")
  })
}

test "a damaged copy that moves keeps its repair, and isn't discarded" {
  with_damage((delft, _) => {
    id = take_order(delft, "repair").text_at("items.0.id")
    move(0, "attic/f")
    expect delft.get("/orders").text_at("items.0.id") == id
    expect report_done(delft, id).status() == 204
    move(2, "vault/f")

    batch = delft.post("/orders", "")
    expect column(batch, "location") == ["attic/f", "vault/f"]
    expect report_sum(delft, batch.text_at("items.1.id"), "d").status() == 204
    expect has_no_work(delft)
    expect report_sum(delft, batch.text_at("items.0.id"), "a").status() == 204
    read_at(delft, "attic/f", "a")
    expect has_no_work(delft) and show("wp51").text_at("case") == "move_unconfirmed"
  })
}

test "a copy that decays after it has read right at its new location is discarded there" {
  with_two_sites((delft, leiden) => {
    move(0, "attic/f")
    read_at(delft, "attic/f", "d")
    expect post_recheck().status() == 200
    read_as(leiden, "d")
    read_as(delft, "aa")
    carry_out(delft, "repair")
    read_as(delft, "d")
    expect show("wp51").text_at("status") == "repairing"
    expect take_order(delft, "discard").text_at("items.0.location") == "attic/f"
  })
}

test "a discard waits until a moved copy has passed at its new location" {
  with_replacement((delft, leiden) => {
    move(2, "shelf/f")
    read_at(delft, "shelf/f", "d")
    read_at(delft, "vault/f", "a")
    id = take_order(delft, "discard").text_at("items.0.id")

    move(1, "attic/f")
    expect delft.get("/orders").int_at("items.size") == 0
    read_at(leiden, "attic/f", "d")
    expect listed_ids(delft) == [id]
  })
}

test "a replacement is kept if its move is recorded just before the site makes it" {
  with_replacement((delft, _) => {
    move(2, "./vault/f")
    batch = delft.post("/orders", "")
    expect column(batch, "location") == ["vault/f", "./vault/f"]
    for id in column(batch, "id") { expect report_sum(delft, id, "a").status() == 204 }

    read_at(delft, "./vault/f", "d")
    read_at(delft, "vault/f", "d")
    for number in [0, 2] {
      expect show("wp51").text_at("copies.{number}.condition") == "good"
    }

    expect has_no_work(delft)
  })
}

test "the damaged copy is read again once a moved one passes, whatever its location" {
  with_replacement((delft, _) => {
    move(2, "shelf/f")
    kill()
    start([])
    read_at(delft, "shelf/f", "d")
    is_a_link = each(true, false)
    read_at(delft, "vault/f", if is_a_link { "d" } else { "a" })
    if is_a_link {
      expect show("wp51").text_at("copies.0.condition") == "good" and has_no_work(delft)
    } else {
      expect take_order(delft, "discard").text_at("items.0.location") == "vault/f"
    }
  })
}

test "none of a file's copies moves at a site that has a released one" {
  with_replacement((delft, leiden) => {
    _ = take_order(delft, "discard")
    for _ in ["while the order is open", "once it has expired"] {
      for to in ["./vault/f", "shelf/f", "vault/f"] { expect_refusal(2, to, "discard_pending") }
      expect_refusal(0, "shelf/f", "discard_pending")
      for number in [0, 2] {
        move(number, show("wp51").text_at("copies.{number}.location"))
      }

      pass_a_day()
    }

    move(1, "shelf/f")  // Leiden has nothing to discard.
    read_as(leiden, "d")
    carry_out(delft, "discard")
    move(2, "vault/f")
  })
}

test "an open repair is listed again once its source has passed at its new location" {
  with_damage((delft, leiden) => {
    id = take_order(delft, "repair").text_at("items.0.id")
    move(1, "shelf/f")
    expect delft.get("/orders").int_at("items.size") == 0
    read_at(leiden, "shelf/f", "d")
    expect delft.get("/orders").text_at("items.0.source.location") == "shelf/f"
    expect report_done(delft, id).status() == 204
  })
}

test "of two moves and a registration at one location, just one succeeds" {
  with_two_sites((_, _) => {
    new_file("dos", ["delft"])
    new_file("cpm", [])
    replies = simulate(only: [], () => tasks.map_index(3, i => match i {
      0 => post_move(0, "shelf/f")
      1 => post_move(0, "shelf/f", file: "dos")
      else => post_copy("cpm", "delft", location: "shelf/f")
    }))

    expect replies.count(reply => reply.status() is 200 | 201) == 1
    expect replies.count(reply => is_refused(reply, "location_taken")) == 2
    move(1, "shelf/f")  // Leiden's locations are its own.
  })
}

// A copy that a curator registers may be the damaged one, under another spelling of its location.
import server/scenarios { TestClient, day, move_clock }
import ./scenes {
  carry_out, column, has_no_work, post_copy, post_decision, post_move, post_recheck, post_write_off,
  read_as, read_at, report_sum, show, site_with_copy, take_order, with_delft,
}

with scenarios

fn register(location: Str, source: Int? = none) {
  expect post_copy("wp51", "delft", source, location).status() == 201
}

fn next_discard(agent: TestClient) -> Text {
  take_order(agent, "discard").text_at("items.0.location")
}

test "a file that's restored in place and registered under another spelling is kept" {
  with_delft("aa", delft => {
    register("./vault/f")
    read_at(delft, "./vault/f", "d")
    read_at(delft, "vault/f", "d")
    file = show("wp51")
    expect file.text_at("status") == "sound" and has_no_work(delft)
    for number in 0..2 { expect file.text_at("copies.{number}.condition") == "good" }
    expect post_write_off(1).text_at("status") == "sound" and has_no_work(delft)
  })
}

test "a damaged copy is read once more after a registered one passes, and then discarded" {
  with_delft("aa", delft => {
    register("vault/new")
    read_as(delft, each("d", "bd"))
    read_at(delft, "vault/f", "a")
    expect next_discard(delft) == "vault/f"
  })
}

test "a reading that was ordered before the registered copy passed won't do" {
  with_delft("aa", delft => {
    register("vault/new")
    expect post_recheck().status() == 200
    batch = delft.post("/orders", "")
    expect batch.int_at("items.size") == 2 and batch.text_at("items.1.location") == "vault/new"
    expect report_sum(delft, batch.text_at("items.1.id"), "d").status() == 204
    expect report_sum(delft, batch.text_at("items.0.id"), "a").status() == 204
    read_at(delft, "vault/f", "a")
    expect next_discard(delft) == "vault/f"
  })
}

test "a registered copy that passes by a decision has the damaged one read again too" {
  with_delft("aa", delft => {
    register("./vault/f")
    read_as(delft, "bb")
    expect post_decision("wp51", "b", show("wp51").int_at("revision")).status() == 200
    read_at(delft, "vault/f", "b")
    expect show("wp51").text_at("status") == "sound" and has_no_work(delft)
  })
}

test "a registered copy isn't taken for a repair because of its location" {
  with_delft("aa", delft => {
    _ = site_with_copy("leiden", "d")
    register("replacements/{"0".repeat(32)}", source: 1)
    read_as(delft, "d")
    read_at(delft, "vault/f", "a")
  })
}

test "a registered copy that stays good calls for no more readings of the damaged one" {
  with_delft("aa", delft => {
    register("vault/new")
    read_as(delft, "da")
    move_clock(day * 7)
    read_at(delft, "vault/new", "d")
    expect post_decision("wp51", "d", show("wp51").int_at("revision")).status() == 200
    carry_out(delft, "discard")
  })
}

test "a replacement that's moved over the damaged copy under another spelling is kept" {
  with_delft("aa", delft => {
    _ = site_with_copy("leiden", "d")
    carry_out(delft, "repair")
    read_as(delft, each("", "d"))
    expect post_move(2, "./vault/f").status() == 200

    batch = delft.post("/orders", "")
    expect column(batch, "location") == ["vault/f", "./vault/f"]
    for id in column(batch, "id") { expect report_sum(delft, id, "d").status() == 204 }
    expect show("wp51").text_at("status") == "sound" and has_no_work(delft)
  })
}

test "a moved copy that turns good later, by a reading or a decision, has the damaged one reread" {
  with_delft("aa", delft => {
    leiden = site_with_copy("leiden", "d")
    carry_out(delft, "repair")
    expect post_move(2, "link/f").status() == 200
    read_as(delft, "da")
    move_clock(day * 7)
    read_as(leiden, "d")
    read_at(delft, "link/f", "b")
    if each(true, false) {
      read_at(delft, "link/f", "d")
    } else {
      expect post_decision("wp51", "b", show("wp51").int_at("revision")).status() == 200
    }

    read_at(delft, "vault/f", "a")
    expect next_discard(delft) == "vault/f"
  })
}

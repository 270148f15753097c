// A repair that its site can't make, through the real server.
import server/scenarios { TestClient, move_clock, power_loss, start }
import ./scenes {
  carry_out, curator, has_no_work, let_expire, new_file, pass_a_day, post_copy, post_decision,
  post_move, post_recheck, post_write_off, read_as, show, site_with_copy, take_order, with_delft,
}

with scenarios

// Runs a scene with Delft and Leiden, once this many of Delft's repairs have expired.
fn with_expired(count: Int, scene: fn(TestClient, TestClient)) {
  with_delft("aa", delft => {
    leiden = site_with_copy("leiden", "d")
    let_expire(delft, "repair", count)
    scene(delft, leiden)
  })
}

fn is_failing() -> Bool { show("wp51").json_at("case") == `"repairs_failing"` }

fn restart() {
  power_loss()
  start([])
}

test "a third expired repair opens a case, and a recheck starts the count again" {
  with_expired(2, (delft, leiden) => {
    expect show("wp51").text_at("status") == "repairing"
    restart()
    let_expire(delft, "repair", 1)
    for _ in 0..2 {
      expect is_failing() and has_no_work(delft)
      expect curator().get("/files?status=case").text_at("items.0.name") == "wp51"
      restart()
    }

    expect post_recheck().text_at("status") == "repairing"
    read_as(delft, "a")
    read_as(leiden, "d")
    let_expire(delft, "repair", 3)
    expect is_failing() and has_no_work(delft)
  })
}

test "a site that can't make a repair gets on with its readings, and others with their repairs" {
  with_expired(1, (delft, _) => {
    limits = `{"daily_bytes":100,"daily_files":1}`
    expect curator().put("/sites/delft/limits", limits).status() == 200
    new_file("dos", ["delft"])
    let_expire(delft, "repair", 2)
    expect take_order(delft, "read").text_at("items.0.file") == "dos"

    utrecht = site_with_copy("utrecht", "bb")
    carry_out(utrecht, "repair")
    read_as(utrecht, "d")
    carry_out(utrecht, "discard")
    expect is_failing()
  })
}

test "a repair that's no longer listed counts too, and a dispute is shown first" {
  with_expired(2, (delft, _) => {
    _ = take_order(delft, "repair")
    _ = site_with_copy("utrecht", "aa")
    expect delft.get("/orders").int_at("items.size") == 0
    pass_a_day()
    expect show("wp51").text_at("case") == "tied"
    expect post_decision("wp51", "d", show("wp51").int_at("revision")).status() == 200
    expect is_failing() and has_no_work(delft)
  })
}

test "the count starts again when a repair is done" {
  with_expired(2, (delft, _) => {
    carry_out(delft, "repair")
    expect post_write_off(2).status() == 200
    let_expire(delft, "repair", 3)
    expect is_failing()
  })
}

test "the count starts again when the copy reads right, but not when it reads wrong" {
  with_expired(3, (delft, leiden) => {
    for digit in ["a", "d"] {
      move_clock(2160h)
      read_as(leiden, "d")
      read_as(delft, digit)
      expect is_failing() == (digit == "a") and has_no_work(delft)
    }

    move_clock(2160h)
    read_as(leiden, "d")
    read_as(delft, "aa")
    let_expire(delft, "repair", 3)
  })
}

test "adding a copy at the site closes the case, and so does writing off the damaged one" {
  with_expired(3, (delft, _) => {
    expect post_copy("wp51", "delft", location: "vault/new").text_at("status") == "repairing"

    // The reading that a registered copy calls for isn't a curator's recheck.
    read_as(delft, "da")
    expect post_write_off(2).status() == 200
    expect is_failing() and has_no_work(delft)
    expect post_write_off(0).text_at("status") == "sound"
  })
}

test "a copy that's added and turns out damaged has a count of its own" {
  with_expired(3, (delft, _) => {
    expect post_copy("wp51", "delft", location: "vault/new").status() == 201
    read_as(delft, "bb")
    expect not is_failing()
    let_expire(delft, "repair", 3)
    expect is_failing() and has_no_work(delft)
  })
}

test "a move doesn't start the count again" {
  with_expired(3, (delft, _) => {
    expect post_move(0, "attic/f").status() == 200 and is_failing()
    read_as(delft, "a")
    expect is_failing() and has_no_work(delft)
  })
}

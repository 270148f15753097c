// Readings that are too old, or are dated ahead, through the real server.
import random
import server/scenarios { day, move_clock }
import ./file { Reading }
import ./orders
import ./samples { finding_of, order_to, start, with_order }
import ./scenes {
  carry_out, column, curator, expect_status, has_no_work, new_file, new_site, post_recheck,
  post_write_off, read_as, show, site_with_copy, take_order, with_delft, with_server,
}

with scenarios

const year = day * 365

test "time alone makes a file overdue after 97 days, until it's read" {
  with_delft("d", delft => {
    revision = show("wp51").int_at("revision")
    move_clock(day * 96)
    expect_status("sound")
    move_clock(day + 1m)
    expect_status("overdue")
    expect show("wp51").int_at("revision") == revision
    read_as(delft, "d")
    expect_status("sound")
  })
}

test "a copy that was read while the clock ran ahead is overdue, and is read again" {
  with_delft("", delft => {
    move_clock(year)
    read_as(delft, "d")
    move_clock(-year)
    expect_status("overdue")
    expect show("wp51").text_at("copies.0.next_reading").starts_with("2027-03-01")
    read_as(delft, "d")
    expect_status("sound")
    expect has_no_work(delft)
  })
}

test "one overdue copy is enough, in the reply to a change too, unless it's written off" {
  with_delft("d", delft => {
    _ = site_with_copy("leiden", "d")
    move_clock(day * 400)
    read_as(delft, "d")
    expect post_recheck().text_at("status") == "overdue"
    expect post_write_off(1).text_at("status") == "sound"
  })
}

test "a file that wouldn't be sound keeps its status" {
  (digits, status) = each(("", "checking"), ("a", "checking"), ("aa", "repairing"))
  with_delft("d", _ => {
    _ = site_with_copy("leiden", digits)
    move_clock(day * 400)
    expect_status(status)
  })
}

test "sound and overdue files are listed by name, in full pages" {
  with_server(() => {
    delft = new_site("delft")
    for names in ["eca", "fdb"] {
      move_clock(day * 50)
      for name in names.chars {
        new_file("{name}", ["delft"])
        read_as(delft, "d")
      }
    }

    move_clock(day * 50)
    for (status, names) in [("overdue", "ace"), ("sound", "bdf")] {
      first = curator().get("/files?status={status}&limit=2")
      second = curator().get("/files?status={status}&limit=2&from={first.text_at("next")}")
      expect column(first, "name").join("") == names[..2]
      expect column(second, "name").join("") == names[2..] and second.json_at("next") == "null"
    }
  })
}

test "a first reading, a second one and a recheck don't wait for a date that's ahead" {
  digits = each("", "a", "d")
  with_server(() => {
    move_clock(year)
    new_file("wp51", [])
    delft = site_with_copy("delft", digits)
    move_clock(-year)
    read_as(delft, "d")
    expect post_recheck().status() == 200
    read_as(delft, "d")
    expect has_no_work(delft)
  })
}

test "a repair finishes though its evidence was dated ahead" {
  with_delft("", delft => {
    move_clock(year)
    read_as(delft, "aa")
    leiden = site_with_copy("leiden", "d")
    move_clock(-year)
    read_as(delft, "a")
    expect has_no_work(delft)
    read_as(leiden, "d")
    carry_out(delft, "repair")
    read_as(delft, "d")
    carry_out(delft, "discard")
  })
}

test "a discard waits for a site whose reading is dated ahead" {
  with_delft("d", delft => {
    leiden = site_with_copy("leiden", "d")
    move_clock(year)
    read_as(leiden, "d")
    move_clock(-year)
    move_clock(day * 200)
    _ = site_with_copy("utrecht", "d")
    read_as(delft, "aa")
    carry_out(delft, "repair")
    read_as(delft, "d")
    expect has_no_work(delft)
    read_as(leiden, "d")
    expect take_order(delft, "discard").text_at("items.0.location") == "vault/f"
  })
}

test "an open discard isn't listed while a good reading is dated more than a day ahead" {
  var file = with_order("aa d d@0", :discard)
  lead = each(day, day + 1ms)
  file.replicas[1].latest = Reading { finding: finding_of('d'), at: start + lead }
  expect orders.still_stands(file, 0, order_to(:discard), start) == (lead == day)
}

test "an overdue reading still comes after more urgent ones" {
  with_delft("d", delft => {
    move_clock(each(year, -year))
    new_file("dos", ["delft"])
    expect column(delft.post("/orders", ""), "file") == ["dos", "wp51"]
  })
}

test "a request that got no orders doesn't date a later reading ahead" {
  with_delft("d", delft => {
    move_clock(1m)
    expect has_no_work(delft)
    move_clock(-1m)
    expect post_recheck().status() == 200
    read_as(delft, "d")
    move_clock(-day)
    expect_status("sound")
  })
}

test "however the clock moves, a file's status and its readings go by their age" (seed: u64) {
  set_time_limit(120s)
  with_delft("d", delft => {
    agents = [delft, site_with_copy("leiden", "d")]
    var rng = random.new(seed), ages = [0s, 0s]
    var behind = 0s  // how far the clock is behind the time of the last change
    for _ in 0..25 {
      jump = [1m, day, day * 7, day * 90, day * 97, year][rng.below(6)] * [1, 1, -1][rng.below(3)]
      move_clock(jump)
      behind -= jump
      for edit age in ages { age += jump }
      expect_status(if ages.all(age => -day <= age < day * 97) { "sound" } else { "overdue" })

      // The store follows a larger step back once it notices. A job may do that at any time, so a
      // write that's refused makes sure of it.
      if behind > 1m {
        expect post_write_off(9).status() == 409
        behind = 0s
      }

      for site in 0..2 {
        if rng.below(3) == 0 { continue }

        // The store's time stands still through a step back of up to a minute. A request that
        // saves nothing doesn't move that time forward.
        lead = max(behind, 0s)
        if not (-day <= ages[site] + lead < day * 90) {
          read_as(agents[site], "d")
          ages[site] = -lead
          behind = lead
        }

        expect has_no_work(agents[site])
      }
    }
  })
}

// Orders to make a new copy, through the real server.
import tasks
import server/scenarios { TestClient, day, move_clock, power_loss, start }
import ./scenes {
  carry_out, column, curator, has_no_work, is_refused, let_expire, listed_ids, new_file, new_site,
  pass_a_day, post_copy, post_decision, post_move, post_recheck, post_write_off, put_policy,
  read_as, receiving_site, report_done, report_sum, set_mode, show, show_history, site_with_copy,
  take_order, with_delft, with_tie,
}

with scenarios

// Runs a scene with Delft, which has the only copy, and Leiden, which is to make the second.
fn with_shortage(scene: fn(TestClient, TestClient)) {
  with_delft("d", delft => {
    expect put_policy(2).status() == 200
    scene(delft, receiving_site("leiden"))
  })
}

// Adds files that Delft has the only copy of, and has read.
fn add_at_delft(delft: TestClient, files: [(Str, Int)]) {
  for (name, size) in files {
    new_file(name, ["delft"], size)
    read_as(delft, "d")
  }
}

test "the first receiving site to ask makes the copy, which counts once it has passed" {
  with_shortage((_, leiden) => {
    utrecht = receiving_site("utrecht")
    id = take_order(leiden, "copy").text_at("items.0.id")
    expect leiden.get("/site").json_at("today") == `{"bytes":5,"files":1}`
    expect has_no_work(utrecht) and has_no_work(leiden)
    new_file("dos", [])
    expect is_refused(post_copy("wp51", "leiden"), "site_has_copy")
    expect is_refused(post_copy("dos", "leiden", location: "copies/{id}/wp51"), "location_taken")

    power_loss()
    start([])
    expect curator().get("/policy").int_at("min_sites") == 2 and listed_ids(leiden) == [id]
    expect report_done(utrecht, id).status() == 404
    expect is_refused(report_sum(leiden, id, "d"), "wrong_result")
    expect report_done(leiden, id).status() == 204 and report_done(leiden, id).status() == 404

    file = show("wp51")
    expect file.text_at("status") == "checking" and file.text_at("copies.1.condition") == "unread"
    expect file.int_at("copies.1.source") == 0
    expect file.text_at("copies.1.location") == "copies/{id}/wp51"
    copied = show_history()
    expect copied.text_at("items.0.event") == "copied" and copied.int_at("items.0.copy") == 1
    expect has_no_work(utrecht)

    read_as(leiden, "d")
    expect show("wp51").text_at("status") == "sound" and show("wp51").int_at("good_sites") == 2
  })
}

test "of the sites that ask at the same time, only as many get a copy as the file lacks" {
  with_shortage((_, leiden) => {
    agents = [leiden, receiving_site("utrecht"), receiving_site("breda"), leiden]
    expect put_policy(3).status() == 200
    given = tasks.map(agents, agent => agent.post("/orders", "").int_at("items.size"))
    expect given.sum() == 2 and given[0] + given[3] <= 1
  })
}

test "a tie holds up a new copy, and damaged copies cover the file" {
  with_tie((_, _, _) => {
    expect put_policy(4).status() == 200
    breda = receiving_site("breda")
    expect has_no_work(breda)

    expect put_policy(3).status() == 200
    expect post_decision("wp51", "d", show("wp51").int_at("revision")).status() == 200
    expect has_no_work(breda)
    expect put_policy(4).status() == 200
    expect take_order(breda, "copy").text_at("items.0.source.site") == "delft"
  })
}

test "a new copy waits for a site's readings, and for room in its day" {
  with_delft("d", _ => {
    expect put_policy(2).status() == 200
    leiden = receiving_site("leiden", daily_files: 1)
    new_file("dos", ["leiden"])
    read_as(leiden, "d")
    expect has_no_work(leiden)
    move_clock(day)
    expect take_order(leiden, "copy").text_at("items.0.file") == "wp51"
  })
}

test "new copies come after routine readings, by name, whatever each file is short of" {
  with_delft("d", delft => {
    leiden = receiving_site("leiden")
    new_file("z", ["leiden"])
    read_as(leiden, "d")
    move_clock(day * 90)
    read_as(delft, "d")
    for site in ["utrecht", "breda"] { _ = new_site(site) }
    for (name, sites) in [("c", 1), ("b", 3), ("a", 2)] {
      new_file(name, ["delft", "utrecht", "breda"][..sites])
      read_as(delft, "d")
    }

    expect put_policy(3).status() == 200
    set_mode("breda", "retiring")
    expect column(leiden.post("/orders?limit=3", ""), "file") == ["z", "a", "b"]
    expect column(leiden.post("/orders", ""), "file") == ["c", "wp51"]
  })
}

test "a file that doesn't fit in the day is passed over" {
  with_shortage((delft, _) => {
    add_at_delft(delft, [("a", 101), ("b", 60), ("c", 60), ("d", 35)])
    small = receiving_site("utrecht", daily_bytes: 100)
    expect column(small.post("/orders", ""), "file") == ["b", "d", "wp51"]
    expect small.get("/site").int_at("today.bytes") == 100
  })
}

test "no setting cancels an order, but one at a retiring site doesn't cover the file" {
  with_shortage((_, leiden) => {
    id = take_order(leiden, "copy").text_at("items.0.id")
    mode = each("holding", "retiring")
    set_mode("leiden", mode)
    expect has_no_work(receiving_site("utrecht")) == (mode == "holding")
    expect put_policy(1).status() == 200
    expect listed_ids(leiden) == [id]
  })
}

test "an order isn't listed while its source is in question, or there's a dispute" {
  with_shortage((delft, leiden) => {
    id = take_order(leiden, "copy").text_at("items.0.id")
    expect post_recheck().status() == 200
    expect listed_ids(leiden).is_empty()
    read_as(delft, "d")
    expect listed_ids(leiden) == [id] and listed_ids(delft).is_empty()
    for site in ["utrecht", "breda"] { _ = site_with_copy(site, "aa") }
    expect listed_ids(leiden).is_empty()

    // The copy may have been made already, and then it's recorded.
    expect report_done(leiden, id).status() == 204 and show("wp51").int_at("copies.size") == 4
  })
}

test "an order that expires is in the history, changes no revision and is given again" {
  with_shortage((_, leiden) => {
    revision = show("wp51").int_at("revision")
    id = take_order(leiden, "copy").text_at("items.0.id")
    pass_a_day()
    history = curator().get("/files/wp51/history?limit=2")
    expect column(history, "event") == ["expired", "ordered"]
      and column(history, "order") == [id, id]
    expect column(history, "action") == ["copy", "copy"]
      and history.text_at("items.0.site") == "leiden"
    expect show("wp51").int_at("revision") == revision and listed_ids(leiden).is_empty()
    expect take_order(leiden, "copy").text_at("items.0.id") != id
  })
}

test "an order that has expired can't be reported, and leaves its site and its location free" {
  with_shortage((_, leiden) => {
    id = take_order(leiden, "copy").text_at("items.0.id")
    move_clock(24h)
    expect report_done(leiden, id).status() == 404
    expect post_copy("wp51", "leiden", location: "copies/{id}/wp51").status() == 201
  })
}

test "a site's daily bytes stay enough to read the copy that it's making" {
  with_shortage((_, leiden) => {
    _ = take_order(leiden, "copy")
    too_few = curator().put("/sites/leiden/limits", `{"daily_bytes":4,"daily_files":1}`)
    expect is_refused(too_few, "file_too_large")
  })
}

test "a new copy that's bad is repaired, once its source has been read again" {
  with_shortage((delft, leiden) => {
    carry_out(leiden, "copy")
    read_as(leiden, "bb")
    expect has_no_work(leiden) and has_no_work(receiving_site("utrecht"))
    read_as(delft, "d")
    carry_out(leiden, "repair")
  })
}

test "whatever fails, a new copy is ordered, charged and recorded once" {
  with_shortage((_, leiden) => {
    (asking, reporting) = (
      leiden.with_header("idempotency-key", "ask"),
      leiden.with_header("idempotency-key", "report"),
    )
    simulate(() => {
      given = asking.post("/orders", "")
      if given.end is :status(200) { _ = report_done(reporting, given.text_at("items.0.id")) }
    })

    expect report_done(reporting, take_order(asking, "copy").text_at("items.0.id")).status() == 204
    expect show("wp51").int_at("copies.size") == 2
      and leiden.get("/site").int_at("today.files") == 1
  })
}

test "after three expired orders a site isn't given the file, though another is" {
  with_shortage((_, leiden) => {
    let_expire(leiden, "copy", 3)
    expect show("wp51").text_at("status") == "short" and has_no_work(leiden)
    power_loss()
    start([])
    expect has_no_work(leiden)

    // Another site's success doesn't start Leiden's count again.
    carry_out(receiving_site("utrecht"), "copy")
    expect put_policy(3).status() == 200 and has_no_work(leiden)
  })
}

test "a recheck starts the count of expired orders again, and so does one that's done" {
  with_shortage((delft, leiden) => {
    let_expire(leiden, "copy", 3)
    expect post_recheck().status() == 200 and has_no_work(leiden)
    read_as(delft, "d")
    let_expire(leiden, "copy", 2)
    carry_out(leiden, "copy")

    expect post_write_off(1).status() == 200
    move_clock(day * 90)
    read_as(delft, "d")
    let_expire(leiden, "copy", 3)
    expect has_no_work(leiden)
  })
}

test "a stale source is read again for a new copy, which then needs it to be right" {
  with_delft("d", delft => {
    move_clock(day * 8)
    expect put_policy(2).status() == 200 and has_no_work(delft)
    leiden = receiving_site("leiden")
    expect has_no_work(leiden)
    expect show("wp51").text_at("copies.0.next_reading").starts_with("2027-03-08")

    order = take_order(delft, "read")
    expect order.text_at("items.0.location") == "vault/f" and has_no_work(delft)
    digit = each("d", "a")
    expect report_sum(delft, order.text_at("items.0.id"), digit).status() == 204
    expect column(leiden.post("/orders", ""), "action") == if digit == "d" { ["copy"] } else { [] }
  })
}

test "a source is read again though the site that waits for it is paused, and that comes last" {
  with_delft("d", delft => {
    leiden = new_site("leiden")
    move_clock(day * 8)
    new_file("x", ["leiden"])
    read_as(leiden, "d")
    new_file("y", ["delft"])
    _ = receiving_site("utrecht", daily_bytes: 0, daily_files: 0)
    set_mode("delft", "receiving")
    expect put_policy(2).status() == 200

    batch = delft.post("/orders", "")
    expect column(batch, "file") == ["y", "x", "wp51"]
    expect column(batch, "action") == ["read", "copy", "read"]
    expect delft.get("/site").int_at("today.files") == 3
  })
}

test "a move of the source doesn't start the count of expired orders again" {
  with_shortage((delft, leiden) => {
    let_expire(leiden, "copy", 3)
    expect post_move(0, "shelf/f").status() == 200
    read_as(delft, "d")
    expect has_no_work(leiden)
  })
}

test "an order names a moved source once it has passed, and nothing moves to where it writes" {
  with_shortage((delft, leiden) => {
    expect post_move(0, "shelf/f").status() == 200 and has_no_work(leiden)
    read_as(delft, "d")
    order = take_order(leiden, "copy")
    expect order.text_at("items.0.source.location") == "shelf/f"
    new_file("dos", ["leiden"])
    expect is_refused(post_move(0, order.text_at("items.0.location"), "dos"), "location_taken")
  })
}

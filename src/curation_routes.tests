import tasks
import server/scenarios
import ./scenes {
  carry_out, curator, has_no_work, is_refused, new_file, new_site, post_copy, post_decision,
  post_write_off, read_as, show, show_history, site_with_copy, sum, take_order, with_delft,
  with_server, with_tie,
}

with scenarios

test "a copy needs a known site, a stated source and a place of its own" {
  with_server(() => {
    _ = (new_site("delft"), new_site("leiden"))
    new_file("wp51", ["delft"])
    new_file("dos", [])
    expect post_copy("wp51", "breda").status() == 400
    expect curator().post("/files/wp51/copies", `{"site":"leiden","location":"a"}`).status() == 400
    expect is_refused(post_copy("wp51", "leiden", source: 1), "no_such_source")
    expect is_refused(post_copy("wp51", "delft", location: "elsewhere"), "site_has_copy")
    expect is_refused(post_copy("dos", "delft", location: "vault/wp51"), "location_taken")
    expect post_copy("dos", "leiden", location: "vault/wp51").status() == 201
  })
}

test "no site holds a file that it could never read within its limit" {
  with_server(() => {
    _ = (new_site("delft", daily_bytes: 200), new_site("leiden", daily_bytes: 99))
    new_file("wp51", ["delft"], size: 100)
    expect is_refused(post_copy("wp51", "leiden"), "file_too_large")

    lowered = curator().put("/sites/delft/limits", `{"daily_bytes":99,"daily_files":1}`)
    expect is_refused(lowered, "file_too_large")
    expect curator().put("/sites/delft/limits", `{"daily_bytes":100,"daily_files":1}`).status()
      == 200
  })
}

test "a file has at most 30 copies" {
  with_server(() => {
    names = List.filled_by(31, i => "site{i}")
    for name in names { _ = new_site(name) }
    new_file("wp51", names[..30].map(name => name[..]))
    expect is_refused(post_copy("wp51", names[30]), "too_many_copies")
  })
}

test "a tie stops all repairs until a curator decides" {
  with_tie((delft, leiden, utrecht) => {
    expect show("wp51").text_at("case") == "tied"
    expect has_no_work(delft) and has_no_work(leiden) and has_no_work(utrecht)

    revision = show("wp51").int_at("revision")
    expect is_refused(post_decision("wp51", "d", revision - 1), "evidence_changed")
    expect is_refused(post_decision("wp51", "b", revision), "no_such_copy")
    expect post_decision("wp51", "d", revision).text_at("status") == "repairing"
    expect take_order(leiden, "repair").text_at("items.0.source.site") == "delft"

    entry = show_history()
    expect entry.text_at("items.1.event") == "decided" and entry.text_at("items.1.by") == "marit"
    expect entry.text_at("items.1.reason") == "It boots."
  })
}

test "a curator may decide against the deposit record, which is kept" {
  with_tie((delft, _, _) => {
    decided = post_decision("wp51", "a", show("wp51").int_at("revision"))
    expect decided.text_at("accepted") == sum("a") and decided.text_at("deposited") == sum("d")

    read_as(delft, "d")
    carry_out(delft, "repair")
    read_as(delft, "a")
    carry_out(delft, "discard")
    expect show("wp51").text_at("status") == "sound"
  })
}

test "of two decisions at the same time, one is refused" {
  with_tie((_, _, _) => {
    revision = show("wp51").int_at("revision")
    digits = ["a", "d"]
    statuses = simulate(
      only: [],
      () => tasks.map_index(2, i => post_decision("wp51", digits[i], revision).status()),
    )
    expect statuses.sorted() == [200, 409]
  })
}

test "a decision is refused if a copy has been released since the curator looked" {
  with_tie((_, leiden, _) => {
    expect post_decision("wp51", "d", show("wp51").int_at("revision")).status() == 200
    carry_out(leiden, "repair")
    read_as(leiden, "d")
    seen = show("wp51")
    expect seen.text_at("copies.1.condition") == "damaged"

    _ = take_order(leiden, "discard")
    expect is_refused(post_decision("wp51", "a", seen.int_at("revision")), "evidence_changed")
  })
}

test "changing a decision can't have a site discard both of its copies" {
  with_tie((_, leiden, _) => {
    expect post_decision("wp51", "d", show("wp51").int_at("revision")).status() == 200
    carry_out(leiden, "repair")
    read_as(leiden, "d")
    _ = take_order(leiden, "discard")

    // Leiden's first copy now has the accepted checksum, but it may already be gone.
    expect post_decision("wp51", "a", show("wp51").int_at("revision")).status() == 200
    expect leiden.get("/orders").int_at("items.size") == 0
    read_as(leiden, "d")
    expect take_order(leiden, "repair").text_at("items.0.source.site") == "utrecht"
  })
}

test "a recheck has every site read again, and a copy can recover" {
  with_tie((delft, leiden, utrecht) => {
    expect curator().post("/files/wp51/recheck", "").status() == 200
    for agent in [delft, leiden, utrecht] { read_as(agent, "d") }
    expect show("wp51").text_at("status") == "sound" and has_no_work(delft)
  })
}

test "a reading that was ordered before a recheck is recorded, but doesn't meet it" {
  with_server(() => {
    delft = new_site("delft")
    new_file("wp51", ["delft"])
    early = take_order(delft, "read").text_at("items.0.id")
    expect curator().post("/files/wp51/recheck", "").status() == 200
    expect scenes.report_sum(delft, early, "d").status() == 204
    expect show("wp51").text_at("copies.0.condition") == "good"

    // The same goes for a second recheck, while the first one's reading is under way.
    first = take_order(delft, "read").text_at("items.0.id")
    expect curator().post("/files/wp51/recheck", "").status() == 200
    expect scenes.report_sum(delft, first, "d").status() == 204
    read_as(delft, "d")
    expect has_no_work(delft)
  })
}

test "a discard waits for a reading of the replacement from after a recheck" {
  with_server(() => {
    (delft, leiden) = (new_site("delft"), new_site("leiden"))
    new_file("wp51", ["delft", "leiden"])
    read_as(leiden, "d")
    read_as(delft, "aa")
    carry_out(delft, "repair")
    early = take_order(delft, "read")

    expect curator().post("/files/wp51/recheck", "").status() == 200
    read_as(leiden, "d")
    read_as(delft, "a")
    expect scenes.report_sum(delft, early.text_at("items.0.id"), "d").status() == 204

    again = take_order(delft, "read")
    expect again.text_at("items.0.location") == early.text_at("items.0.location")
    expect scenes.report_sum(delft, again.text_at("items.0.id"), "d").status() == 204
    carry_out(delft, "discard")
  })
}

test "a tie stays when one of its copies can't be read, or decays further" {
  report = each(
    `{"result":"unreadable"}`,
    `{"result":"missing"}`,
    "\{\"result\":\"read\",\"checksum\":\"{sum("b")}\"}",
  )

  with_tie((delft, leiden, utrecht) => {
    for _ in 0..3 {
      expect curator().post("/files/wp51/recheck", "").status() == 200
      read_as(delft, "d")
      read_as(leiden, "a")
      id = take_order(utrecht, "read").text_at("items.0.id")
      expect utrecht.post("/orders/{id}/report", report).status() == 204
      expect has_no_work(leiden) and has_no_work(utrecht)
      expect show("wp51").text_at("case") == "tied"
    }

    expect post_decision("wp51", "d", show("wp51").int_at("revision")).status() == 200
    for agent in [leiden, utrecht] { carry_out(agent, "repair") }
  })
}

test "writing off a silent site's copy lets a repair finish" {
  with_server(() => {
    (delft, leiden, breda) = (new_site("delft"), new_site("leiden"), new_site("breda"))
    new_file("wp51", ["delft", "leiden", "breda"])
    unanswered = take_order(breda, "read").text_at("items.0.id")
    read_as(delft, "d")
    read_as(leiden, "aa")
    carry_out(leiden, "repair")
    read_as(leiden, "d")
    expect has_no_work(leiden)

    expect post_write_off(2).text_at("copies.2.condition") == "written_off"
    expect is_refused(post_write_off(2), "no_such_copy")
    expect is_refused(post_write_off(9), "no_such_copy")
    expect scenes.report_sum(breda, unanswered, "d").status() == 404

    _ = take_order(leiden, "discard")
    expect is_refused(post_write_off(1), "discard_pending")
    expect post_copy("wp51", "breda", source: 0).status() == 201
  })
}

test "a write-off can't take the place of a decision" {
  with_tie((_, _, utrecht) => {
    (file, history) = (show("wp51"), show_history())
    for number in [1, 2] { expect is_refused(post_write_off(number), "decision_needed") }
    expect show("wp51").body == file.body
    expect show_history().body == history.body
    expect has_no_work(utrecht)

    expect post_decision("wp51", "d", file.int_at("revision")).status() == 200
    expect post_write_off(1).status() == 200
    _ = take_order(utrecht, "repair")
  })
}

test "a file's only copy can be written off, though it ties with the record" {
  with_delft("aa", _ => {
    expect show("wp51").text_at("case") == "tied"
    expect post_write_off(0).text_at("status") == "no_copies"
  })
}

test "a copy in a tie can be written off if a case remains" {
  with_tie((_, _, _) => { expect post_write_off(0).text_at("case") == "conflict" })
}

test "of two write-offs at the same time that would end a case together, one is refused" {
  with_tie((_, _, utrecht) => {
    _ = site_with_copy("breda", "aa")
    statuses =
      simulate(only: [], () => tasks.map([1, 3], number => post_write_off(number).status()))
    expect statuses.sorted() == [200, 409] and has_no_work(utrecht)
  })
}

// Whole repairs through the real server, and the tests that try every route.
import server/access_test { Customer }
import server/request_search
import server/scenarios { TestClient, day, move_clock, wait }
import ./scenes {
  carry_out, has_no_work, new_file, new_site, read_as, report_done, report_sum, show, take_order,
  with_damage, with_server,
}

with scenarios

test "a replacement is written beside the damaged copy, and then read" {
  with_damage((delft, _) => {
    order = take_order(delft, "repair")
    id = order.text_at("items.0.id")
    expect order.text_at("items.0.source.site") == "leiden"
    expect order.text_at("items.0.source.location") == "vault/f"
    expect order.text_at("items.0.location") == "replacements/{id}"
    expect delft.get("/site").int_at("today.bytes") == 15

    expect scenes.is_refused(report_sum(delft, id, "d"), "wrong_result")
    expect report_done(delft, id).status() == 204
    file = show("wp51")
    expect file.int_at("copies.2.source") == 1 and file.text_at("copies.2.condition") == "unread"
    expect take_order(delft, "read").text_at("items.0.location") == "replacements/{id}"
  })
}

test "a stale source is read again before it's used" {
  with_damage((delft, leiden) => {
    move_clock(day * 7)
    expect has_no_work(delft)
    read_as(leiden, "d")
    carry_out(delft, "repair")
  })
}

test "a failed replacement puts its source in question, and two make a case" {
  with_damage((delft, leiden) => {
    for digits in ["bb", "cc"] {
      carry_out(delft, "repair")
      read_as(delft, digits)
      expect has_no_work(delft)
      read_as(leiden, "d")
    }

    expect has_no_work(delft)
    expect show("wp51").text_at("case") == "repairs_failing"
  })
}

test "a source that's put in question isn't cleared by a reading that was already under way" {
  with_damage((delft, leiden) => {
    move_clock(day * 7 - 1h)
    carry_out(delft, "repair")
    move_clock(1h)
    early = take_order(leiden, "read").text_at("items.0.id")
    read_as(delft, "bb")
    expect report_sum(leiden, early, "d").status() == 204

    expect has_no_work(delft)
    read_as(leiden, "d")
    carry_out(delft, "repair")
  })
}

test "an order to repair isn't shown again once the evidence is tied" {
  with_damage((delft, _) => {
    id = take_order(delft, "repair").text_at("items.0.id")
    expect delft.get("/orders").int_at("items.size") == 1

    breda = new_site("breda")
    expect scenes.post_copy("wp51", "breda").status() == 201
    read_as(breda, "a")
    expect delft.get("/orders").int_at("items.size") == 0

    // The copy may have been made already, and then it's recorded.
    expect report_done(delft, id).status() == 204
    expect show("wp51").int_at("copies.size") == 4
  })
}

test "the damaged copy is discarded once its replacement has passed, even on a full day" {
  with_damage((delft, _) => {
    carry_out(delft, "repair")
    check = take_order(delft, "read").text_at("items.0.id")
    expect has_no_work(delft)
    paused = `{"daily_bytes":5,"daily_files":0}`
    expect scenes.curator().put("/sites/delft/limits", paused).status() == 200
    expect report_sum(delft, check, "d").status() == 204

    discard = take_order(delft, "discard")
    expect discard.text_at("items.0.location") == "vault/f"
    expect show("wp51").text_at("status") == "repairing"
    expect report_done(delft, discard.text_at("items.0.id")).status() == 204

    file = show("wp51")
    expect file.text_at("status") == "sound" and file.text_at("copies.0.condition") == "discarded"
    expect file.json_at("copies.0.next_reading") == "null"
  })
}

test "an unanswered order to discard is only repeated while the replacement is recent" {
  with_damage((delft, _) => {
    carry_out(delft, "repair")
    read_as(delft, "d")
    _ = take_order(delft, "discard")
    move_clock(day * 7)
    wait(5s)
    expect take_order(delft, "read").text_at("items.0.location") != "vault/f"
    expect report_sum(delft, delft.get("/orders").text_at("items.0.id"), "d").status() == 204
    carry_out(delft, "discard")
  })
}

// An agent that gets no reply sends the same request again, under the same key.
fn post_once(agent: TestClient, key: Str, path: Str, body: Str) -> scenarios.Reply {
  agent.with_header("idempotency-key", key).post(path, body)
}

test "whatever fails, a repair is recorded once and its reading is charged once" {
  with_damage((delft, _) => {
    path = "/orders/{take_order(delft, "repair").text_at("items.0.id")}/report"
    simulate(() => {
      if post_once(delft, "report", path, `{"result":"done"}`).end is :status(204) {
        _ = post_once(delft, "ask", "/orders", "")
      }
    })

    expect post_once(delft, "report", path, `{"result":"done"}`).status() == 204
    expect post_once(delft, "ask", "/orders", "").text_at("items.0.action") == "read"
    expect show("wp51").int_at("copies.size") == 3
    expect delft.get("/site").int_at("today.files") == 4
  })
}

// A customer is a site. Its set-up passes through a case and a repair, and leaves an order open.
fn set_up_site(name: Str) -> Customer {
  (agent, other) = (new_site(name), new_site("{name}-annex"))
  new_file("{name}-disk", [name, "{name}-annex"])
  read_as(agent, "aa")
  read_as(other, "d")
  expect scenes.post_decision("{name}-disk", "d", show("{name}-disk").int_at("revision")).status()
    == 200
  carry_out(agent, "repair")
  _ = take_order(agent, "read")
  new_file("{name}-tape", [name])
  Customer {
    people: [agent],
    staff: [scenes.curator()],
    staff_only: ["/sites/*", "/files/*", "/policy"],
  }
}

test "an agent can't see or change another site's work, or use a curator's routes" {
  set_time_limit(5m)
  access_test.run(with_server, set_up_site)
}

test "no sequence of requests breaks a rule" (seed: request_search.Seed) {
  set_time_limit(5m)
  request_search.run(with_server, seed, name => {
    site = set_up_site(name)
    Customer { people: site.staff + site.people }
  })
}

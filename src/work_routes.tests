import json
import tasks
import server/scenarios { TestClient, day, move_clock, power_loss, start, wait }
import ./scenes {
  agent_with_key, column, curator, new_file, new_site, read_as, report_sum, show, with_server,
}

with scenarios

fn files_ordered(agent: TestClient) -> List<Text> { column(agent.post("/orders", ""), "file") }

test "a new copy is read at once, and again after 90 days" {
  with_server(() => {
    delft = new_site("delft")
    new_file("wp51", ["delft"])
    read_as(delft, "D")  // Upper case is the same checksum.
    expect show("wp51").text_at("copies.0.condition") == "good"

    move_clock(day * 89)
    expect files_ordered(delft) == []
    move_clock(day)
    expect files_ordered(delft) == ["wp51"]
  })
}

test "a bad reading gets a second one, and a repeated report isn't that" {
  with_server(() => {
    (delft, leiden) = (new_site("delft"), new_site("leiden"))
    new_file("wp51", ["delft"])
    id = delft.post("/orders", "").text_at("items.0.id")
    expect report_sum(leiden, id, "a").status() == 404
    expect report_sum(delft, id, "a").status() == 204
    expect report_sum(delft, id, "a").status() == 404
    expect show("wp51").text_at("copies.0.condition") == "suspect"

    // It goes ahead of a copy that has never been read.
    new_file("dos", ["delft"])
    second = delft.post("/orders?limit=1", "")
    expect second.int_at("items.size") == 1 and second.text_at("items.0.file") == "wp51"
    missing = delft.post("/orders/{second.text_at("items.0.id")}/report", `{"result":"missing"}`)
    expect missing.status() == 204
    expect show("wp51").text_at("copies.0.condition") == "damaged"
  })
}

test "a site gets what fits in its day, and the rest on the next" {
  with_server(() => {
    delft = new_site("delft", daily_bytes: 100, daily_files: 3)
    for (name, size) in [("a", 60), ("b", 60), ("c", 40), ("d", 0), ("e", 0)] {
      new_file(name, ["delft"], size)
    }

    expect files_ordered(delft) == ["a", "c", "d"]
    expect files_ordered(delft) == []
    expect delft.get("/site").int_at("today.bytes") == 100

    move_clock(15h)  // The scene began at 09:00 UTC.
    expect files_ordered(delft) == ["b", "e"]
  })
}

test "an order can be looked up until it expires, and then its work is ordered again" {
  with_server(() => {
    (delft, leiden) = (new_site("delft"), new_site("leiden"))
    new_file("wp51", ["delft", "leiden"])
    id = delft.post("/orders", "").text_at("items.0.id")
    move_clock(23h)
    expect files_ordered(delft) == []
    expect delft.get("/orders").text_at("items.0.id") == id
    expect leiden.get("/orders").int_at("items.size") == 0

    move_clock(1h)
    expect delft.get("/orders").int_at("items.size") == 0
    expect report_sum(delft, id, "d").status() == 404
    wait(5s)
    expect files_ordered(delft) == ["wp51"]
    expect show("wp51").text_at("copies.0.condition") == "unread"
  })
}

test "requests at the same time share one limit, and no order" {
  with_server(() => {
    delft = new_site("delft", daily_files: 2)
    for name in ["a", "b", "c"] { new_file(name, ["delft"]) }
    batches = simulate(only: [], () => tasks.map_index(3, _ => files_ordered(delft)))
    expect batches.flat_map(batch => batch).sorted() == ["a", "b"]
  })
}

test "one bad reading that's reported three times at once counts once" {
  with_server(() => {
    delft = new_site("delft")
    new_file("wp51", ["delft"])
    id = delft.post("/orders", "").text_at("items.0.id")
    statuses =
      simulate(only: [], () => tasks.map_index(3, _ => report_sum(delft, id, "a").status()))
    expect statuses.sorted() == [204, 404, 404]
    expect show("wp51").text_at("copies.0.condition") == "suspect"
  })
}

fn set_daily_files(count: Int) {
  limits = json.object().put("daily_bytes", 1000).put("daily_files", count).finish()
  expect curator().put("/sites/delft/limits", limits).status() == 200
}

test "neither a restart, a new key nor new limits give a site its day again" {
  with_server(() => {
    first = new_site("delft", daily_files: 2)
    for name in ["a", "b", "c", "d"] { new_file(name, ["delft"]) }
    expect files_ordered(first) == ["a", "b"]

    power_loss()
    start([])
    delft = agent_with_key("delft", curator().post("/sites/delft/key", ""))
    for count in [1, 2] {
      set_daily_files(count)
      expect files_ordered(delft) == []
    }

    set_daily_files(3)
    expect files_ordered(delft) == ["c"]
  })
}

test "a curator can't take, list or report a site's orders" {
  with_server(() => {
    delft = new_site("delft")
    new_file("wp51", ["delft"])
    id = delft.post("/orders", "").text_at("items.0.id")
    for reply in [
      curator().post("/orders", ""),
      curator().get("/orders"),
      report_sum(curator(), id, "d"),
    ] {
      expect reply.status() == 403 and reply.contains("not_an_agent")
    }
  })
}

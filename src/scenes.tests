// Steps for the tests that run the real server on a simulated network, disk and clock.
import json
import server/scenarios { Reply, TestClient, as_user, move_clock, wait }
import ./main

const curator_token = "a-curators-long-token"
pub const curator_setting = "CURATOR_TOKENS=marit:{curator_token}"

pub fn with_server(scene: fn()) { scenarios.run(main.main, settings: [curator_setting], scene) }

pub fn curator() -> TestClient {
  as_user("marit").with_header("authorization", "Bearer {curator_token}")
}

pub fn agent_with_key(site: Str, reply: Reply) -> TestClient {
  as_user(site).with_header("authorization", "Bearer {reply.text_at("key")}")
}

// Adds a site, and returns its agent.
pub fn new_site(name: Str, daily_bytes: Int = 1_000_000, daily_files: Int = 1000) -> TestClient {
  agent_with_key(name, post_site(name, daily_bytes, daily_files))
}

pub fn post_site(name: Str, daily_bytes: Int = 1_000_000, daily_files: Int = 1000) -> Reply {
  body =
    json.object().put("name", name).put("daily_bytes", daily_bytes).put("daily_files", daily_files)
  curator().post("/sites", body.finish())
}

// A checksum that's all one digit. Every test deposits its files with `sum("d")`.
pub fn sum(digit: Str) -> Text { digit.repeat(64) }

pub fn post_file(name: Str, size: Int = 100) -> Reply {
  body = json.object().put("name", name).put("title", "Disk {name}").put("size", size)
  curator().post("/files", body.put("checksum", sum("d")).finish())
}

pub fn post_copy(file: Str, site: Str, source: Int? = none, location: Str? = none) -> Reply {
  source_json = if source is some(number) { "{number}" } else { "null" }
  path = json.quote(location else "vault/{file}")
  curator().post(
    "/files/{file}/copies",
    "\{\"site\":\"{site}\",\"location\":{path},\"source\":{source_json}}",
  )
}

// Deposits a file, with an independent copy at each of the sites.
pub fn new_file(name: Str, sites: [Str], size: Int = 100) {
  expect post_file(name, size).status() == 201
  for site in sites { expect post_copy(name, site).status() == 201 }
}

pub fn show(file: Str) -> Reply { curator().get("/files/{file}") }

pub fn show_history() -> Reply { curator().get("/files/wp51/history") }

pub fn column(list: Reply, field: Str) -> List<Text> {
  List.filled_by(Size(list.int_at("items.size")), i => list.text_at("items.{i}.{field}"))
}

// Expects this of wp51, which has to be the only file, by itself and in every list.
pub fn expect_status(status: Str, good_sites: Int? = none) {
  (file, all) = (show("wp51"), curator().get("/files"))
  expect file.text_at("status") == status and column(all, "status") == [status]
  if good_sites is some(count) {
    expect file.int_at("good_sites") == count and all.int_at("items.0.good_sites") == count
  }

  for wanted in ["sound", "short", "overdue", "checking", "repairing"] {
    listed = column(curator().get("/files?status={wanted}"), "status")
    expect listed == if wanted == status { [status] } else { [] }
  }
}

pub fn is_refused(reply: Reply, code: Str) -> Bool {
  reply.status() == 409 and reply.contains(code)
}

// Takes the site's only new order, which has to be for this action.
pub fn take_order(agent: TestClient, action: Str) -> Reply {
  orders = agent.post("/orders", "")
  expect orders.int_at("items.size") == 1 and orders.text_at("items.0.action") == action
  orders
}

pub fn report_sum(agent: TestClient, id: Str, digit: Str) -> Reply {
  body = json.object().put("result", "read").put("checksum", sum(digit))
  agent.post("/orders/{id}/report", body.finish())
}

// Takes an order to read for each digit in turn, and reports that checksum.
pub fn read_as(agent: TestClient, digits: Str) {
  for digit in digits.chars {
    id = take_order(agent, "read").text_at("items.0.id")
    expect report_sum(agent, id, "{digit}").status() == 204
  }
}

// Expects the site's only new order to be a reading of this location, and reports it.
pub fn read_at(agent: TestClient, location: Str, digit: Str) {
  order = take_order(agent, "read")
  expect order.text_at("items.0.location") == location
  expect report_sum(agent, order.text_at("items.0.id"), digit).status() == 204
}

pub fn fail_to_read(agent: TestClient) {
  id = take_order(agent, "read").text_at("items.0.id")
  expect agent.post("/orders/{id}/report", `{"result":"unreadable"}`).status() == 204
}

pub fn report_done(agent: TestClient, id: Str) -> Reply {
  agent.post("/orders/{id}/report", `{"result":"done"}`)
}

pub fn carry_out(agent: TestClient, action: Str) {
  expect report_done(agent, take_order(agent, action).text_at("items.0.id")).status() == 204
}

pub fn has_no_work(agent: TestClient) -> Bool {
  agent.post("/orders", "").int_at("items.size") == 0
}

// The ids of the site's open orders that still stand.
pub fn listed_ids(agent: TestClient) -> List<Text> { column(agent.get("/orders"), "id") }

// Lets every open order expire, and gives the server time to drop them.
pub fn pass_a_day() {
  move_clock(24h)
  wait(1m)
}

// Takes an order for this action and lets it expire, this many times.
pub fn let_expire(agent: TestClient, action: Str, count: Int) {
  for _ in 0..count {
    _ = take_order(agent, action)
    pass_a_day()
  }
}

pub fn post_decision(file: Str, digit: Str, revision: Int) -> Reply {
  body = json.object().put("checksum", sum(digit)).put("revision", revision)
  curator().post("/files/{file}/decision", body.put("reason", "It boots.").finish())
}

pub fn post_write_off(number: Int, file: Str = "wp51") -> Reply {
  curator().post("/files/{file}/copies/{number}/write-off", `{"reason":"The site has closed."}`)
}

pub fn post_move(number: Int, location: Str, file: Str = "wp51") -> Reply {
  body = json.object().put("location", location).finish()
  curator().post("/files/{file}/copies/{number}/move", body)
}

pub fn post_recheck() -> Reply { curator().post("/files/wp51/recheck", "") }

pub fn put_policy(min_sites: Int) -> Reply {
  curator().put("/policy", json.object().put("min_sites", min_sites).finish())
}

pub fn put_mode(site: Str, mode: Str) -> Reply {
  curator().put("/sites/{site}/mode", json.object().put("mode", mode).finish())
}

pub fn set_mode(site: Str, mode: Str) { expect put_mode(site, mode).status() == 200 }

pub fn receiving_site(
  name: Str,
  daily_bytes: Int = 1_000_000,
  daily_files: Int = 1000,
) -> TestClient {
  agent = new_site(name, daily_bytes, daily_files)
  set_mode(name, "receiving")
  agent
}

// Adds a site with an independent copy of wp51 at vault/f, and has it report these readings.
pub fn site_with_copy(name: Str, digits: Str) -> TestClient {
  agent = new_site(name)
  expect post_copy("wp51", name, location: "vault/f").status() == 201
  read_as(agent, digits)
  agent
}

// Runs a scene with Delft's agent, once it has reported these readings of the only copy of wp51.
pub fn with_delft(digits: Str, scene: fn(TestClient)) {
  with_server(() => {
    new_file("wp51", [], size: 5)
    scene(site_with_copy("delft", digits))
  })
}

// Runs a scene with Delft, whose copy 0 has read twice as `a`, and Leiden, whose copy 1 is good.
pub fn with_damage(scene: fn(TestClient, TestClient)) {
  with_delft("", delft => {
    leiden = site_with_copy("leiden", "d")
    read_as(delft, "aa")
    scene(delft, leiden)
  })
}

// Runs a scene with Delft, Leiden and Utrecht. The last two have copies 1 and 2, which agree on `a`
// against Delft's and the deposit record.
pub fn with_tie(scene: fn(TestClient, TestClient, TestClient)) {
  with_delft("d", delft => {
    (leiden, utrecht) = (site_with_copy("leiden", "aa"), site_with_copy("utrecht", "aa"))
    expect show("wp51").text_at("case") == "tied"
    scene(delft, leiden, utrecht)
  })
}

// Retires a site through the built server. It takes more than one withdrawal, and
// the first files by name are too large for the receiving site, so they mustn't hold up the rest.
import json { Json }
import tasks
import web
import ./server { NewCopy, NewFile, Orders, Report, add_site, client, curator_token, deposited }

const too_large_count = 800
const file_count = 1200
const daily_bytes = 1_000_000

data Withdrawn is Json { written_off: Int, remaining: Int }

fn add_file(curator: web.Client, name: Text, size: Int) {
  file = NewFile { name, title: "t".repeat(1000), size, checksum: deposited }
  _ = curator.post("/files", :json(json.encode(file)))
  new = NewCopy { site: "old", location: name.pad_end(1000, 'x'), source: none }
  _ = curator.post("/files/{name}/copies", :json(json.encode(new)))
}

// Does all of a site's work, and returns how many orders that was.
fn work(agent: web.Client) -> Int {
  var count = 0
  loop {
    orders = agent.post_json<Orders>("/orders?limit=200", json.object().finish()).items
    if orders.is_empty() { return count }
    count += orders.size
    _ = tasks.map(orders, order => {
      read = Report { result: "read", checksum: deposited }
      report = if order.action == "read" { read } else { Report { result: "done" } }
      agent.post("/orders/{order.id}/report", :json(json.encode(report)))
    })
  }
}

fn set_mode(curator: web.Client, site: Str, mode: Str) {
  body = json.object().put("mode", mode).finish()
  _ = curator.request("/sites/{site}/mode", web.Request { method: "PUT", body: :json(body) })
}

fn main() {
  running = server.start()
  curator = client(curator_token)
  (old_site, new_site) = (add_site(curator, "old"), add_site(curator, "new", daily_bytes))
  _ = tasks.map_index(too_large_count, number => add_file(curator, "a{number}", daily_bytes + 1))
  _ = tasks.map_index(file_count, number => add_file(curator, "b{number}".pad_end(100, 'x'), 5))
  if work(old_site) != too_large_count + file_count { panic("a file wasn't read") }

  set_mode(curator, "old", "retiring")
  set_mode(curator, "new", "receiving")
  if work(new_site) != 2 * file_count { panic("a file wasn't copied and read just once") }

  reason = json.object().put("reason", "r".repeat(4000)).finish()
  for (written_off, remaining) in [(1000, 1000), (200, 800), (0, 800)] {
    reply = curator.post_json<Withdrawn>("/sites/old/withdraw", reason)
    if reply != Withdrawn { written_off, remaining } { panic("a withdrawal has the wrong counts") }
  }

  server.stop(running)
}

// Runs the built server at its largest sizes: a full batch of files with the most copies and the
// longest texts, where every copy but one has decayed in its own way. It's killed partway through.
import exec
import json { Json }
import tasks
import web
import ./server { NewCopy, NewFile, Orders, Report, add_site, client, curator_token, deposited }

const file_count = 200
const site_count = 30

data Summary is Json { status: Text }
data Summaries is Json { items: List<Summary> }

fn file_name(number: Int) -> Text { "{number}".pad_end(100, 'x') }

// Each copy is made from the one before.
fn add_file(curator: web.Client, number: Int) {
  name = file_name(number)
  file = NewFile { name, title: "t".repeat(1000), size: 1_000_000_000_000, checksum: deposited }
  _ = curator.post("/files", :json(json.encode(file)))
  for site in 0..site_count {
    source = if site == 0 { none } else { some(site - 1) }
    new = NewCopy { site: "site{site}", location: name.pad_end(1000, 'x'), source }
    _ = curator.post("/files/{name}/copies", :json(json.encode(new)))
  }
}

// Moves a file's replacement to the location of the copy that it replaced.
fn put_back(curator: web.Client, number: Int) {
  name = file_name(number)
  body = json.object().put("location", name.pad_end(1000, 'x')).finish()
  _ = curator.post("/files/{name}/copies/{site_count}/move", :json(body))
}

// Takes a batch, which has to have this action for every file, and sends one report for each.
fn work(agent: web.Client, action: Str, report: Report) {
  orders = agent.post_json<Orders>("/orders?limit=200", json.object().finish()).items
  if orders.size != file_count or orders.any(order => order.action != action) {
    panic("the batch isn't one {action} for each file")
  }

  _ = tasks.map(
    orders,
    order => agent.post("/orders/{order.id}/report", :json(json.encode(report))),
  )
}

fn main() {
  var running = server.start()
  curator = client(curator_token)
  var agents = List<web.Client>()
  for number in 0..site_count { agents.push(add_site(curator, "site{number}")) }
  _ = tasks.map_index(file_count, number => add_file(curator, number))

  for number in reverse 1..site_count {
    decayed = Report { result: "read", checksum: number.hex(64) }
    for _ in 0..2 { work(agents[number], "read", decayed) }
  }

  good = Report { result: "read", checksum: deposited }
  work(agents[0], "read", good)
  work(agents[1], "repair", Report { result: "done" })

  _ = exec.stop(running, :kill, 0s)
  running = server.start()
  work(agents[1], "read", good)
  work(agents[1], "discard", Report { result: "done" })
  _ = tasks.map_index(file_count, number => put_back(curator, number))
  work(agents[1], "read", good)
  files = curator.get_json<Summaries>("/files?limit=200").items
  if files.count(file => file.status == "repairing") != file_count { panic("a file is lost") }
  server.stop(running)
}

// The routes by which a site's agent asks for work, and reports what it found.
import error
import json { Json }
import server/http { Request, Response, SignedIn }
import server/verbs { Verbs }
import ./access
import ./checksum { Checksum, SentChecksum }
import ./dispatch
import ./file { File, Order }
import ./orders { Report }
import ./paging { PageSize }
import ./state { database }

pub fn add_routes(edit router: http.Router<Text>) {
  router.write("POST /orders", take_orders)
  router.write("POST /orders/:id/report", report)
}

// An order doesn't say which checksum is expected, so an agent has to read the file to know it.
data OrderView is Json { id: Text, action: Text, file: Text, size: Int, location: Text }

fn view(name: Str, file: File, number: Size, order: Order) -> OrderView {
  OrderView {
    id: order.id,
    action: "read",
    file: name,
    size: file.size,
    location: file.replicas[number].location,
  }
}

data Batch is http.Query { limit: PageSize = 50 }
data NewOrders is Json { items: List<OrderView> }

fn take_orders(caller: SignedIn<Text>, request: Request, batch: Batch) -> Response {
  site = access.agent_site(caller)
  database.write(request, caller, (state, tx) => {
    items = dispatch.hand_out(edit state, edit tx, site, batch.limit).map(assigned => {
      file = state.files.get(assigned.file) else panic("an assigned file is there")
      view(assigned.file, file, assigned.number, assigned.order)
    })

    http.json_of(200, NewOrders { items })
  })
}

data SentReading { checksum: SentChecksum }
type SentReport = reading(SentReading) | missing | unreadable

SentReport is Json {
  tag = :member("result")
  reading as "read"
}

fn SentReport.report(self) -> Report {
  match self {
    :reading(sent) => :found(:checksum(Checksum(sent.checksum)))
    :missing => :found(:missing)
    :unreadable => :found(:unreadable)
  }
}

fn report(caller: SignedIn<Text>, request: Request, id: Str, sent: SentReport) -> Response {
  site = access.agent_site(caller)
  database.write(request, caller, (state, _) => {
    (name, found) = error.found(state.files.find(it => it.open_orders, (site, id)))
    var file = found
    number = file.replicas.find_where(replica => replica.order?.id == id)
      else panic("an indexed order is there")

    orders.complete(edit file, number, sent.report())
    state.files.put(name, file)
    http.empty(204)
  })
}

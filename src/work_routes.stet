// The routes by which a site's agent asks for work, and reports what it found.
import error
import json { Json }
import server/http { Request, Response, SignedIn }
import server/jobs
import server/verbs { Verbs }
import ./access
import ./checksum { Checksum, SentChecksum }
import ./dispatch
import ./file { File, Order }
import ./orders { Report }
import ./paging { Page, PageSize, Wanted }
import ./repair
import ./state { State, database }

pub fn add_routes(edit router: http.Router<Text>) {
  router.write("POST /orders", take_orders)
  router.write("POST /orders/:id/report", report)
  router.read("GET /orders", list_orders)
  router.background(() => {
    jobs.when_due(database, state => state.files.times(it => it.expiries), dispatch.drop_expired)
  })
}

// An order doesn't say which checksum is expected, so an agent has to read the file to know it.
data OrderView is Json {
  id: Text,
  action: Text,
  file: Text,
  size: Int,
  location: Text,
  source: Place? = none,
  expires: Moment,
}

data Place { site: Text, location: Text }

fn view(name: Str, file: File, number: Size, order: Order) -> OrderView {
  in_place = OrderView {
    id: order.id,
    action: order.task.action(),
    file: name,
    size: file.size,
    location: file.replicas[number].location,
    expires: order.expires(),
  }

  match order.task {
    :reread | :discard => in_place
    :repair(source) => OrderView {
      ..in_place,
      location: repair.replacement_location(order.id),
      source: Place { site: file.replicas[source].site, location: file.replicas[source].location },
    }
  }
}

data Batch is http.Query { limit: PageSize = 50 }
data NewOrders is Json { items: List<OrderView> }

fn take_orders(caller: SignedIn<Text>, request: Request, batch: Batch) -> Response {
  site = access.agent_site(caller)
  database.write(request, caller, (state, tx) => {
    items = dispatch.hand_out(edit state, edit tx, site, batch.limit).map(assigned => {
      file = state.files.get(assigned.file) else panic("an assigned file is there")
      view(assigned.file, file, assigned.number, assigned.order)
    })

    http.json_of(200, NewOrders { items })
  })
}

// The site's open orders, for an agent that has lost track of them. A page is counted in files.
fn list_orders(caller: SignedIn<Text>, request: Request, wanted: Wanted) -> Page<OrderView> {
  site = access.agent_site(caller)
  now = Clock.now()
  database.read(request, state => {
    files = state.files.all_with_key(it => it.busy_sites, site)
    page = files.page(
      wanted.from,
      wanted.limit,
      (name, file) => open_orders(state, name, file, site, now),
    )
    Page { items: page.items.flat_map(views => views), next: page.next }
  })
}

fn open_orders(state: State, name: Str, file: File, site: Str, now: Moment) -> List<OrderView> {
  var views = List<OrderView>()
  for number, replica in file.replicas {
    order = replica.order else continue
    if replica.site != site or not orders.still_stands(file, number, order, now) { continue }

    // Older saved data may have a copy, of any file, where a repair would write.
    shown = view(name, file, number, order)
    if order.task is :repair(_) and state.has_copy_at(site, shown.location) { continue }
    views.push(shown)
  }

  views
}

data SentReading { checksum: SentChecksum }
type SentReport = reading(SentReading) | missing | unreadable | done

SentReport is Json {
  tag = :member("result")
  reading as "read"
}

fn SentReport.report(self) -> Report {
  match self {
    :reading(sent) => :found(:checksum(Checksum(sent.checksum)))
    :missing => :found(:missing)
    :unreadable => :found(:unreadable)
    :done => :done
  }
}

fn report(caller: SignedIn<Text>, request: Request, id: Str, sent: SentReport) -> Response {
  site = access.agent_site(caller)
  database.write(request, caller, (state, tx) => {
    (name, found) = error.found(state.files.find(it => it.open_orders, (site, id)))
    var file = found
    number = file.replicas.find_where(replica => replica.order?.id == id)
      else panic("an indexed order is there")

    event = orders.complete(edit file, number, sent.report(), tx.now) catch problem {
      fail match problem {
        :expired => error.not_found()
        :wrong_kind => error.conflict("that result doesn't suit the order", code: "wrong_result")
      }
    }

    state.save(edit tx, name, edit file, event)
    http.empty(204)
  })
}

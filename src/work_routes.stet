// The routes by which a site's agent asks for work, and reports what it found.
import error
import json { Json }
import server/http { Request, Response, SignedIn }
import server/jobs
import server/verbs { Verbs }
import ./access
import ./checksum { Checksum, SentChecksum }
import ./expiry
import ./instructions { OrderView }
import ./orders
import ./paging { Page, PageSize, Wanted }
import ./report { Report }
import ./state { database }

pub fn add_routes(edit router: http.Router<Text>) {
  // While a site is receiving or retiring, this looks through every file that needs another site,
  // which mustn't lock an agent out.
  router.with(http.Options { cpu: 10s }, group => group.write("POST /orders", take_orders))
  router.write("POST /orders/:id/report", take_report)
  router.read("GET /orders", list_orders)
  router.background(() => {
    jobs.when_due(database, state => state.files.times(it => it.expiries), expiry.drop_expired)
  })
}

data Batch is http.Query { limit: PageSize = 50 }
data NewOrders is Json { items: List<OrderView> }

fn take_orders(caller: SignedIn<Text>, request: Request, batch: Batch) -> Response {
  database.write(request, caller, (state, tx) => {
    // The reply is made from just the orders that the claims of `new_orders` are about.
    claim before http.json_of<NewOrders>(_, reply) {
      last instructions.new_orders returned given and reply.items == given
    }

    site = access.agent_site_in(tx)
    items = instructions.new_orders(edit state, edit tx, site, batch.limit)
    http.json_of(200, NewOrders { items })
  })
}

// The site's open orders, for an agent that has lost track of them.
fn list_orders(caller: SignedIn<Text>, request: Request, wanted: Wanted) -> Page<OrderView> {
  claim before instructions.open_orders(_, shown, _, _) { caller.id == "site:{shown}" }

  site = access.agent_site(caller)
  now = Clock.now()
  database.read(request, state => instructions.open_orders(state, site, wanted, now))
}

data SentReading { checksum: SentChecksum }
type SentReport = reading(SentReading) | missing | unreadable | done

SentReport is Json {
  tag = :member("result")
  reading as "read"
}

fn SentReport.report(self) -> Report {
  match self {
    :reading(sent) => :found(:checksum(Checksum(sent.checksum)))
    :missing => :found(:missing)
    :unreadable => :found(:unreadable)
    :done => :done
  }
}

fn take_report(caller: SignedIn<Text>, request: Request, id: Str, sent: SentReport) -> Response {
  database.write(request, caller, (state, tx) => {
    site = access.agent_site_in(tx)
    (name, found) = error.found(state.files.find(it => it.open_orders, (site, id)))
    var file = found
    event = orders.close(edit file, name, site, id, sent.report(), tx.now) catch problem {
      fail match problem {
        :expired => error.not_found()
        :wrong_kind => error.conflict("that result doesn't suit the order", code: "wrong_result")
      }
    }

    state.save(edit tx, name, edit file, event)
    http.empty(204)
  })
}

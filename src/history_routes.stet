// The route by which curators read a file's history.
import error
import json { Json }
import server/http { Request }
import server/verbs { Verbs }
import ./access { Curator }
import ./file { CopyOrder, Order }
import ./history { Entry, Move }
import ./paging { Page, Wanted }
import ./state { database }
import ./views { FindingView, finding_view }

pub fn add_routes(edit router: http.Router<Text>) {
  router.read("GET /files/:name/history", list_history)
}

data EntryView {
  at: Moment,
  by: Text,
  event: Text,
  number: Int? = none,
  order: Text? = none,
  action: Text? = none,
  site: Text? = none,
  finding: FindingView? = none,
  checksum: Text? = none,
  reason: Text? = none,
  from: Text? = none,
  to: Text? = none,
}

EntryView is Json { number as "copy" }

fn view(entry: Entry) -> EntryView {
  plain = EntryView { at: entry.at, by: entry.by, event: "" }
  match entry.event {
    :deposited => EntryView { ..plain, event: "deposited" }
    :registered(number) => EntryView { ..plain, event: "registered", number }
    :ordered(number, order) => with_order(EntryView { ..plain, event: "ordered", number }, order)
    :expired(number, order) => with_order(EntryView { ..plain, event: "expired", number }, order)
    :replaced(number, order) => with_order(EntryView { ..plain, event: "replaced", number }, order)
    :copy_ordered(order) => with_copy_order(EntryView { ..plain, event: "ordered" }, order)
    :copy_expired(order) => with_copy_order(EntryView { ..plain, event: "expired" }, order)
    :copied(number, order) => with_copy_order(EntryView { ..plain, event: "copied", number }, order)
    :discarded(number) => EntryView { ..plain, event: "discarded", number }
    :decided(checksum, reason) => EntryView {
      ..plain,
      event: "decided",
      checksum: checksum.hex,
      reason,
    }
    :recheck_requested => EntryView { ..plain, event: "recheck_requested" }
    :written_off(number, reason) => EntryView { ..plain, event: "written_off", number, reason }
    :moved(number, Move { from, to }) => EntryView { ..plain, event: "moved", number, from, to }
    :reported(number, finding) => EntryView {
      ..plain,
      event: "reported",
      number,
      finding: finding_view(finding),
    }
  }
}

fn with_order(entry: EntryView, order: Order) -> EntryView {
  EntryView { ..entry, order: order.id, action: order.task.action() }
}

// Until it's done there's no copy to name, so the entry names the site.
fn with_copy_order(entry: EntryView, order: CopyOrder) -> EntryView {
  EntryView { ..entry, order: order.id, action: "copy", site: order.site }
}

fn list_history(_: Curator, request: Request, name: Str, wanted: Wanted) -> Page<EntryView> {
  database.read(request, state => {
    if not state.files.has(name) { fail error.not_found() }
    newest_first = state.history.all().under(name).reversed()
    page = newest_first.page(wanted.from, wanted.limit, (_, entry) => view(entry))
    Page { items: page.items, next: page.next }
  })
}

// The routes by which curators record files and their copies, and look them up.
import error
import json { Json }
import server/http { Created, Reply, Request, Response }
import server/verbs { Verbs }
import ./access { Curator }
import ./checksum { Checksum, SentChecksum }
import ./file { File, Replica }
import ./paging { Page, PageSize }
import ./policy { Policy }
import ./site { ByteCount, Name }
import ./state { State, database }
import ./status { Status, status_at }
import ./views { FileSummary, FileView, file_summary, file_view }

pub fn add_routes(edit router: http.Router<Text>) {
  router.write("POST /files", deposit)
  router.read("GET /files", list_files)
  router.read("GET /files/:name", show_file)
  router.write("POST /files/:name/copies", register_copy)
}

type Title = Text where 1 <= it.size <= 1000
data NewFile is Json { name: Name, title: Title, size: ByteCount, checksum: SentChecksum }

fn deposit(curator: Curator, request: Request, new: NewFile) -> Response {
  database.write(request, curator, (state, tx) => {
    if state.files.has(new.name) {
      fail error.conflict("a file has that name", code: "name_taken")
    }

    var file = File { title: new.title, size: new.size, deposited: Checksum(new.checksum) }
    state.save(edit tx, new.name, edit file, :deposited)
    Created(file_view(new.name, file, state.policy(), tx.now)).respond()
  })
}

data Search is http.Query { status: Status?, site: Text?, from: Text = "", limit: PageSize = 50 }

fn Search.summary(self, name: Str, file: File, policy: Policy, now: Moment) -> FileSummary? {
  if @status is some(status) and status_at(file, policy, now) != status { return none }
  file_summary(name, file, policy, now)
}

fn list_files(_: Curator, request: Request, search: Search) -> Page<FileSummary> {
  now = Clock.now()
  database.read(request, state => {
    policy = state.policy()
    page = if search.site is some(site) {
      state.files
        .all_with_key(it => it.holders, site)
        .page(search.from, search.limit, (name, file) => search.summary(name, file, policy, now))
    } else if search.status is some(status) {
      indexed = if status is :overdue | :short { Status.sound } else { status }
      state.files
        .all_with_key(it => it.status, indexed.name)
        .page(search.from, search.limit, (name, file) => search.summary(name, file, policy, now))
    } else {
      state.files.all()
        .page(search.from, search.limit, (name, file) => search.summary(name, file, policy, now))
    }

    Page { items: page.items, next: page.next }
  })
}

fn show_file(_: Curator, request: Request, name: Str) -> FileView {
  now = Clock.now()
  database.read(
    request,
    state => file_view(name, error.found(state.files.get(name)), state.policy(), now),
  )
}

const max_copies = 30

pub type Location = Text where 1 <= it.size <= 1000

// `source` has to be sent even if it's null, since a copy without one is an independent witness.
data NewCopy is Json { site: Name, location: Location, source: Size?? }

fn register_copy(curator: Curator, request: Request, name: Str, new: NewCopy) -> Response {
  source = error.check_field("source", new.source, "must be a copy's number, or null")
  database.write(request, curator, (state, tx) => {
    var file = error.found(state.files.get(name))
    site = error.check_field("site", state.sites.get(new.site), "must be the name of a site")
    if source is some(number) and number >= file.replicas.size {
      fail error.conflict("the file has no copy with that number", code: "no_such_source")
    }

    if file.size > site.limits.daily_bytes {
      fail error.conflict("the site couldn't read this file in a day", code: "file_too_large")
    }

    // A copy that's added beside a damaged one is its replacement.
    if not file.has_only_damage_at(new.site) {
      fail error.conflict("the site already has a copy of this file", code: "site_has_copy")
    }

    if file.copy_orders.any(order => order.site == new.site and tx.now < order.expires()) {
      fail error.conflict("the site has been ordered to copy this file", code: "site_has_copy")
    }

    if file.replicas.count(replica => replica.is_present()) >= max_copies {
      fail error.conflict("the file has too many copies", code: "too_many_copies")
    }

    refuse_if_taken(state, new.site, new.location, tx.now)
    file.replicas.push(Replica {
      site: new.site,
      location: new.location,
      source,
      added: tx.now,
      origin: :registered,
    })

    state.save(edit tx, name, edit file, :registered(file.replicas.size - 1))
    Created(file_view(name, file, state.policy(), tx.now)).respond()
  })
}

pub fn refuse_if_taken(state: State, site: Str, location: Str, now: Moment) {
  if state.has_copy_at(site, location) {
    fail error.conflict("another copy has that location", code: "location_taken")
  }

  if state.is_write_target(site, location, now) {
    fail error.conflict("an open order writes to that location", code: "location_taken")
  }
}

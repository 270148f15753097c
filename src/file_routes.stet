// The routes by which curators deposit files, and look them up.
import error
import json { Json }
import server/http { Created, Reply, Request, Response }
import server/verbs { Verbs }
import ./access { Curator }
import ./checksum { Checksum, SentChecksum }
import ./file { File }
import ./paging { Page, PageSize }
import ./policy { Policy }
import ./site { ByteCount, Name }
import ./state { database }
import ./status { Status, status_at }
import ./views { FileSummary, FileView, file_summary, file_view }

pub fn add_routes(edit router: http.Router<Text>) {
  router.write("POST /files", deposit)
  router.read("GET /files", list_files)
  router.read("GET /files/:name", show_file)
}

type Title = Text where 1 <= it.size <= 1000
data NewFile is Json { name: Name, title: Title, size: ByteCount, checksum: SentChecksum }

fn deposit(curator: Curator, request: Request, new: NewFile) -> Response {
  database.write(request, curator, (state, tx) => {
    if state.files.has(new.name) {
      fail error.conflict("a file has that name", code: "name_taken")
    }

    var file = File { title: new.title, size: new.size, deposited: Checksum(new.checksum) }
    state.save(edit tx, new.name, edit file, :deposited)
    Created(file_view(new.name, file, state.policy(), tx.now)).respond()
  })
}

data Search is http.Query { status: Status?, site: Text?, from: Text = "", limit: PageSize = 50 }

fn Search.summary(self, name: Str, file: File, policy: Policy, now: Moment) -> FileSummary? {
  if @status is some(status) and status_at(file, policy, now) != status { return none }
  file_summary(name, file, policy, now)
}

fn list_files(_: Curator, request: Request, search: Search) -> Page<FileSummary> {
  now = Clock.now()
  database.read(request, state => {
    policy = state.policy()
    page = if search.site is some(site) {
      state.files
        .all_with_key(it => it.holders, site)
        .page(search.from, search.limit, (name, file) => search.summary(name, file, policy, now))
    } else if search.status is some(status) {
      indexed = if status is :overdue | :short { Status.sound } else { status }
      state.files
        .all_with_key(it => it.status, indexed.name)
        .page(search.from, search.limit, (name, file) => search.summary(name, file, policy, now))
    } else {
      state.files.all()
        .page(search.from, search.limit, (name, file) => search.summary(name, file, policy, now))
    }

    Page { items: page.items, next: page.next }
  })
}

fn show_file(_: Curator, request: Request, name: Str) -> FileView {
  now = Clock.now()
  database.read(
    request,
    state => file_view(name, error.found(state.files.get(name)), state.policy(), now),
  )
}

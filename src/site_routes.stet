// The routes by which curators manage the storage sites, and an agent looks up its own.
import codec
import error
import json { Json }
import server/auth
import server/http { Created, Reply, Request, Response, SignedIn }
import server/verbs { Verbs }
import ./access { Curator }
import ./paging { Page, Wanted }
import ./site { ByteCount, FileCount, Limits, Mode, Name, Site, Usage }
import ./state { State, database }

pub fn add_routes(edit router: http.Router<Text>) {
  router.write("POST /sites", add_site)
  router.read("GET /sites", list_sites)
  router.write("PUT /sites/:site/limits", set_limits)
  router.write("PUT /sites/:site/mode", set_mode)
  router.write("POST /sites/:site/key", replace_key)
  router.read("GET /site", show_own_site)
}

data SiteView is Json {
  name: Text,
  daily_bytes: Int,
  daily_files: Int,
  mode: Mode,
  today: UsageView,
}

data UsageView { bytes: Int, files: Int }

fn view(state: State, name: Str, site: Site, now: Moment) -> SiteView {
  Limits { daily_bytes, daily_files } = site.limits
  Usage { bytes, files } = state.usage_on(name, now)
  SiteView { name, daily_bytes, daily_files, mode: site.mode, today: UsageView { bytes, files } }
}

data NewSite is Json { name: Name, daily_bytes: ByteCount, daily_files: FileCount }

fn add_site(curator: Curator, request: Request, new: NewSite) -> Response {
  key = auth.new_token()
  database.write(request, curator, (state, tx) => {
    if state.sites.has(new.name) {
      fail error.conflict("a site has that name", code: "name_taken")
    }

    limits = Limits { daily_bytes: new.daily_bytes, daily_files: new.daily_files }
    site = Site { limits, key_hash: codec.hex(key.hash) }
    state.sites.insert(new.name, site)
    Created(view(state, new.name, site, tx.now)).respond().with_token("key", key)
  })
}

fn list_sites(_: Curator, request: Request, wanted: Wanted) -> Page<SiteView> {
  now = Clock.now()
  database.read(request, state => {
    page = state.sites.all()
      .page(wanted.from, wanted.limit, (name, site) => view(state, name, site, now))
    Page { items: page.items, next: page.next }
  })
}

data NewLimits is Json { daily_bytes: ByteCount, daily_files: FileCount }

fn set_limits(curator: Curator, request: Request, site: Str, new: NewLimits) -> Response {
  database.write(request, curator, (state, tx) => {
    var row = error.found(state.sites.get(site))
    too_large = state.files.all_by(it => it.sizes).under(site).after((site, new.daily_bytes))
    if too_large.count() > 0 {
      fail error.conflict("the site holds a file that's larger than that", code: "file_too_large")
    }

    row.limits = Limits { daily_bytes: new.daily_bytes, daily_files: new.daily_files }
    state.sites.put(site, row)
    http.json_of(200, view(state, site, row, tx.now))
  })
}

data NewMode is Json { mode: Mode }

fn set_mode(curator: Curator, request: Request, site: Str, new: NewMode) -> Response {
  database.write(request, curator, (state, tx) => {
    var row = error.found(state.sites.get(site))
    row.mode = new.mode
    state.sites.put(site, row)
    http.json_of(200, view(state, site, row, tx.now))
  })
}

fn replace_key(curator: Curator, request: Request, site: Str) -> Response {
  key = auth.new_token()
  database.write(request, curator, (state, tx) => {
    tx.allow_when_full()  // A key that has leaked has to be replaced even then.
    var row = error.found(state.sites.get(site))
    row.key_hash = codec.hex(key.hash)
    state.sites.put(site, row)
    http.json_of(200, view(state, site, row, tx.now)).with_token("key", key)
  })
}

fn show_own_site(caller: SignedIn<Text>, request: Request) -> SiteView {
  claim before view(stored, shown, row, _) {
    caller.id == "site:{shown}" and stored.sites.row(shown) == row
  }

  name = access.agent_site(caller)
  now = Clock.now()
  database.read(request, state => view(state, name, error.found(state.sites.get(name)), now))
}

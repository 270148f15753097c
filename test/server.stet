// What the scripts share: starting the built server, and calling it.
import exec
import json { Json }
import settings
import web

pub const curator_token: Literal = "the-curators-token-for-this-test"
pub const deposited = "d".repeat(64)

data NewSite is Json { name: Text, daily_bytes: Int, daily_files: Int }
data AddedSite is Json { key: Text }
pub data NewFile is Json { name: Text, title: Text, size: Int, checksum: Text }
pub data NewCopy { site: Text, location: Text, source: Int? }
pub NewCopy is Json { writes_null = true }
pub data Report is Json { result: Text, checksum: Text? = none }
pub data Order is Json { id: Text, action: Text }
pub data Orders is Json { items: List<Order> }

// Starts the server, and waits until it says that it's ready.
pub fn start() -> exec.Child {
  program = settings.program("PROGRAM") else panic("PROGRAM isn't set")
  options = exec.Start {
    output: :pipe,
    settings: [exec.EnvVar { name: "CURATOR_TOKENS", value: "marit:{curator_token}" }],
    overrides: exec.any_environment(),
  }

  :started(server) = exec.start(program, options) else panic("the server didn't start")
  if Exec.stream(server, :output)?.next() is none { panic("the server didn't start") }
  server
}

pub fn client(token: Str) -> web.Client {
  url = settings.url("URL") else panic("URL isn't set")
  var api = web.Client { site: web.site(url) }
  api.auth = web.bearer_from_secret(copy token, url)
  api
}

pub fn add_site(
  curator: web.Client,
  name: Str,
  daily_bytes: Int = 1_000_000_000_000_000,
) -> web.Client {
  site = NewSite { name, daily_bytes, daily_files: 1_000_000_000 }
  client(curator.post_json<AddedSite>("/sites", json.encode(site)).key)
}

pub fn stop(server: exec.Child) {
  if exec.stop(server, :term, 10s) is not :exited(0) { panic("the server didn't stop cleanly") }
}

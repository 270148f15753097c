// The routes by which curators manage the storage sites.
import error
import json { Json }
import server/http { Created, Reply, Request, Response }
import server/verbs { Verbs }
import ./access { Curator }
import ./site { ByteCount, FileCount, Limits, Name, Site }
import ./state { database }

pub fn add_routes(edit router: http.Router<Text>) { router.write("POST /sites", add_site) }

data NewSite is Json { name: Name, daily_bytes: ByteCount, daily_files: FileCount }

fn add_site(curator: Curator, request: Request, new: NewSite) -> Response {
  database.write(request, curator, (state, _) => {
    if state.sites.has(new.name) {
      fail error.conflict("a site has that name", code: "name_taken")
    }

    limits = Limits { daily_bytes: new.daily_bytes, daily_files: new.daily_files }
    state.sites.insert(new.name, Site { limits })
    Created(new).respond()
  })
}

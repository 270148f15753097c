// The routes by which curators say how many sites should keep each file.
import json { Json }
import server/http { Request, Response }
import server/verbs { Verbs }
import ./access { Curator }
import ./policy { MinSites }
import ./state { database }

pub fn add_routes(edit router: http.Router<Text>) {
  router.read("GET /policy", show_policy)
  router.write("PUT /policy", set_policy)
}

data PolicyBody is Json { min_sites: MinSites }

fn show_policy(_: Curator, request: Request) -> PolicyBody {
  database.read(request, state => PolicyBody { min_sites: state.min_sites })
}

fn set_policy(curator: Curator, request: Request, new: PolicyBody) -> Response {
  database.write(request, curator, (state, _) => {
    state.min_sites = new.min_sites
    http.json_of(200, new)
  })
}

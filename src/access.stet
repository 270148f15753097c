// Who is calling. Curators are the server's staff, and their tokens come from a setting. Each site
// has one agent, whose key a curator issues.
import codec
import error
import server/auth
import server/config
import server/http
import server/saved_state { Tx }
import ./state { database }

pub const curator_role = 2
const agent_role = 1
const agent_prefix = "site:"

pub type Curator = http.Staff<Text>

pub fn sign_in(curators: config.Tokens, request: http.SignInRequest) -> auth.SignIn<Text> {
  if auth.verify_token(request.bearer(), curators) is some(proof) {
    return auth.by_proof(proof, curator_role)
  }

  auth.by_hash(request.bearer(), hash => {
    site = database.state().site_with_key(codec.hex(hash)) else return :unknown
    :found(agent_prefix + site, agent_role)
  })
}

pub fn is_curator(tx: Tx) -> Bool { tx.role == curator_role }

fn site_of(id: Str, role: Int) -> Str? {
  claim (result is not none) == (role == 1 and id.starts_with("site:"))
  claim if result is some(site) { id == "site:{site}" }

  if role == agent_role { id.strip_prefix(agent_prefix) } else { none }
}

// The site whose agent is making this change, if one is.
pub fn acting_site(tx: Tx) -> Str? { site_of(tx.user_id, tx.role) }

// Returns the caller's own site, and refuses anyone who isn't an agent.
pub fn agent_site(caller: http.SignedIn<Text>) -> Text {
  site_of(caller.id, caller.role) else fail not_an_agent()
}

// The same inside a change, where the store's rules go by `tx`.
pub fn agent_site_in(tx: Tx) -> Text { acting_site(tx) else fail not_an_agent() }

fn not_an_agent() -> error.Error {
  error.forbidden("only a site's agent may do this", code: "not_an_agent")
}

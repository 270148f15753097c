// Who is calling. Curators are the server's staff, and their tokens come from a setting.
import server/auth
import server/config
import server/http
import server/saved_state { Tx }

pub const curator_role = 2

pub type Curator = http.Staff<Text>

pub fn sign_in(curators: config.Tokens, request: http.SignInRequest) -> auth.SignIn<Text> {
  auth.by_proof(auth.verify_token(request.bearer(), curators), curator_role)
}

pub fn is_curator(tx: Tx) -> Bool { tx.role == curator_role }

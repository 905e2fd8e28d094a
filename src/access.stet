// Who is calling, and which rows they may reach. A statement takes each table from one of these
// functions, so a handler can't forget the rule.

import keys
import sql { Everyone, Writable }
import server/auth
import server/http { Staff }
import server/tables

pub const admin_rank = 1

pub fn sign_in(request: http.SignInRequest, admin_token: keys.Key) -> auth.SignIn<Text> {
  proof = auth.verify_key("ADMIN_TOKEN", request.bearer(), admin_token) catch e {
    return auth.key_unavailable(e)
  }

  auth.by_proof_lookup(proof, _ => :found("1", admin_rank))
}

// ## Tables

pub type Subsidiaries {}
Subsidiaries is tables.Shared { name = "subsidiary" }

pub fn subsidiaries_to_edit(_: Staff<Text>) -> Writable<Subsidiaries, Everyone> {
  Subsidiaries.rows()
}

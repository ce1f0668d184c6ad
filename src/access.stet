// Who is calling, and which rows they may reach. A statement takes each table from one of these
// functions.

import json { Json }
import keys
import sql { Everyone, Row, Writable }
import server/auth
import server/http { Staff }
import server/row_ids
import server/tables

// ## Callers

// In order of rank, since the library knows a role by its number.
pub type Role = housekeeper | laundry | controller
pub Role is Json
pub Role is Row

pub type Controller = Staff<Text>

// The admin is the first controller.
const admin_id: Str = "1"

// The admin's token is a setting.
pub fn sign_in(request: http.SignInRequest, admin_token: keys.Key) -> auth.SignIn<Text> {
  proof = auth.verify_key("ADMIN_TOKEN", request.bearer(), admin_token) catch e {
    return auth.key_unavailable(e)
  }

  auth.by_proof_lookup(proof, _ => :found(copy admin_id, Int(Role.controller)))
}

// ## The pool's tables

pub type Items {}
Items is tables.Shared { name = "item" }

pub Items is row_ids.Table {
  Key = Int
  fn column() -> row_ids.Column { Items.whole().ids_in("id") }
}

pub fn items() -> Writable<Items, Everyone> { Items.rows() }

pub type Hotels {}
Hotels is tables.Shared { name = "hotel" }

pub Hotels is row_ids.Table {
  Key = Int
  fn column() -> row_ids.Column { Hotels.whole().ids_in("id") }
}

pub fn hotels(_: Controller) -> Writable<Hotels, Everyone> { Hotels.rows() }

// Controllers add accounts, and hand out and withdraw their tokens.
import error
import json { Json }
import sql { Row }
import server/auth
import server/db { Page, Tx }
import server/http { Created }
import server/owned
import server/row
import server/verbs { Verbs }
import ./access { Controller, Holder, Role }
import ./units { Name }

pub fn add_routes(edit router: http.Router<Holder>) {
  router.change("POST /accounts", add_account)
  router.read("GET /accounts", list_accounts)

  // A token is never stored, so a retry can't be sent the same one. It gets a new one.
  router.change("POST /accounts/:id/token", replace_token, key: :ignored)
  router.change("DELETE /accounts/:id/token", withdraw_token)
}

data NewAccount is Json { name: Name, role: Role, hotel_id: Int? }
data Added is Json, Row { id: Int }

fn add_account(controller: Controller, edit tx: Tx, new: NewAccount) -> Created<Added> {
  if (new.role == :housekeeper) != (new.hotel_id is not none) {
    fail error.bad_request("A housekeeper needs a hotel_id, and nobody else may have one.")
  }

  if new.hotel_id is some(hotel_id) {
    _ = tx.one<Int>("select id from {access.hotels(controller)} where id = {hotel_id}")
      else fail error.not_found("There's no such hotel.")
  }

  Created(row.required(tx.execute_one<Added>("""
    insert into {access.accounts(controller)} (name, role, hotel_id)
    values ({new.name}, {new.role}, {new.hotel_id}) returning id
    """)))
}

data Account is Json, Row { id: Int, name: Text, role: Role, hotel_id: Int? }

fn list_accounts(controller: Controller, paging: owned.Wanted<100>) -> Page<Account> {
  db.page<Account>(access.accounts(controller), "id", paging.page())
}

// The account's last token stops working.
fn replace_token(controller: Controller, edit tx: Tx, id: Int) -> http.Response {
  token = auth.new_token()
  set_token(controller, edit tx, id, token.hash)
  http.json_with_token(201, "token", token)
}

// The account itself stays, since its records name it.
fn withdraw_token(controller: Controller, edit tx: Tx, id: Int) {
  set_token(controller, edit tx, id, none)
}

fn set_token(controller: Controller, edit tx: Tx, id: Int, hash: [u8; 32]?) {
  if id == access.admin_id {
    fail error.conflict("To change the admin's token, set ADMIN_TOKEN.", code: "set_by_setting")
  }

  tx.must_change("update {access.accounts(controller)} set token_hash = {hash} where id = {id}")
}

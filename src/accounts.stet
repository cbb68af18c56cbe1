// The chief adds and removes accounts, and hands out their tokens.
import json { Json }
import sql { Row }
import server/auth
import server/db { Page, Tx }
import server/http { Created }
import server/row
import server/row_ids { Id }
import server/verbs { Verbs }
import ./access { Accounts, Chief, Role }
import ./inputs { Name, Paging }

pub fn add_routes(edit router: http.Router<Text>) {
  router.read("GET /accounts", list_accounts)
  router.change("POST /accounts", add_account)
  router.change("DELETE /accounts/:id", remove_account)

  // A token is never stored, so a retry can't be sent the same one. It gets a new one.
  router.change("POST /accounts/:id/token", replace_token, key: :ignored)
}

data NewAccount is Json { name: Name, role: Role }
data Account is Json, Row { id: Id<Accounts>, name: Text, role: Role }

fn list_accounts(chief: Chief, paging: Paging) -> Page<Account> {
  db.page<Account>(access.accounts_for(chief), "id", paging.page())
}

fn add_account(chief: Chief, edit tx: Tx, new: NewAccount) -> Created<Account> {
  Created(row.required(tx.execute_one<Account>("""
    insert into {access.accounts_for(chief)} (name, role) values ({new.name}, {new.role})
    returning id, name, role
    """)))
}

fn remove_account(chief: Chief, edit tx: Tx, id: Int) {
  tx.must_change("delete from {access.accounts_for(chief)} where id = {id}")
}

// The account's last token stops working.
fn replace_token(chief: Chief, edit tx: Tx, id: Int) -> http.Response {
  token = auth.new_token()
  tx.must_change(
    "update {access.accounts_for(chief)} set token_hash = {token.hash} where id = {id}"
  )
  http.json_with_token(201, "token", token)
}

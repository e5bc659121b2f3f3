// The routes for accounts and their tokens. Applicants sign themselves up, and an admin adds
// everyone else.
import error
import json { Json }
import sql { Row }
import server/auth
import server/db { Page, Tx }
import server/http { Anyone, SignedIn, Staff }
import server/owned
import server/rate
import server/row
import server/verbs { Verbs }
import ./access { Role }
import ./label { Label }

pub fn add_routes(edit router: http.Router<Text>) {
  router.read("GET /me", show_own_account)
  router.read("GET /accounts", list_accounts)

  // A token is never stored, so a retry can't be sent the same one.
  router.change("POST /applicants", sign_up, key: :ignored)
  router.change("POST /accounts", add_account, key: :ignored)
  router.change("POST /accounts/:id/token", replace_token, key: :ignored)
}

data Account is Json, Row { id: Int, name: Text, role: Role }

fn show_own_account(user: SignedIn<Text>) -> Account {
  error.found(db.one<Account>("select id, name, role from {access.own_account(user)}"))
}

fn list_accounts(admin: Staff<Text>, paging: owned.Wanted<100>) -> Page<Account> {
  db.page<Account>(access.accounts_for_admin(admin), "id", paging.page())
}

// Generous, since everyone at a job fair may share one address.
type SignUps {}
SignUps is http.Limit { rate = rate.Rate { name: "sign_ups", n: 300, per: 1h } }

data NewApplicant is Json { name: Label }

fn sign_up(_: Anyone<SignUps>, edit tx: Tx, new: NewApplicant) -> http.Response {
  token = auth.new_token()
  id = access.add_applicant(edit tx, new.name, token.hash)
  account = Account { id, name: new.name, role: :applicant }
  http.json(201, json.encode(account)).with_token("token", token)
}

data NewAccount is Json { name: Label, role: Role }

fn add_account(admin: Staff<Text>, edit tx: Tx, new: NewAccount) -> http.Response {
  token = auth.new_token()
  account = row.required(tx.execute_one<Account>("""
    insert into {access.accounts_for_admin(admin)} (name, role, token_hash)
    values ({new.name}, {new.role}, {token.hash}) returning id, name, role
    """))
  http.json(201, json.encode(account)).with_token("token", token)
}

// The account's last token stops working.
fn replace_token(admin: Staff<Text>, edit tx: Tx, id: Int) -> http.Response {
  if id == access.first_admin_id {
    fail error.conflict("to replace this token, change ADMIN_TOKEN", code: "token_is_a_setting")
  }

  token = auth.new_token()
  tx.must_change(
    "update {access.accounts_for_admin(admin)} set token_hash = {token.hash} where id = {id}"
  )
  http.json_with_token(201, "token", token)
}

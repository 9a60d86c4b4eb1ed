// Wardens add accounts, and hand out their tokens.
import json { Json }
import sql { Row }
import server/auth
import server/db { Page, Tx }
import server/http { Created }
import server/row
import server/verbs { Verbs }
import ./access { Caller, Role, Warden }
import ./inputs { Name, Paging }
import ./journal { Entry, Recorded }
import ./rules/refusal { Refusal }

pub fn add_routes(edit router: http.Router<Caller>) {
  router.read("GET /accounts", list_accounts)
  router.change("POST /accounts", add_account)

  // A token is never stored, so a retry can't be sent the same one. It gets a new one.
  router.change("POST /accounts/:id/token", replace_token, key: :ignored)
}

data Account is Json, Row { id: Int, name: Text, role: Role }

fn list_accounts(warden: Warden, paging: Paging) -> Page<Account> {
  db.page<Account>(access.accounts(warden), "id", paging.page())
}

data NewAccount is Json { name: Name, role: Role }
data Added is Json { id: Int }

fn add_account(warden: Warden, edit tx: Tx, new: NewAccount) -> Recorded<Created<Added>> {
  turn = journal.take_turn(edit tx, warden.caller)
  id = row.required(
    tx.execute_one<Int>(
      "insert into {access.accounts(warden)} (name, role) values ({new.name}, {new.role}) returning id"
    )
  )

  turn.finish(Entry { action: :add_account, account_id: id }, Created(Added { id }))
}

// The account's last token stops working.
fn replace_token(warden: Warden, edit tx: Tx, id: Int) -> Recorded<http.Response> {
  turn = journal.take_turn(edit tx, warden.caller)
  if id == access.admin_id { fail Refusal.token_is_a_setting.error() }
  token = auth.new_token()
  tx.must_change("update {access.accounts(warden)} set token_hash = {token.hash} where id = {id}")
  turn.finish(
    Entry { action: :replace_token, account_id: id },
    http.json_with_token(201, "token", token),
  )
}

// The kinds of food and gear that can be stocked and ordered.
import error
import json { Json }
import sql { Row }
import server/db { Page, Tx }
import server/http { Created, SignedIn }
import server/verbs { Verbs }
import ./access { Caller, ItemId, Warden }
import ./inputs { Name, Paging }
import ./journal { Entry, Recorded }
import ./rules/refusal { Refusal }

pub fn add_routes(edit router: http.Router<Caller>) {
  router.read("GET /items", list_items)
  router.change("POST /items", add_item)
}

type ItemKind = food | gear
ItemKind is Row

// Every quantity of an item is a whole number of its unit.
data Item is Json, Row { id: ItemId, name: Text, kind: ItemKind, unit: Text }

pub fn check_exists(edit tx: Tx, id: ItemId) {
  if tx.find<Item>(access.items(), id) is none { fail error.not_found("there's no such item") }
}

fn list_items(_: SignedIn<Caller>, paging: Paging) -> Page<Item> {
  db.page<Item>(access.items(), "id", paging.page())
}

data NewItem is Json { name: Name, kind: ItemKind, unit: Name }

fn add_item(warden: Warden, edit tx: Tx, new: NewItem) -> Recorded<Created<Item>> {
  turn = journal.take_turn(edit tx, warden.caller)
  item = tx.execute_one<Item>("""
    insert into {access.items()} (name, kind, unit) values ({new.name}, {new.kind}, {new.unit})
    on conflict (name) do nothing returning *
    """)
    else fail Refusal.name_taken.error()

  turn.finish(Entry { action: :add_item, item_id: item.id }, Created(item))
}

// Who is calling, and the tables that statements can reach.

import error
import json { Json }
import keys
import sql { Row }
import server/auth
import server/db { Tx }
import server/http
import server/row_ids { Id }
import server/tables
import server/verbs
import ./rules/lot { Discarded }

// ## Callers

// In order of rank. Each role may do all that those before it may.
pub type Role = packer | inspector | warden
pub Role is Json
pub Role is Row

// The admin's token is a setting, so it has no stored hash.
pub type Caller { pub readonly account_id: Int, token_hash: [u8; 32]? }

pub type Packer = verbs.HasRole<Caller, 0>
pub type Inspector = verbs.HasRole<Caller, 1>
pub type Warden = verbs.HasRole<Caller, 2>

// The first migration adds this account, which is a warden's.
pub const admin_id = 1

data TokenOwner is Row { id: Int, role: Role }

// The admin's token is a setting. Every other is stored, as its hash.
pub fn sign_in(request: http.SignInRequest, admin_token: keys.Key) -> auth.SignIn<Caller> {
  proof = auth.verify_key("ADMIN_TOKEN", request.bearer(), admin_token) catch e {
    return auth.key_unavailable(e)
  }

  if proof is not none {
    admin = Caller { account_id: admin_id, token_hash: none }
    return auth.by_proof_lookup_with_id(proof, _ => :found(admin, Int(Role.warden)), Caller.name)
  }

  auth.by_hash_with_id(request.bearer(), hash => {
    owner = Accounts.whole().find_by_token<TokenOwner>("token_hash", hash) else return :unknown
    :found(Caller { account_id: owner.id, token_hash: hash }, Int(owner.role))
  }, Caller.name)
}

fn Caller.name(self) -> Text { "{@account_id}" }

// Fails if their token has been replaced since they signed in.
pub fn Caller.check_token(self, edit tx: Tx) {
  hash = @token_hash else return
  if tx.one<Int>("select id from {Accounts.rows()} where token_hash = {hash[..]}") is none {
    fail error.new(401, "sign in to do this")
  }
}

// ## Tables
// Everyone works in the same stores, so no row has an owner.

pub type Accounts {}
Accounts is tables.Shared { name = "account" }

pub fn accounts(_: Warden) -> sql.Writable<Accounts, sql.Everyone> { Accounts.rows() }

pub type Rooms {}
Rooms is tables.Shared { name = "room" }
pub type RoomId = Id<Rooms>

pub Rooms is row_ids.Table {
  Key = Int
  fn column() -> row_ids.Column { Rooms.whole().ids_in("id") }
}

pub fn rooms() -> sql.Writable<Rooms, sql.Everyone> { Rooms.rows() }

pub type Events {}
Events is tables.Shared { name = "event" }

pub fn events() -> sql.Writable<Events, sql.Everyone> { Events.rows() }

pub type EventCounter {}
EventCounter is tables.Shared { name = "event_counter" }

pub fn event_counter() -> sql.Writable<EventCounter, sql.Everyone> { EventCounter.rows() }

pub type Items {}
Items is tables.Shared { name = "item" }
pub type ItemId = Id<Items>

pub Items is row_ids.Table {
  Key = Int
  fn column() -> row_ids.Column { Items.whole().ids_in("id") }
}

pub fn items() -> sql.Writable<Items, sql.Everyone> { Items.rows() }

pub type Lots {}
Lots is tables.Shared { name = "lot" }
pub type LotId = Id<Lots>

pub Lots is row_ids.Table {
  Key = Int
  fn column() -> row_ids.Column { Lots.whole().ids_in("id") }
}

// The lots in stock. The column `is_discarded` is older than merging, and despite its name is also
// set for a lot that was poured into another. Everywhere else, "discarded" means thrown out.
pub fn lots() -> sql.Writable<Lots, sql.Everyone> { Lots.rows().where("not is_discarded") }

// The lots that were thrown out, as they were then. Only the journal tells them from those that
// were poured, and says when. A place's clear check only shortens the trails of what's in stock, so
// this allows for any since.
pub fn discarded_lots() -> sql.Rows<Discarded> {
  """
    select lot.*,
      array(
        select room.id from {rooms()}
        where room.id = any(lot.trail) and coalesce(last_clear_check, 0) < event.id) as rooms,
      array(
        select sailing.id from {sailings()}
        where sailing.id = any(lot.sailing_trail) and coalesce(last_clear_check, 0) < event.id
      ) as sailings
    from {Lots.rows()} join {Events.rows()} on event.lot_id = lot.id
    where lot.is_discarded and event.action = 'discard'
    """
}

pub type Containers {}
Containers is tables.Shared { name = "container" }
pub type ContainerId = Id<Containers>

pub Containers is row_ids.Table {
  Key = Int
  fn column() -> row_ids.Column { Containers.whole().ids_in("id") }
}

pub fn containers() -> sql.Writable<Containers, sql.Everyone> { Containers.rows() }

pub type ContactLinks {}
ContactLinks is tables.Shared { name = "contact_link" }

pub fn contact_links() -> sql.Writable<ContactLinks, sql.Everyone> { ContactLinks.rows() }

pub type OriginLinks {}
OriginLinks is tables.Shared { name = "origin_link" }

pub fn origin_links() -> sql.Writable<OriginLinks, sql.Everyone> { OriginLinks.rows() }

pub type Islands {}
Islands is tables.Shared { name = "island" }
pub type IslandId = Id<Islands>

pub Islands is row_ids.Table {
  Key = Int
  fn column() -> row_ids.Column { Islands.whole().ids_in("id") }
}

pub fn islands() -> sql.Writable<Islands, sql.Everyone> { Islands.rows() }

pub type Sailings {}
Sailings is tables.Shared { name = "sailing" }
pub type SailingId = Id<Sailings>

pub Sailings is row_ids.Table {
  Key = Int
  fn column() -> row_ids.Column { Sailings.whole().ids_in("id") }
}

pub fn sailings() -> sql.Writable<Sailings, sql.Everyone> { Sailings.rows() }

pub type OrderLines {}
OrderLines is tables.Shared { name = "order_line" }

pub fn order_lines() -> sql.Writable<OrderLines, sql.Everyone> { OrderLines.rows() }

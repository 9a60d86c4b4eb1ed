// Islands, and the boat's trips to them.
import error
import json { Json }
import sql { Row }
import server/db { Page, Tx }
import server/http { Created, SignedIn }
import server/row
import server/verbs { Verbs }
import ./access { Caller, IslandId, SailingId, Sailings, Warden }
import ./inputs { Name, Paging }
import ./journal { Entry, Recorded }
import ./rules/refusal { Refusal }
import ./rules/sailing { Sailing }

pub fn add_routes(edit router: http.Router<Caller>) {
  router.read("GET /islands", list_islands)
  router.change("POST /islands", add_island)
  router.read("GET /sailings", list_sailings)
  router.change("POST /sailings", add_sailing)
  router.change("POST /sailings/:id/reschedule", reschedule)
}

pub data Island is Json, Row { id: IslandId, name: Text }

pub fn find_island(edit tx: Tx, id: IslandId) -> Island {
  tx.find<Island>(access.islands(), id) else fail error.not_found("there's no such island")
}

pub fn find(edit tx: Tx, id: SailingId) -> Sailing {
  tx.find<Sailing>(access.sailings(), id) else fail error.not_found("there's no such sailing")
}

pub fn find_upcoming(edit tx: Tx, id: SailingId) -> ignorable Sailing {
  sailing = find(edit tx, id)
  if sailing.has_departed { fail Refusal.sailing_departed.error() }
  sailing
}

// The next sailing to any island, or all of them in a tie. One that's overdue is still the next,
// since boats wait for the weather.
pub fn next() -> sql.Rows<Sailings> {
  upcoming = access.sailings().where("not has_departed")
  upcoming.where("departs_at = (select min(departs_at) from {upcoming})").read_only()
}

// The next to one island. In a tie, it's the one that was planned first.
pub fn next_to(edit tx: Tx, island: Island) -> Sailing {
  tx.one<Sailing>("""
    select * from {access.sailings()} where island_id = {island.id} and not has_departed
    order by departs_at, id limit 1
    """)
    else fail error.not_found("no sailing to that island is planned")
}

fn list_islands(_: SignedIn<Caller>, paging: Paging) -> Page<Island> {
  db.page<Island>(access.islands(), "id", paging.page())
}

data NewIsland is Json { name: Name }

fn add_island(warden: Warden, edit tx: Tx, new: NewIsland) -> Recorded<Created<Island>> {
  turn = journal.take_turn(edit tx, warden.caller)
  island = tx.execute_one<Island>("""
    insert into {access.islands()} (name) values ({new.name})
    on conflict (name) do nothing returning *
    """)
    else fail Refusal.name_taken.error()

  turn.finish(Entry { action: :add_island, island_id: island.id }, Created(island))
}

data Filter is http.Query { has_departed: Bool? = none }

fn list_sailings(_: SignedIn<Caller>, filter: Filter, paging: Paging) -> Page<Sailing> {
  var rows = access.sailings()
  if filter.has_departed is some(wanted) { rows = rows.where("has_departed = {wanted}") }
  db.page<Sailing>(rows, "departs_at, id", paging.page())
}

data NewSailing is Json { island_id: IslandId, departs_at: Moment }

fn add_sailing(warden: Warden, edit tx: Tx, new: NewSailing) -> Recorded<Created<Sailing>> {
  turn = journal.take_turn(edit tx, warden.caller)
  island = find_island(edit tx, new.island_id)
  sailing = row.required(tx.execute_one<Sailing>("""
    insert into {access.sailings()} (island_id, departs_at) values ({island.id}, {new.departs_at})
    returning *
    """))

  entry = Entry { action: :add_sailing, island_id: island.id, sailing_id: sailing.id }
  turn.finish(entry, Created(sailing))
}

data NewTime is Json { departs_at: Moment }

fn reschedule(warden: Warden, edit tx: Tx, id: SailingId, new: NewTime) -> Recorded<Sailing> {
  turn = journal.take_turn(edit tx, warden.caller)
  before = find_upcoming(edit tx, id)
  sailing = Sailing { ..before, departs_at: new.departs_at }
  tx.save(access.sailings(), before, sailing)
  turn.finish(Entry { action: :reschedule, sailing_id: id }, sailing)
}

// Loading the boat, and letting it go.
import json { Json }
import server/db { Page, Tx }
import server/http { SignedIn }
import server/verbs { Verbs }
import ./access { Caller, ContainerId, Packer, RoomId, SailingId, Warden }
import ./containers
import ./inputs { Paging, ToRoom }
import ./journal { Entry, Recorded }
import ./rules/container { Container, State }
import ./rules/load { Load }
import ./rules/refusal { Refusal }
import ./rules/sailing { Sailing }
import ./rules/suspects { Suspects }
import ./sailings
import ./stock
import ./tracing
import ./views { ContainerView }

pub fn add_routes(edit router: http.Router<Caller>) {
  router.query("GET /sailings/:id/containers", list_decisions)
  router.change("POST /containers/:id/board", board)
  router.change("POST /containers/:id/unload", unload)
  router.change("POST /sailings/:id/depart", depart)
}

data Decision is Json {
  id: ContainerId,
  label: Text,
  state: State,
  room_id: RoomId?,
  may_sail: Bool,
  obstacle: Refusal?,
}

fn decide(load: Load, sailing: Sailing, suspects: Suspects) -> Decision {
  Container { id, label, state, room_id, clearance, .. } = load.container
  obstacle = load.obstacle(sailing.id) else sailing.obstacle(suspects.hold(clearance))
  Decision { id, label, state, room_id, may_sail: obstacle is none, obstacle }
}

// The containers that are on this sailing, or hold goods for it.
fn list_decisions(
  _: SignedIn<Caller>,
  edit tx: Tx,
  id: SailingId,
  paging: Paging,
) -> Page<Decision> {
  sailing = sailings.find(edit tx, id)
  rows = access.containers().where_any([
    "sailing_id = {id}",
    "id in (select lot.container_id from {access.lots()} where lot.sailing_id = {id})",
  ])

  page = tx.page<Container>(rows, "id", paging.page())
  loads = stock.with_lots(edit tx, page.items)
  suspects = stock.find_suspects(edit tx)
  Page { items: loads.map(load => decide(load, sailing, suspects)), next: page.next }
}

data ToSailing is Json { sailing_id: SailingId }

fn board(packer: Packer, edit tx: Tx, id: ContainerId, to: ToSailing) -> Recorded<ContainerView> {
  turn = journal.take_turn(edit tx, packer.caller)
  before = stock.find_load(edit tx, id)
  var load = copy before
  sailing = sailings.find_upcoming(edit tx, to.sailing_id)
  load.board(sailing, stock.find_suspects(edit tx))
  stock.save_load(edit tx, before, load)
  turn.finish(containers.entry(:board, load), views.of_load(load))
}

fn unload(packer: Packer, edit tx: Tx, id: ContainerId, to: ToRoom) -> Recorded<ContainerView> {
  turn = journal.take_turn(edit tx, packer.caller)
  before = stock.find_load(edit tx, id)
  var load = copy before
  load.unload(stock.find_room(edit tx, to.room_id), turn.now)
  stock.save_load(edit tx, before, load)
  tracing.note_arrival(edit tx, turn, load.container.clearance, to.room_id)
  entry = Entry { ..containers.entry(:unload, load), sailing_id: before.container.sailing_id }
  turn.finish(entry, views.of_load(load))
}

// A pest that's found ashore can cancel the clearance of a container that has already boarded, and
// a sighting can hold one.
fn depart(warden: Warden, edit tx: Tx, id: SailingId) -> Recorded<Sailing> {
  turn = journal.take_turn(edit tx, warden.caller)
  before = sailings.find_upcoming(edit tx, id)
  aboard = access.containers().where("sailing_id = {id}")
  uncleared = tx.one<Int>("select id from {aboard} where not is_cleared limit 1")
  held = tx.one<Int>("""
    select id from {aboard}
    where trail && array(select room.id from {access.rooms()} where is_suspect)
      or sailing_trail && array(select sailing.id from {access.sailings()} where is_suspect)
    limit 1
    """)

  var sailing = copy before
  sailing.depart(has_uncleared_cargo: uncleared is not none, has_held_cargo: held is not none)
  tx.execute("update {aboard} set state = 'sailed' where state = 'aboard'")

  // What missed the boat is spare again, so the order shows just what went.
  tx.execute("""
    update {access.lots()} set sailing_id = null
    where sailing_id = {id}
      and not exists (select 1 from {aboard} where container.id = lot.container_id)
    """)

  tx.save(access.sailings(), before, sailing)
  turn.finish(Entry { action: :depart, sailing_id: id }, sailing)
}

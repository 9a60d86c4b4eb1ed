// The routes by which packers record what happens to containers.
import json { Json }
import server/db { Page, Tx }
import server/http { Created, SignedIn }
import server/verbs { Verbs }
import ./access { Caller, ContainerId, Packer, RoomId }
import ./inputs { Name, Paging, ToRoom }
import ./journal { Action, Entry, Recorded }
import ./rules/clearance { Clearance }
import ./rules/container { Container, State }
import ./rules/load { Load }
import ./rules/refusal { Refusal }
import ./stock
import ./tracing
import ./views { ContainerView }

pub fn add_routes(edit router: http.Router<Caller>) {
  router.query("GET /containers", list_containers)
  router.query("GET /containers/:id", show_container)
  router.change("POST /containers", add_container)
  router.change("POST /containers/:id/move", move)
  router.change("POST /containers/:id/seal", seal)
  router.change("POST /containers/:id/open", open)
}

data Filter is http.Query { label: Name? = none, room_id: RoomId? = none, state: State? = none }

fn list_containers(
  _: SignedIn<Caller>,
  edit tx: Tx,
  filter: Filter,
  paging: Paging,
) -> Page<ContainerView> {
  var rows = access.containers()
  if filter.label is some(label) { rows = rows.where("label = {label}") }
  if filter.room_id is some(id) { rows = rows.where("room_id = {id}") }
  if filter.state is some(state) { rows = rows.where("state = {state}") }
  page = tx.page<Container>(rows, "id", paging.page())
  Page { items: stock.with_lots(edit tx, page.items).map(views.of_load), next: page.next }
}

fn show_container(_: SignedIn<Caller>, edit tx: Tx, id: ContainerId) -> ContainerView {
  views.of_load(stock.find_load(edit tx, id))
}

pub fn entry(action: Action, load: Load) -> Entry {
  Container { id, room_id, sailing_id, .. } = load.container
  Entry { action, container_id: id, room_id, sailing_id }
}

data NewContainer is Json { label: Name, room_id: RoomId }

fn add_container(
  packer: Packer,
  edit tx: Tx,
  new: NewContainer,
) -> Recorded<Created<ContainerView>> {
  turn = journal.take_turn(edit tx, packer.caller)
  room = stock.find_room(edit tx, new.room_id)
  if is_label_taken(edit tx, new.label) { fail Refusal.name_taken.error() }
  if has_carrier_labeled(edit tx, new.label) { fail Refusal.untreated.error() }
  container = Container {
    id: stock.new_container_id(edit tx),
    label: new.label,
    state: :open,
    room_id: room.id,
    clearance: Clearance.arriving(room, turn.now),
  }

  tx.insert(access.containers(), container)
  load = Load(container, [])
  turn.finish(entry(:add_container, load), Created(views.of_load(load)))
}

// A bucket that comes back from an island is added again, under the label that's painted on it.
fn is_label_taken(edit tx: Tx, label: Str) -> Bool {
  tx.one<Int>("select id from {access.containers()} where label = {label} and state <> 'sailed'")
    is not none
}

fn has_carrier_labeled(edit tx: Tx, label: Str) -> Bool {
  tx.one<Int>("select id from {access.containers()} where label = {label} and is_carrier limit 1")
    is not none
}

fn move(packer: Packer, edit tx: Tx, id: ContainerId, to: ToRoom) -> Recorded<ContainerView> {
  turn = journal.take_turn(edit tx, packer.caller)
  before = stock.find_load(edit tx, id)
  var load = copy before
  load.move(stock.find_room(edit tx, to.room_id), turn.now)
  stock.save_load(edit tx, before, load)
  tracing.note_arrival(edit tx, turn, load.container.clearance, to.room_id)
  turn.finish(entry(:move, load), views.of_load(load))
}

fn seal(packer: Packer, edit tx: Tx, id: ContainerId) -> Recorded<ContainerView> {
  turn = journal.take_turn(edit tx, packer.caller)
  before = stock.find_load(edit tx, id)
  var load = copy before
  load.seal()
  stock.save_load(edit tx, before, load)
  turn.finish(entry(:seal, load), views.of_load(load))
}

fn open(packer: Packer, edit tx: Tx, id: ContainerId) -> Recorded<ContainerView> {
  turn = journal.take_turn(edit tx, packer.caller)
  before = stock.find_load(edit tx, id)
  var load = copy before
  load.open(stock.find_room(edit tx, load.container.check_ashore()), turn.now)
  stock.save_load(edit tx, before, load)
  turn.finish(entry(:open, load), views.of_load(load))
}

// The routes by which inspectors record that a carrier has been frozen or fumigated.
import server/db { Tx }
import server/http
import server/verbs { Verbs }
import ./access { Caller, ContainerId, Inspector, LotId }
import ./containers
import ./inputs { Reason }
import ./journal { Entry, Recorded }
import ./lots
import ./stock
import ./views { ContainerView, LotView }

pub fn add_routes(edit router: http.Router<Caller>) {
  router.change("POST /lots/:id/treat", treat_lot)
  router.change("POST /containers/:id/treat", treat_container)
}

fn treat_lot(inspector: Inspector, edit tx: Tx, id: LotId, reason: Reason) -> Recorded<LotView> {
  turn = journal.take_turn(edit tx, inspector.caller)
  before = stock.find_lot(edit tx, id)
  var lot = copy before
  lot.treat()
  tx.save(access.lots(), before, lot)
  turn.finish(Entry { ..lots.entry(:treat, lot), note: reason.note }, views.of_lot(lot))
}

fn treat_container(
  inspector: Inspector,
  edit tx: Tx,
  id: ContainerId,
  reason: Reason,
) -> Recorded<ContainerView> {
  turn = journal.take_turn(edit tx, inspector.caller)
  before = stock.find_load(edit tx, id)
  var load = copy before
  load.treat()
  stock.save_load(edit tx, before, load)
  turn.finish(Entry { ..containers.entry(:treat, load), note: reason.note }, views.of_load(load))
}

import keys { KeyChecks }
import sql
import server/scenarios
import server/test_db
import ./scene { add_island, add_sailing, find_pest, with_depot }

with scenarios
with Keys, KeyChecks = scene.test_keys()

// Sends statements straight to the scene's database in one transaction, as a faulty route would.
fn are_refused(statements: [sql.Statement]) -> Bool {
  with db.Pool = db.new_pool(), db.Db = test_db.of_scene() {
    db.transaction(tx => {
      for statement in statements { tx.execute(statement) }
    }) catch e {
      expect e.cause == :rejected
      return true
    }
  }

  false
}

fn is_refused(statement: sql.Statement) -> Bool { are_refused([statement]) }

test "the database lets no exposed container board or sail" {
  with_depot(depot => {
    sailing = add_sailing(add_island("Skua"), 10)
    _ = depot.boarded_bucket("A", depot.shed, sailing)
    for label in ["B", "C"] { _ = depot.cleared_bucket(label) }
    find_pest(depot.shed)
    expect is_refused("update container set state = 'sailed' where id = 1")

    expect not is_refused("update lot set inspection = null where container_id = 2")
    expect is_refused(
      "update container set state = 'aboard', room_id = null, sailing_id = 1 where id = 2"
    )
    expect not is_refused(
      "update container set state = 'aboard', room_id = null, sailing_id = 1 where id = 3"
    )
  })
}

test "the database clears nothing without a later check in the journal" {
  with_depot(depot => {
    _ = depot.cleared_bucket("A")
    find_pest(depot.lab)
    expect is_refused("update lot set inspection = exposure + 1")
    expect is_refused("update container set inspection = exposure + 1")
    expect is_refused(
      "update lot set exposure = 1, inspection = (select id from event where action = 'found_clear')"
    )
  })
}

test "the database takes no goods that arrive cleared" {
  with_depot(depot => {
    _ = depot.cleared_bucket("A")
    for is_cleared in [true, false] {
      expect is_cleared == is_refused("""
        insert into lot (item_id, quantity, room_id, exposure, cause, inspection, trail)
        select item_id, 1, {depot.lab}, exposure, cause, case when {is_cleared} then inspection end, trail
        from lot where id = 1
        """)
    }
  })
}

test "the database takes a new container only if it's open and unchecked" {
  with_depot(depot => {
    _ = depot.cleared_bucket("A")
    for (state, is_cleared, is_wrong) in [
      ("open", true, true),
      ("sealed", false, true),
      ("open", false, false),
    ] {
      expect is_wrong == is_refused("""
        insert into container (label, state, room_id, exposure, cause, inspection, trail)
        select 'B', {state}, room_id, exposure, cause, case when {is_cleared} then inspection end, trail
        from container where id = 1
        """)
    }
  })
}

// How a faulty split might give the new lot a better past than the old one's.
type Slip = cleared | pest_forgotten | trail_forgotten | exposed_earlier

fn is_split_refused(lot: Int, slip: Slip?) -> Bool {
  are_refused([
    """
      insert into lot (id, item_id, quantity, room_id, inspection, cause, trail, exposure)
      select 100, item_id, 1, room_id,
        case when {slip == :cleared} then exposure + 1 else inspection end,
        case when {slip == :pest_forgotten} then 'unchecked' else cause end,
        case when {slip == :trail_forgotten} then array[room_id] else trail end,
        case when {slip == :exposed_earlier} then 1 else exposure end
      from lot where id = {lot}
      """,
    "insert into event (id, done_by, action, lot_id, new_lot_id) values (100, 1, 'split', {lot}, 100)",
  ])
}

test "the database lets no split make goods any cleaner" {
  with_depot(depot => {
    (exposed, cleared) = (depot.receive(5, depot.shed), depot.receive(5, depot.lab))
    exposed.move(depot.lab)
    cleared.pass()
    find_pest(depot.shed)
    expect cleared.split(1).status() == "cleared"
    for slip in Slip.all { expect is_split_refused(exposed.id, slip) }
    expect not is_split_refused(exposed.id, none)
  })
}

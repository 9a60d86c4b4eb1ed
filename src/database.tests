import keys { KeyChecks }
import sql
import server/scenarios
import server/test_db
import ./scene { add_island, add_sailing, find_pest, with_depot }

with scenarios
with Keys, KeyChecks = scene.test_keys()

// Sends a statement straight to the scene's database, as a faulty route would.
fn is_refused(statement: sql.Statement) -> Bool {
  with db.Pool = db.new_pool(), db.Db = test_db.of_scene() {
    db.transaction(tx => tx.execute(statement)) catch e {
      expect e.cause == :rejected
      return true
    }
  }

  false
}

test "the database lets no exposed container board or sail" {
  with_depot(depot => {
    sailing = add_sailing(add_island("Skua"), 10)
    _ = depot.boarded_bucket("A", depot.shed, sailing)
    for label in ["B", "C"] { _ = depot.cleared_bucket(label) }
    find_pest(depot.shed)
    expect is_refused("update container set state = 'sailed' where id = 1")

    expect not is_refused("update lot set inspection = null where container_id = 2")
    expect is_refused(
      "update container set state = 'aboard', room_id = null, sailing_id = 1 where id = 2"
    )
    expect not is_refused(
      "update container set state = 'aboard', room_id = null, sailing_id = 1 where id = 3"
    )
  })
}

test "the database clears nothing without a later check in the journal" {
  with_depot(depot => {
    _ = depot.cleared_bucket("A")
    find_pest(depot.lab)
    expect is_refused("update lot set inspection = exposure + 1")
    expect is_refused("update container set inspection = exposure + 1")
    expect is_refused(
      "update lot set exposure = 1, inspection = (select id from event where action = 'found_clear')"
    )
  })
}

// Follows supplies on their way to pest-free islands, and decides which containers may board. Any
// number of copies can share the database.

import cores
import keys
import settings
import system
import server/config
import server/db { Db, Tx }
import server/http
import ./access { Caller }
import ./accounts
import ./boarding
import ./checks
import ./containers
import ./database
import ./items
import ./journal
import ./lots
import ./orders
import ./places
import ./reinspection
import ./rooms
import ./sailings
import ./treatment

// A change takes its turn before it sends any other statement, so nothing that it reads is stale.
// It can't skip its turn, since it has to return an event, and only a `Turn` makes one. The library
// runs each attempt at a handler in its own `Tx.lend`, whereas `db.change` would span the retries.
claim before journal.take_turn inside Tx.lend { not has_sent_a_statement() }

spec fn has_sent_a_statement() -> Bool {
  has_read = Tx.find called or Tx.one called or Tx.all called or Tx.page called or db.page called
  has_run = Tx.execute called or Tx.execute_one called or Tx.execute_and_count called
  has_read or has_run or Tx.must_change called or Tx.insert called or Tx.save called
}

// There's no other way to send one, apart from signing in. If you add one here, add it above too.
claim never uses Db.read except [Tx.find, Tx.one, Tx.all, Tx.page, db.page, access.sign_in]

claim never uses Db.write except [
  Tx.execute,
  Tx.execute_one,
  Tx.execute_and_count,
  Tx.must_change,
  Tx.insert,
  Tx.save,
]

fn add_routes(edit router: http.Router<Caller>) {
  accounts.add_routes(edit router)
  rooms.add_routes(edit router)
  journal.add_routes(edit router)
  items.add_routes(edit router)
  lots.add_routes(edit router)
  containers.add_routes(edit router)
  checks.add_routes(edit router)
  treatment.add_routes(edit router)
  sailings.add_routes(edit router)
  orders.add_routes(edit router)
  boarding.add_routes(edit router)
  reinspection.add_routes(edit router)
  places.add_routes(edit router)
  router.health("/healthz", () => true)
}

// HOSTS lists the names that the server answers to, and DATABASE_URL names the database.
pub fn main() {
  system.private_file_modes()  // so that this machine's other users can't read what it saves
  host = settings.host("HOST") else "127.0.0.1"
  port = settings.port("PORT") else 8080
  admin_token = Keys.get("ADMIN_TOKEN") else fail config.invalid("ADMIN_TOKEN", "it isn't set")
  if not keys.has_min_size(admin_token, 16) {
    fail config.invalid("ADMIN_TOKEN", "it's under 16 bytes, so it could be guessed")
  }

  http_config = http.Config { max_body: 65_536 }

  // Check the settings first, since a migration can't be undone.
  http_config.validate(host)

  // Every change begins with `journal.take_turn`, which is the only lock that's needed.
  var opened = db.open_from_settings(db.all_read_committed())
  opened.migrate<database.Migrations>()

  // Up to four cores serve requests. They share what's created above, and the database's
  // connections. Each has its own copy of anything that's created inside this call.
  cores.each(config.core_count(port), _ => {
    with Db = opened {
      http.serve(
        host,
        port,
        http_config,
        request => access.sign_in(request, admin_token),
        http.json_errors,
        add_routes,
      )
    }
  })
}

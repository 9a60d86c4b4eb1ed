import keys { KeyChecks }
import sql
import server/scenarios
import server/test_db
import ./scene { Thing, add_island, add_sailing, report_pest, with_depot }

with scenarios
with Keys, KeyChecks = scene.test_keys()

// Sends statements straight to the scene's database in one transaction, as a faulty route would.
// Returns the rule or the constraint that refused them, so that a test can't pass on the strength
// of another.
fn broken_rule(statements: [sql.Statement]) -> Text? {
  with db.Pool = db.new_pool(), db.Db = test_db.of_scene() {
    db.transaction(tx => {
      for statement in statements { tx.execute(statement) }
    }) catch e {
      if e.cause is :constraint(name) { return copy name }
      expect e.cause == :rejected
      message = "{e}"
      return message.trim_prefix("it broke the rule ")
    }
  }

  none
}

test "the database lets no exposed container board or sail" {
  with_depot(depot => {
    sailing = add_sailing(add_island("Skua"), 10)
    _ = depot.boarded_bucket("A", depot.shed, sailing)
    for label in ["B", "C"] { _ = depot.cleared_bucket(label) }
    report_pest("/rooms/{depot.shed}")
    rule = "only_cleared_containers_sail"
    expect broken_rule(["update container set state = 'sailed' where id = 1"]) == rule
    expect broken_rule([
      "update container set state = 'aboard', room_id = null, sailing_id = 1 where id = 2",
      "update lot set inspection = null where container_id = 2",
    ]) == rule

    expect broken_rule([
      "update container set state = 'aboard', room_id = null, sailing_id = 1 where id = 3",
    ]) is none
  })
}

test "the database clears nothing without a later check in the journal" {
  with_depot(depot => {
    _ = depot.cleared_bucket("A")
    report_pest("/rooms/{depot.lab}")
    expect broken_rule(["update lot set inspection = exposure + 1"]) == "only_a_check_clears_a_lot"
    expect broken_rule(["update container set inspection = exposure + 1"])
      == "only_a_check_clears_a_container"
    expect broken_rule([
      "update lot set exposure = 1, inspection = (select id from event where action = 'found_clear')",
    ]) == "only_a_check_clears_a_lot"
  })
}

test "the database takes no goods that arrive cleared" {
  with_depot(depot => {
    _ = depot.cleared_bucket("A")
    outcomes = [true, false].map(is_cleared => broken_rule([
      """
        insert into lot (item_id, quantity, room_id, exposure, cause, trail, inspection)
        select item_id, 1, {depot.lab}, exposure, cause, trail,
          case when {is_cleared} then inspection end
        from lot where id = 1
        """,
    ]))

    expect outcomes[0] == "only_a_split_lot_starts_cleared" and outcomes[1] is none
  })
}

fn copy_first_container(state: Str, is_cleared: Bool) -> Text? {
  broken_rule([
    """
      insert into container (label, state, room_id, exposure, cause, trail, inspection)
      select 'B', {state}, room_id, exposure, cause, trail, case when {is_cleared} then inspection end
      from container where id = 1
      """,
  ])
}

test "the database takes a new container only if it's open and unchecked" {
  with_depot(depot => {
    _ = depot.cleared_bucket("A")
    expect copy_first_container("open", is_cleared: true) == "a_container_starts_unchecked"
    expect copy_first_container("sealed", is_cleared: false) == "a_container_starts_unchecked"
    expect copy_first_container("open", is_cleared: false) is none
  })
}

// How a faulty split might give the new lot a better past than the old one's.
type Slip = cleared | pest_forgotten | trail_forgotten | exposed_earlier
type TracingSlip = boat_forgotten | origin_forgotten | contact_forgotten

fn split_by_sql(lot: Int, slip: Slip?, tracing_slip: TracingSlip? = none) -> Text? {
  broken_rule([
    """
      insert into lot (id, item_id, quantity, room_id, inspection, cause, trail, exposure,
        sailing_trail, origin, contact)
      select 100, item_id, 1, room_id,
        case when {slip == :cleared} then exposure + 1 else inspection end,
        case when {slip == :pest_forgotten} then 'unchecked' else cause end,
        case when {slip == :trail_forgotten} then array[room_id] else trail end,
        case when {slip == :exposed_earlier} then 1 else exposure end,
        case when {tracing_slip == :boat_forgotten} then '\{}' else sailing_trail end,
        case when {tracing_slip == :origin_forgotten} then 100 else origin end,
        case when {tracing_slip == :contact_forgotten} then origin else contact end
      from lot where id = {lot}
      """,
    "insert into event (id, done_by, action, lot_id, new_lot_id) values (100, 1, 'split', {lot}, 100)",
  ])
}

test "the database lets no split make goods any cleaner" {
  with_depot(depot => {
    (exposed, cleared) = (depot.receive(5, depot.shed), depot.receive(5, depot.lab))
    exposed.move(depot.lab)
    cleared.pass()
    report_pest("/rooms/{depot.shed}")
    expect cleared.split(1).status() == "cleared"
    for slip in Slip.all {
      expect split_by_sql(exposed.id, slip) == "a_split_keeps_the_past"
    }

    expect split_by_sql(exposed.id, none) is none
  })
}

test "the database lets no split forget a boat or a contact" {
  with_depot(depot => {
    sailing = add_sailing(add_island("Skua"), 10)
    (bucket, lot) = (depot.boarded_bucket("A", depot.shed, sailing), depot.receive(5, depot.lab))
    bucket.unload(depot.lab)
    bucket.open()
    lot.pack(bucket)
    lot.unpack()
    for slip in TracingSlip.all {
      expect split_by_sql(lot.id, none, slip) == "a_split_keeps_boats_and_contacts"
    }

    expect split_by_sql(lot.id, none) is none
  })
}

// What a faulty merge might overlook in the lot that's poured in.
type Doubt = uncleared | pest | carrier | room | boat

test "the database lets no merge make goods any cleaner" {
  scene.with_port((depot, port) => {
    (bucket, poured) = depot.bucket_for("A", port.next)
    doubt = each(Doubt.all)
    if doubt == :room { bucket.move(depot.shed) }
    if doubt == :boat {
      bucket.board(port.next)
      bucket.unload(depot.lab)
    }

    bucket.move(depot.lab)
    bucket.open()
    if doubt == :uncleared { depot.receive(1, depot.lab).pack(bucket) }
    poured.unpack()
    if doubt is :pest | :carrier { report_pest(poured.path) }
    if doubt == :pest {
      poured.treat()
      scene.clear_room(depot.lab)
    }

    into = depot.receive(5, depot.lab)
    if doubt is :uncleared | :room | :boat { into.pass() }
    expect merge_by_sql(into, poured) == "a_merge_makes_nothing_cleaner"
    expect merge_by_sql(poured, into) is none
  })
}

// Journals a merge that has left both lots as they were.
fn merge_by_sql(into: Thing, poured: Thing) -> Text? {
  broken_rule([
    """
      insert into event (id, done_by, action, lot_id, new_lot_id)
      values (100, 1, 'merge', {poured.id}, {into.id})
      """,
  ])
}

test "the database keeps a container and its goods in agreement" {
  with_depot(depot => {
    _ = depot.cleared_bucket("A")
    depot.cleared_bucket("B").0.move(depot.shed)
    unchecked = depot.receive(1, depot.lab)
    report_pest("/rooms/{depot.shed}")
    slips: List<sql.Statement> = [
      "update lot set inspection = null where id = 1",
      "update container set inspection = null where id = 1",
      "update lot set room_id = null, container_id = 1 where id = {unchecked.id}",
      "update lot set cause = 'unchecked' where id = 2",
      "update container set cause = 'unchecked' where id = 2",
      "update lot set trail = array[{depot.shed}::bigint] where id = 2",
      "update container set trail = array[room_id] where id = 2",
    ]

    for slip in slips {
      expect broken_rule([slip]) == "a_container_and_its_goods_agree"
    }
  })
}

test "the database gives a container and its goods one sailing trail" {
  with_depot(depot => {
    _ = depot.boarded_bucket("A", depot.shed, add_sailing(add_island("Skua"), 10))
    slips: List<sql.Statement> = [
      "update lot set sailing_trail = '\{}'",
      "update container set sailing_trail = '\{}'",
    ]

    for slip in slips { expect broken_rule([slip]) == "goods_share_a_sailing_trail" }
    expect broken_rule(slips) is none
  })
}

test "the database leaves no container cleared that's open in a store, or stands with a pest" {
  with_depot(depot => {
    _ = depot.cleared_bucket("A")
    depot.cleared_bucket("B").0.move(depot.shed)
    slips: List<sql.Statement> = [
      "update container set state = 'open' where id = 2",
      "update room set is_infested = true where id = {depot.shed}",
    ]

    for slip in slips {
      expect broken_rule([slip]) == "a_cleared_container_stands_safe"
    }

    expect broken_rule(["update container set state = 'open' where id = 1"]) is none
  })
}

test "the database lets nothing board an infested boat, and doesn't let it leave" {
  with_depot(depot => {
    island = add_island("Skua")
    (infested, loaded) = (add_sailing(island, 10), add_sailing(island, 20))
    _ = depot.cleared_bucket("A")
    _ = depot.boarded_bucket("B", depot.shed, loaded)
    report_pest("/sailings/{infested}")
    slips: List<sql.Statement> = [
      "update container set state = 'aboard', room_id = null, sailing_id = {infested} where id = 1",
      "update sailing set is_infested = true where id = {loaded}",
    ]

    for slip in slips {
      expect broken_rule([slip]) == "an_infested_boat_has_nothing_cleared"
    }

    expect broken_rule(["update sailing set has_departed = true where id = {infested}"])
      == "an_infested_boat_stays"
    expect broken_rule(["update sailing set has_departed = true where id = {loaded}"]) is none
  })
}

test "the database lets nothing that's held board or sail" {
  scene.with_port((depot, port) => {
    _ = depot.cleared_bucket("A")
    depot.cleared_bucket("B").0.move(depot.shed)
    _ = depot.boarded_bucket("C", depot.shed, port.next)
    depot.boarded_bucket("D", depot.barn, port.later).unload(depot.barn)
    for place in ["/rooms/{depot.shed}", "/sailings/{port.later}"] { scene.sight(place) }
    rule = "nothing_held_boards_or_sails"
    for (id, sailing) in [(1, port.later), (2, port.next), (4, port.next)] {
      expect board_by_sql(id, sailing) == rule
    }

    expect broken_rule(["update container set state = 'sailed' where id = 3"]) == rule
    expect broken_rule(["update sailing set has_departed = true where id = {port.later}"])
      == "a_suspect_boat_stays"
    expect board_by_sql(1, port.next) is none
  })
}

fn board_by_sql(id: Int, sailing: Int) -> Text? {
  broken_rule([
    "update container set state = 'aboard', room_id = null, sailing_id = {sailing} where id = {id}",
  ])
}

test "the database keeps a place suspect until a later check of it is in the journal" {
  scene.with_port((depot, port) => {
    for place in ["/rooms/{depot.lab}", "/sailings/{port.next}"] {
      scene.act("{place}/checks", scene.clear)
      scene.sight(place)
    }

    depot.receive(1, depot.lab).pass()
    expect broken_rule(["update sailing set is_suspect = false"])
      == "a_boat_is_suspect_until_checked"
    slips: List<sql.Statement> = [
      "update room set is_suspect = false",
      "update room set is_suspect = false, last_clear_check = {scene.latest_event()}",
    ]

    for slip in slips {
      expect broken_rule([slip]) == "a_room_is_suspect_until_checked"
    }
  })
}

test "the database keeps a carrier's place infested" {
  scene.with_port((depot, port) => {
    aboard = depot.boarded_bucket("A", depot.shed, port.next)
    (bucket, lot) = (scene.add_bucket("B", depot.shed), depot.receive(5, depot.barn))
    for thing in [aboard, bucket, lot] { report_pest(thing.path) }
    slips: List<sql.Statement> = [
      "update sailing set is_infested = false",
      "update room set is_infested = false where id = {depot.shed}",
      "update container set room_id = {port.lab_2}, trail = trail || {port.lab_2} where id = {bucket.id}",
    ]

    for slip in slips {
      expect broken_rule([slip]) == "a_carrier_container_infests_its_place"
    }

    lot_slips: List<sql.Statement> = [
      "update room set is_infested = false where id = {depot.barn}",
      "update lot set room_id = {port.lab_2}, trail = trail || {port.lab_2} where id = {lot.id}",
    ]

    for slip in lot_slips {
      expect broken_rule([slip]) == "a_carrier_lot_infests_its_room"
    }
  })
}

test "the database keeps a carrier exposed, and loses none in a container or a split" {
  with_depot(depot => {
    ((bucket, packed), loose) = (depot.cleared_bucket("A"), depot.receive(5, depot.lab))
    for thing in [bucket, loose] { report_pest(thing.path) }
    slips: List<sql.Statement> = [
      "update container set is_carrier = false",
      "update lot set is_carrier = false where id = {packed.id}",
    ]

    for slip in slips {
      expect broken_rule([slip]) == "goods_are_carriers_with_their_container"
    }

    expect split_by_sql(loose.id, none) == "a_split_from_a_carrier_is_one"
    expect broken_rule(["update lot set cause = 'unchecked'"]) == "a_carrier_lot_is_exposed"
    expect broken_rule(["update container set inspection = exposure + 1"])
      == "a_carrier_container_is_exposed"
  })
}

test "the database takes no new container under the label of a carrier" {
  scene.with_port((depot, port) => {
    sailed = depot.boarded_bucket("B", depot.shed, port.next)
    scene.act("/sailings/{port.next}/depart")
    report_pest(sailed.path)
    adding: sql.Statement = """
      insert into container (label, state, room_id, exposure, cause, trail)
      values ('B', 'open', 1, 1, 'unchecked', '\{1}')
      """

    expect broken_rule([adding]) == "no_carrier_comes_back_as_new"
    sailed.treat()
    expect broken_rule([adding]) is none
  })
}

test "the database stores no token for the admin" {
  with_depot(_ => {
    _ = scene.add_person("ann", "warden")
    expect broken_rule(["update account set token_hash = sha256('x') where id = 1"])
      == "the_admin_has_no_stored_token"
    expect broken_rule(["update account set token_hash = sha256('x') where id = 2"]) is none
  })
}

// ## Upgrades

// A database from before boats and contacts were traced. Container n holds lots 2n - 1 and 2n. The
// first is open in the lab, the second is on boat 1, and the others sailed on boat 2. All are
// cleared, the last by a check on the island. Lots 9 and 10 lie unchecked in the lab.
const old_stock: Sql = """
  insert into room (name, kind) values ('Lab', 'clean'), ('Annex', 'clean');
  insert into item (name, kind, unit) values ('Rice', 'food', 'kg');
  insert into island (name) values ('Skua');
  insert into sailing (island_id, departs_at, has_departed)
    values (1, now(), false), (1, now(), true);
  insert into container (label, state, room_id, exposure, cause, trail)
    select 'B' || n, 'open', 1, 1, 'unchecked', '\{1}' from generate_series(1, 4) n;
  insert into lot (item_id, quantity, container_id, exposure, cause, trail)
    select 1, 5, (n + 1) / 2, 1, 'unchecked', '\{1}' from generate_series(1, 8) n;
  insert into lot (item_id, quantity, room_id, exposure, cause, trail)
    select 1, 5, 1, 1, 'unchecked', '\{1}' from generate_series(9, 10);
  insert into event (id, done_by, action, container_id)
    select 1 + id, 1, 'found_clear', id from container;
  update event set sailing_id = 2 where container_id = 4;
  with checked as (update container set inspection = 1 + id)
    update lot set inspection = 1 + container_id;
  update container set state = 'sealed' where id > 1;
  update container set state = 'aboard', room_id = null, sailing_id = 1 where id = 2;
  update container set state = 'sailed', room_id = null, sailing_id = 2 where id > 2;
  update event_counter set latest = 20
  """

// `later` is what else had happened by the upgrade.
fn after_upgrade(later: [Sql], steps: fn()) {
  scene.with_upgrade_from(:before_boats_and_contacts, [old_stock] + later, steps)
}

fn old_container(id: Int) -> Thing { Thing { id, path: "/containers/{id}" } }
fn old_lot(id: Int) -> Thing { Thing { id, path: "/lots/{id}" } }

test "an upgrade puts each boat on the trail of its cargo" {
  after_upgrade([], () => {
    for i, trail in ["[]", "[1]", "[2]", "[]"] {
      expect old_container(i + 1).sailing_trail() == trail
      expect old_lot(2 * i + 1).sailing_trail() == trail
    }

    old_container(2).unload(2)
    expect old_lot(3).sailing_trail() == "[1]"
  })
}

test "after an upgrade, an earlier pest counts against its boat, and what boarded after it" {
  reported: Sql =
    "insert into event (id, done_by, action, sailing_id) values (10, 1, 'found_pest', 1)"
  after_upgrade([reported], () => {
    expect scene.is_infested("/sailings/1") and not scene.is_infested("/sailings/2")
    expect scene.reinspections() == [old_container(2).path] and old_lot(3).status() == "pest"
    old_container(2).unload(2)
    expect scene.refusal("/sailings/1/depart") == "boat_infested"
  })
}

test "after an upgrade, a pest in old goods reaches what's parted from them since, and no more" {
  after_upgrade([], () => {
    scene.clear_room(1)  // Otherwise these pests would also expose what has sailed from the lab.
    old_lot(1).unpack()
    half = old_lot(9).split(2)
    for (lot, exposed) in [(old_lot(1), (2, 1)), (half, (2, 0)), (old_lot(10), (1, 0))] {
      lot.move(scene.add_room("Lab for {lot.id}", "clean"))
      expect report_pest(lot.path) == exposed
    }
  })
}

test "after an upgrade, each room and boat shows its latest pest" {
  checks: Sql = """
    insert into event (id, done_by, action, room_id, sailing_id)
    values (10, 1, 'found_pest', 2, null), (11, 1, 'found_pest', 2, null),
      (12, 1, 'found_clear', 2, null), (13, 1, 'found_pest', null, 2)
    """

  after_upgrade([checks], () => {
    places: List<Text> = ["/rooms/1", "/rooms/2", "/sailings/1", "/sailings/2"]
    expect places.map(place => scene.place_field(place, "pest_event")) == ["0", "11", "0", "13"]
  })
}

test "after an upgrade, nothing is suspect or a carrier, though a pest was found in goods before" {
  reported: Sql = """
    insert into event (id, done_by, action, room_id, lot_id) values (10, 1, 'found_pest', 2, 9);
    update room set is_infested = true where id = 2;
    update lot set room_id = 2, trail = '\{1,2}', exposure = 10, cause = 'pest' where id = 9
    """

  after_upgrade([reported], () => {
    expect scene.place_entries() == [
      `{"kind":"room","id":2,"is_suspect":false,"is_infested":true,"pest_event":10,"is_urgent":false}`,
    ]

    expect scene.reinspections() == [old_lot(9).path] and scene.listed_carriers() == [false]
    scene.clear_room(2)
    report_pest(old_lot(9).path)
    expect old_lot(9).is_carrier() and scene.is_suspect("/rooms/1")
    expect scene.refusal("/sailings/1/depart") == "held"
  })
}

test "after an upgrade, old lots can be merged, and a pest is followed back through both" {
  after_upgrade([], () => {
    scene.clear_room(1)  // Otherwise the pest would also expose what has sailed from the lab.
    parts = [9, 10].map(id => old_lot(id).split(1))
    expect old_lot(9).merge(old_lot(10)).int_at("quantity") == 8
    old_lot(9).move(2)
    expect report_pest(old_lot(9).path) == (3, 0)
    expect parts.all(part => part.status() == "pest")
  })
}

test "after an upgrade, a pest can be reported in a lot that was discarded before" {
  discarded: Sql = """
    insert into event (id, done_by, action, room_id, lot_id, note)
    values (10, 1, 'discard', 2, 9, '');
    update lot set room_id = 2, trail = '\{1,2}', is_discarded = true where id = 9;
    update room set last_clear_check = 11 where id = 1
    """

  after_upgrade([discarded], () => {
    expect report_pest(old_lot(9).path) == (0, 0)
    expect scene.places_to_check() == [("/rooms/2", false)] and scene.is_infested("/rooms/2")
    expect scene.warden().get("/events?lot_id=9").text_at("items.0.note") == ""
  })
}

test "after an upgrade, a pest in goods lists the old cargo that sailed from a room on its trail" {
  after_upgrade([], () => {
    old_lot(9).move(2)
    expect report_pest(old_lot(9).path) == (5, 2)
    expect scene.reinspections() == [old_container(3).path, old_container(4).path, old_lot(9).path]
  })
}

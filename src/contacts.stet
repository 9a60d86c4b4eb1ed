// Links each packing and merge to those before it, and follows the links. `Clearance` explains a
// thing's origin and its contact.
import sql { Row }
import server/db { Tx }
import ./access { SailingId }
import ./journal { EventId, Turn }
import ./rules/clearance { Clearance }

// Records that this turn passes on whatever the lot, or what it was put into, carried before it.
// Rooms and boats are few, but a trail of contacts would grow with each lot that used a bucket.
pub fn link(edit tx: Tx, turn: Turn, lot: Clearance, into: Clearance) {
  for earlier in Set.of([lot.contact, into.contact]) {
    tx.execute(
      "insert into {access.contact_links()} (earlier, later) values ({earlier}, {turn.now})"
    )
  }
}

// A merge is a contact, and also the new origin of the lot, which leads back to both of the old.
pub fn link_merge(edit tx: Tx, turn: Turn, poured: Clearance, into: Clearance) {
  link(edit tx, turn, poured, into)
  for earlier in Set.of([poured.origin, into.origin]) {
    tx.execute(
      "insert into {access.origin_links()} (earlier, later) values ({earlier}, {turn.now})"
    )
  }
}

pub data Contact is Row { id: EventId }

// Those origins, any that they were merged from, and every packing or merge that a pest could have
// passed to from them. The array between the two walks keeps Postgres from multiplying its guesses
// at their sizes, and then spending most of a second compiling each statement.
pub fn reached_from(origins: [EventId]) -> sql.Rows<Contact> {
  """
    with recursive source (id) as (
      select unnest({origins}::bigint[])
      union
      select unnest(array(select earlier from {access.origin_links()} where later = source.id))
      from source),
    reached (id) as (
      select unnest(array(select id from source))
      union
      select unnest(array(select later from {access.contact_links()} where earlier = reached.id))
      from reached)
    select id from reached
    """
}

// The boats, still in port, on the sailing trail of anything that those origins reach, even if it
// has been thrown out since. A packed lot has its container's trail.
//
// The arrays have Postgres look up each contact by an index, and keep its guesses small, as above.
// A plain join can run out of time on tables that have no statistics. A discarded lot is always
// loose, but Postgres needs `container_id is null` to use the index `loose_lot_by_contact`.
pub fn boats_reached_from(edit tx: Tx, origins: [EventId]) -> List<SailingId> {
  tx.all<SailingId>("""
    select id from {access.sailings()} where not has_departed and id = any(array(
      select distinct unnest(array(
        select unnest(sailing_trail) from {access.containers()} where contact = found.id
        union all
        select unnest(sailing_trail) from {access.lots()}
        where container_id is null and contact = found.id
        union all
        select unnest(sailings) from {access.discarded_lots()} discarded
        where container_id is null and contact = found.id))
      from unnest(array(select id from {reached_from(origins)} reached)) found (id)))
    """)
}

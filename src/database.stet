// The tables, and the rules that the database keeps for itself.
import server/db
import server/db_rules
import server/idempotency_sql

pub type Migrations {}

// At startup the server runs any of these that it hasn't run before. To change a table, add a step
// at the end, and never edit one that has run.
pub Migrations is db.Schema {
  steps = [
    // Another app has another id, so neither starts on the other's database.
    db.app_id("2ad129a2786a7275"),
    idempotency_sql.create_table,
    db.step(
      "create_account",
      """
        create table account (
          id bigserial primary key,
          name text not null,
          role text not null,
          token_hash bytea unique);
        insert into account (name, role) values ('admin', 'warden')
        """,
    ),
    db.step(
      "create_room",
      """
        create table room (
          id bigserial primary key,
          name text not null unique,
          kind text not null check (kind in ('clean', 'store')),
          is_infested boolean not null default false,
          last_clear_check bigint)
        """,
    ),
    db.step(
      "create_event",
      """
        create table event_counter (latest bigint not null);
        insert into event_counter values (0);
        create table event (
          id bigint primary key,
          at timestamptz not null default now(),
          done_by bigint not null references account,
          action text not null,
          account_id bigint references account,
          room_id bigint references room);
        create index event_by_room on event (room_id, id)
        """,
    ),
    db.step(
      "create_item",
      """
        create table item (
          id bigserial primary key,
          name text not null unique,
          kind text not null check (kind in ('food', 'gear')),
          unit text not null);
        alter table event add item_id bigint references item
        """,
    ),
    db.step(
      "create_lot",
      """
        create table lot (
          id bigserial primary key,
          item_id bigint not null references item,
          quantity bigint not null check (quantity > 0),
          room_id bigint references room,
          exposure bigint not null,
          cause text not null,
          inspection bigint,
          is_cleared boolean not null
            generated always as (coalesce(inspection > exposure, false)) stored,
          trail bigint[] not null,
          check (room_id is null or room_id = any(trail)));
        create index lot_by_item on lot (item_id, id);
        create index lot_by_room on lot (room_id, id);
        alter table event add lot_id bigint references lot, add quantity bigint;
        create index event_by_lot on event (lot_id, id)
        """,
    ),
    db.step(
      "create_container",
      """
        create table container (
          id bigserial primary key,
          label text not null,
          state text not null check (state in ('open', 'sealed', 'aboard', 'sailed')),
          room_id bigint references room,
          exposure bigint not null,
          cause text not null,
          inspection bigint,
          is_cleared boolean not null
            generated always as (coalesce(inspection > exposure, false)) stored,
          trail bigint[] not null,
          check ((room_id is not null) = (state in ('open', 'sealed'))),
          check (room_id is null or room_id = any(trail)));
        create unique index container_label on container (label) where state <> 'sailed';
        create index container_by_room on container (room_id, id);
        alter table lot
          add container_id bigint references container,
          add constraint lot_has_one_place check (num_nonnulls(room_id, container_id) = 1);
        create index lot_by_container on lot (container_id, id);
        alter table event add container_id bigint references container;
        create index event_by_container on event (container_id, id)
        """,
    ),
    db.step(
      "split_and_discard",
      """
        alter table lot add is_discarded boolean not null default false;
        alter table event add new_lot_id bigint references lot, add note text;
        create index event_by_new_lot on event (new_lot_id, id)
        """,
    ),
    db.step(
      "index_trails",
      """
        create index lot_by_trail on lot using gin (trail);
        create index container_by_trail on container using gin (trail)
        """,
    ),
    db.step(
      "create_sailing",
      """
        create table island (id bigserial primary key, name text not null unique);
        create table sailing (
          id bigserial primary key,
          island_id bigint not null references island,
          departs_at timestamptz not null,
          has_departed boolean not null default false);
        create index sailing_by_time on sailing (departs_at, id);
        alter table event
          add island_id bigint references island,
          add sailing_id bigint references sailing;
        create index event_by_sailing on event (sailing_id, id)
        """,
    ),
    db.step(
      "create_order_line",
      """
        create table order_line (
          sailing_id bigint not null references sailing,
          item_id bigint not null references item,
          quantity bigint not null check (quantity > 0),
          is_essential boolean not null,
          primary key (sailing_id, item_id));
        alter table lot add sailing_id bigint references sailing;
        create index lot_by_sailing on lot (sailing_id, id)
        """,
    ),
    db.step(
      "board_containers",
      """
        alter table container
          add sailing_id bigint references sailing,
          add constraint container_has_one_place check (num_nonnulls(room_id, sailing_id) = 1);
        create index container_by_sailing on container (sailing_id, id)
        """,
    ),
    // No route should be able to break these. They're a second line of defense.
    db_rules.on_update(
      "only_cleared_containers_sail",
      "container",
      """
        new.state = old.state or new.state in ('open', 'sealed')
          or (old.state <> 'open' and new.is_cleared
            and not exists (select 1 from lot where container_id = new.id and not is_cleared))
        """,
    ),
    db_rules.on_update(
      "only_a_check_clears_a_container",
      "container",
      """
        old.is_cleared or not new.is_cleared or exists (
          select 1 from event
          where id = new.inspection and id > old.exposure and action = 'found_clear'
            and container_id = new.id)
        """,
    ),
    db_rules.on_update(
      "only_a_check_clears_a_lot",
      "lot",
      """
        old.is_cleared or not new.is_cleared or exists (
          select 1 from event
          where id = new.inspection and id > old.exposure and action = 'found_clear'
            and (lot_id = new.id or container_id = old.container_id))
        """,
    ),
    db.step(
      "index_reinspections",
      """
        create index lot_to_reinspect on lot (id) where cause = 'pest' and not is_cleared;
        create index container_to_reinspect on container (id)
          where cause = 'pest' and not is_cleared
        """,
    ),
    db_rules.on_insert(
      "a_container_starts_unchecked",
      "container",
      "new.state = 'open' and not new.is_cleared",
    ),
    db_rules.on_insert(
      "only_a_split_lot_starts_cleared",
      "lot",
      """
        not new.is_cleared or exists (
          select 1 from event where new_lot_id = new.id and lot_id <> new.id and action = 'split')
        """,
    ),
    db_rules.on_insert(
      "a_split_keeps_the_past",
      "lot",
      """
        not exists (
          select 1 from event join lot on lot.id = event.lot_id
          where event.new_lot_id = new.id
            and not (lot.is_cleared = new.is_cleared and lot.exposure = new.exposure
              and lot.cause = new.cause and lot.trail <@ new.trail))
        """,
    ),
    // This is a rule of the container, so that a pest report checks each once, and not once a lot.
    db_rules.always(
      "a_container_and_its_goods_agree",
      "container",
      """
        not exists (
          select 1 from lot
          where lot.container_id = container.id
            and not (lot.is_cleared = container.is_cleared
              and (lot.is_cleared or (lot.cause = 'pest') = (container.cause = 'pest'))
              and lot.trail @> container.trail and lot.trail <@ container.trail))
        """,
    ),
    db_rules.always(
      "a_cleared_container_stands_safe",
      "container",
      """
        not is_cleared or not exists (
          select 1 from room
          where room.id = container.room_id
            and (is_infested or (kind <> 'clean' and container.state = 'open')))
        """,
    ),
    // The admin's token is a setting. A stored one would outlive a change of that.
    db.step("end_stored_admin_token", "update account set token_hash = null where id = 1"),
    db_rules.always("the_admin_has_no_stored_token", "account", "id <> 1 or token_hash is null"),
    // An older build would keep no record of what has been aboard.
    db.step(
      "add_sailing_trails",
      """
        alter table container add sailing_trail bigint[] not null default '\{}';
        alter table lot add sailing_trail bigint[] not null default '\{}';
        create index container_by_sailing_trail on container using gin (sailing_trail);
        create index lot_by_sailing_trail on lot using gin (sailing_trail)
        """,
    ).block_rollback(),
    // All cargo has been aboard since its last check, unless that was on the island.
    db.step(
      "fill_sailing_trails",
      """
        update container set sailing_trail = array[sailing_id]
        where sailing_id is not null and not exists (
          select 1 from event
          where event.container_id = container.id and event.sailing_id = container.sailing_id
            and action = 'found_clear');
        update lot set sailing_trail = container.sailing_trail from container
        where container.id = lot.container_id and container.sailing_id is not null
        """,
    ),
    db_rules.always(
      "goods_share_a_sailing_trail",
      "container",
      """
        not exists (
          select 1 from lot
          where lot.container_id = container.id
            and not (lot.sailing_trail @> container.sailing_trail
              and lot.sailing_trail <@ container.sailing_trail))
        """,
    ),
    db.step(
      "check_boats",
      """
        alter table sailing
          add is_infested boolean not null default false,
          add last_clear_check bigint
        """,
    ),
    // No boat has had a clear check yet, and an older build let containers board after a pest.
    db.step(
      "count_earlier_pests_on_boats",
      """
        update sailing set is_infested = true
        where id in (select sailing_id from event where action = 'found_pest');
        update container
        set exposure = (select latest from event_counter), cause = 'pest', inspection = null
        where is_cleared and sailing_trail && array(select id from sailing where is_infested);
        update lot
        set exposure = (select latest from event_counter), cause = 'pest', inspection = null
        where is_cleared and sailing_trail && array(select id from sailing where is_infested)
        """,
    ),
    // Only cleared containers board, so this also keeps everything off an infested boat.
    db_rules.always(
      "an_infested_boat_has_nothing_cleared",
      "container",
      """
        not is_cleared or state <> 'aboard' or not exists (
          select 1 from sailing where sailing.id = container.sailing_id and is_infested)
        """,
    ),
    db_rules.on_update(
      "an_infested_boat_stays",
      "sailing",
      "new.has_departed = old.has_departed or not (old.is_infested or new.is_infested)",
    ),
    // An older build would break the chain of contacts.
    db.step(
      "add_contacts",
      """
        create table contact_link (earlier bigint, later bigint, primary key (earlier, later));
        alter table container
          add origin bigint not null default 0,
          add contact bigint not null default 0;
        alter table lot
          add origin bigint not null default 0,
          add contact bigint not null default 0;
        create index container_by_contact on container (contact);
        create index loose_lot_by_contact on lot (contact) where container_id is null
        """,
    ).block_rollback(),
    // Each load and each loose lot starts with a past of its own, under a number that no event has.
    db.step(
      "fill_contacts",
      """
        update container set origin = -2 * id, contact = -2 * id;
        update lot set origin = coalesce(-2 * container_id, 1 - 2 * id),
          contact = coalesce(-2 * container_id, 1 - 2 * id)
        """,
    ),
    db_rules.on_insert(
      "a_split_keeps_boats_and_contacts",
      "lot",
      """
        not exists (
          select 1 from event join lot on lot.id = event.lot_id
          where event.new_lot_id = new.id
            and not (lot.sailing_trail <@ new.sailing_trail
              and lot.origin = new.origin and lot.contact = new.contact))
        """,
    ),
    db.step(
      "add_pest_events",
      """
        alter table room add pest_event bigint not null default 0;
        alter table sailing add pest_event bigint not null default 0;
        update room set pest_event = (
          select coalesce(max(id), 0) from event where room_id = room.id and action = 'found_pest');
        update sailing set pest_event = (
          select coalesce(max(id), 0) from event
          where sailing_id = sailing.id and action = 'found_pest')
        """,
    ),
    // An older build would let held containers board.
    db.step(
      "add_suspects",
      """
        alter table room add is_suspect boolean not null default false;
        alter table sailing add is_suspect boolean not null default false
        """,
    ).block_rollback(),
    // An older build would carry a pest into a room without infesting it.
    db.step(
      "add_carriers",
      """
        alter table container
          add is_carrier boolean not null default false,
          add constraint a_carrier_container_is_exposed
            check (not is_carrier or (cause = 'pest' and inspection is null));
        alter table lot
          add is_carrier boolean not null default false,
          add constraint a_carrier_lot_is_exposed
            check (not is_carrier or (cause = 'pest' and inspection is null))
        """,
    ).block_rollback(),
    db_rules.on_update(
      "nothing_held_boards_or_sails",
      "container",
      """
        new.state = old.state or new.state in ('open', 'sealed') or not (
          exists (select 1 from room where is_suspect and room.id = any(new.trail))
          or exists (
            select 1 from sailing
            where is_suspect and sailing.id = any(new.sailing_trail || new.sailing_id)))
        """,
    ),
    db_rules.on_update(
      "a_suspect_boat_stays",
      "sailing",
      "new.has_departed = old.has_departed or not (old.is_suspect or new.is_suspect)",
    ),
    db_rules.on_update(
      "a_room_is_suspect_until_checked",
      "room",
      """
        new.is_suspect or not old.is_suspect or exists (
          select 1 from event
          where id = new.last_clear_check and id > old.pest_event and action = 'found_clear'
            and room_id = new.id and lot_id is null and container_id is null)
        """,
    ),
    db_rules.on_update(
      "a_boat_is_suspect_until_checked",
      "sailing",
      """
        new.is_suspect or not old.is_suspect or exists (
          select 1 from event
          where id = new.last_clear_check and id > old.pest_event and action = 'found_clear'
            and sailing_id = new.id and container_id is null)
        """,
    ),
    db_rules.always(
      "a_carrier_container_infests_its_place",
      "container",
      """
        not is_carrier
          or exists (select 1 from room where room.id = container.room_id and is_infested)
          or exists (select 1 from sailing where sailing.id = container.sailing_id and is_infested)
        """,
    ),
    db_rules.always(
      "a_carrier_lot_infests_its_room",
      "lot",
      """
        not is_carrier or is_discarded
          or not exists (select 1 from room where room.id = lot.room_id and not is_infested)
        """,
    ),
    db_rules.always(
      "goods_are_carriers_with_their_container",
      "container",
      """
        not exists (
          select 1 from lot
          where lot.container_id = container.id and lot.is_carrier <> container.is_carrier)
        """,
    ),
    db_rules.on_insert(
      "a_split_from_a_carrier_is_one",
      "lot",
      """
        new.is_carrier or not exists (
          select 1 from event join lot on lot.id = event.lot_id
          where event.new_lot_id = new.id and lot.is_carrier)
        """,
    ),
    // An older build wouldn't follow a pest in a merged lot back to what it was made from.
    db.step(
      "add_origin_links",
      "create table origin_link (earlier bigint, later bigint, primary key (later, earlier))",
    ).block_rollback(),
    db_rules.on_insert(
      "a_merge_makes_nothing_cleaner",
      "event",
      """
        new.action <> 'merge' or exists (
          select 1 from lot poured, lot merged
          where poured.id = new.lot_id and merged.id = new.new_lot_id
            and (poured.is_cleared
              or (not merged.is_cleared and (merged.cause = 'pest' or poured.cause <> 'pest')))
            and (merged.is_carrier or not poured.is_carrier)
            and poured.trail <@ merged.trail and poured.sailing_trail <@ merged.sailing_trail)
        """,
    ),
    db.step(
      "index_carrier_labels",
      "create index carrier_by_label on container (label) where is_carrier",
    ),
    db_rules.on_insert(
      "no_carrier_comes_back_as_new",
      "container",
      "not exists (select 1 from container where label = new.label and is_carrier and id <> new.id)",
    ),
  ]
}

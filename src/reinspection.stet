// The list of what pests have exposed. It's worked out afresh for each request, so it follows
// inspections, repacking and changes of plan.
import format
import json { Json }
import sql { Row }
import server/db { Page }
import server/http { SignedIn }
import server/verbs { Verbs }
import ./access { Caller, RoomId, SailingId }
import ./inputs { Paging }
import ./sailings

pub fn add_routes(edit router: http.Router<Caller>) { router.read("GET /reinspections", list_jobs) }

type Kind = container | lot
Kind is Row

data Exposure is Row {
  kind: Kind,
  id: Int,
  name: Text,
  room_id: RoomId?,
  sailing_id: SailingId?,
  is_essential: Bool,
  is_carrier: Bool,
}

// A packed lot is inspected with its container, so it counts as an exposure of that.
fn exposures() -> sql.Rows<Exposure> {
  """
    select case when lot.container_id is null then 'lot' else 'container' end as kind,
      coalesce(lot.container_id, lot.id) as id,
      coalesce(container.label, item.name) as name,
      coalesce(lot.room_id, container.room_id) as room_id,
      lot.sailing_id,
      coalesce(order_line.is_essential, false) as is_essential,
      lot.is_carrier
    from {access.lots()}
    join {access.items()} on item.id = lot.item_id
    left join {access.containers()} on container.id = lot.container_id
    left join {access.order_lines()}
      on order_line.sailing_id = lot.sailing_id and order_line.item_id = lot.item_id
    where lot.cause = 'pest' and not lot.is_cleared
    union all
    select 'container', id, label, room_id, sailing_id, false, is_carrier
    from {access.containers()} where cause = 'pest' and not is_cleared
    """
}

// The most urgent first. A row's `rank` is a position in this list.
type Priority = next_sailing_essential | on_island | allocated | spare

data Ranked is Row { rank: Int, due: Moment, can_wait: Bool, exposure: Exposure }

// A container is as urgent as the most urgent thing in it.
fn ranked() -> sql.Rows<Ranked> {
  """
    select distinct on (exposed.kind, exposed.id) exposed.*,
      case
        when sailing.id is null then 3
        when sailing.has_departed then 1
        when exposed.is_essential and sailing.id in (select id from {sailings.next()}) then 0
        else 2
      end as rank,
      coalesce(sailing.departs_at, 'epoch') as due,
      not exposed.is_essential as can_wait
    from {exposures()} exposed
    left join {access.sailings()} on sailing.id = exposed.sailing_id
    order by exposed.kind, exposed.id, rank, due, can_wait, exposed.sailing_id
    """
}

data Job is Json { priority: Priority, exposure: format.Flat<Exposure> }

fn Ranked.job(self) -> Job {
  Job { priority: Priority.all[@rank], exposure: format.Flat(@exposure) }
}

fn list_jobs(_: SignedIn<Caller>, paging: Paging) -> Page<Job> {
  page = db.page<Ranked>(ranked(), "rank, due, can_wait, kind, id", paging.page())
  Page { items: page.items.map(Ranked.job), next: page.next }
}

// The sittings that are still to have a paper. The clerk sets them up, and members can see them.
import calls { Edit, Seen }
import time
import server/backend { Now, ServerZone, Staff, User }
import ./calendar
import ./ministers
import ./model { Plan, Post, Sitting }
import ./state { State }

pub data ListedSitting { key id: Int, plan: Plan, attending: List<Post>, has_passed: Bool }

// Soonest first.
export query list(_user: User, db: State, now: Now, zone: ServerZone) -> List<ListedSitting> {
  in_order(db).map(((id, sitting)) => describe(db, id, sitting.plan, calendar.today(now, zone)))
}

export mutation add(_clerk: Staff, edit db: State, now: Now, zone: ServerZone, plan: Plan) -> Int {
  db.last_sitting_id += 1
  db.sittings.put(db.last_sitting_id, Sitting {
    plan: checked(db, plan, calendar.today(now, zone)),
  })

  db.last_sitting_id
}

export mutation update(
  _clerk: Staff,
  edit db: State,
  now: Now,
  zone: ServerZone,
  id: Int,
  change: Edit<Plan>,
) -> Plan {
  plan = checked(db, change.over(find(db, id)), calendar.today(now, zone))
  db.sittings.put(id, Sitting { plan })
  plan
}

export mutation delete(_clerk: Staff, edit db: State, id: Int, seen: Seen<Plan>) {
  seen.check_unchanged(find(db, id))
  db.sittings.remove(id)
}

pub fn find(db: State, id: Int) -> Plan {
  db.sittings.get(id)?.plan
    else fail calls.not_found("That sitting has been deleted, or its paper has been published.")
}

fn in_order(db: State) -> List<(Int, Sitting)> {
  db.sittings.all().to_list().sorted_by(((_, sitting)) => sitting.plan.date)
}

pub fn describe(db: State, id: Int, plan: Plan, on: time.Date) -> ListedSitting {
  ListedSitting { id, plan, attending: attending(db, plan), has_passed: plan.date < on }
}

pub fn attending(db: State, plan: Plan) -> List<Post> {
  plan.minister_ids.map(id => ministers.find(db, id).post)
}

// Returns the plan with each of its ministers once, in the order of the clerk's list.
fn checked(db: State, plan: Plan, on: time.Date) -> Plan {
  if plan.date < on {
    fail calls.invalid("That day has already passed.", field: "date")
  }

  if plan.minister_ids.is_empty() {
    fail calls.invalid("Choose at least one minister.", field: "minister_ids")
  }

  for id in plan.minister_ids { ministers.check_in_office(db, id, field: "minister_ids") }
  Plan { ..plan, minister_ids: db.ministers.all().keys().filter(id => plan.minister_ids.has(id)) }
}

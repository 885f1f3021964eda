// How the time has been shared. This counts only what's been published, so anyone may see it.
import time
import server/backend { User }
import ./model { Profile }
import ./record
import ./state { State }

pub data MemberTurns {
  member: Profile,
  is_serving: Bool,
  turns: Int,
  places: Int = 0,
  not_reached: Int = 0,
  last_turn: time.Date? = none,
}

// Has each member who serves now, or has ever had a place.
export query list(_user: User?, db: State) -> List<MemberTurns> by anyone {
  var by_id = Map<Text, MemberTurns>()
  for (id, person) in db.people.all().to_list() {
    by_id[id] = MemberTurns {
      member: person.profile,
      is_serving: person.is_serving_member(),
      turns: record.turns(db, id),
    }
  }

  for (number, paper) in db.papers.all().to_list() {
    for (place, entry) in record.placed(number, paper) {
      edit counted = by_id.get(entry.question_id.0) else continue
      counted.places += 1
      match record.outcome(db, place, entry.question_id) {
        :answered => counted.last_turn = paper.plan.date
        :not_reached => counted.not_reached += 1
        :to_be_asked | :withdrawn => {}
      }
    }
  }

  by_id.values().filter(it => it.is_serving or it.places > 0)
}

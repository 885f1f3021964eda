// The offices that questions are put to. The clerk keeps them up to date.
import calls { Edit }
import unicode
import server/backend { Staff }
import ./model { Minister, Post }
import ./state { State }

pub data ListedMinister { key id: Int, post: Post, is_retired: Bool }

export query list(_clerk: Staff, db: State) -> List<ListedMinister> { all(db) }

export mutation add(_clerk: Staff, edit db: State, post: Post) {
  id = db.ministers.size() + 1  // A minister is never removed, so this hasn't been used.
  check_office_is_free(db, id, post.office)
  db.ministers.put(id, Minister { post })
}

export mutation update(_clerk: Staff, edit db: State, id: Int, change: Edit<Post>) -> Post {
  saved = find(db, id)
  post = change.over(saved.post)
  check_office_is_free(db, id, post.office)
  db.ministers.put(id, Minister { ..saved, post })
  post
}

export mutation set_retired(_clerk: Staff, edit db: State, id: Int, is_retired: Bool) {
  if is_retired and db.sittings.all().values().any(it => it.plan.minister_ids.has(id)) {
    fail calls.invalid("That minister is down to attend a sitting. Change the sitting first.")
  }

  db.ministers.put(id, Minister { ..find(db, id), is_retired })
}

pub fn all(db: State) -> List<ListedMinister> {
  db.ministers.all().to_list().map(((id, minister)) => {
    ListedMinister { id, post: minister.post, is_retired: minister.is_retired }
  })
}

pub fn find(db: State, id: Int) -> Minister {
  db.ministers.get(id) else fail calls.not_found("There's no such minister.")
}

pub fn check_in_office(db: State, id: Int, field: Str) {
  Minister { post, is_retired } = find(db, id)
  if is_retired {
    fail calls.invalid("The office of {post.office} has been retired.", field: field)
  }
}

fn check_office_is_free(db: State, id: Int, office: Str) {
  claim if succeeds {
    every other_id: Int {
      if other_id != id and db.ministers.row(other_id) is some(other) {
        other.post.office != office
      }
    }
  }

  name = unicode.name_key(office)
  for other in all(db) {
    if other.id != id and unicode.name_key(other.post.office) == name {
      fail calls.invalid("That office is already on the list.", field: "office")
    }
  }
}

// Proves that nothing which a visitor or a member is sent depends on anyone else's questions or
// holds, apart from what's printed on the papers. Nothing calls this code.
//
// Each function makes the same call in two States, and compares the replies or the refusals. Add
// one for each new export that doesn't take `Staff`.
import server/backend { Now, ServerZone, User }
import ./access
import ./account
import ./archive
import ./model { QuestionId }
import ./papers
import ./questions
import ./sittings
import ./state { State }
import ./turns

// `db`, but with all the questions and holds of any other State.
fn with_secrets_of(db: State, any_other: State) -> State {
  State { ..copy db, questions: copy any_other.questions, holds: copy any_other.holds }
}

// The two differ in nothing but other members' questions and holds.
spec fn look_alike(a: State, b: State, member_id: Text) -> Bool {
  identical(b, State { ..a, questions: b.questions, holds: b.holds }) and every id: QuestionId {
    if id.0 == member_id {
      identical(a.questions.row(id), b.questions.row(id))
        and identical(a.holds.row(id), b.holds.row(id))
    }
  }
}

type Outcome<T, E> = replied(T) | refused(E)

fn outcome<T, E>(call: fn() -> T fails E) -> Outcome<T, E> {
  :replied(call() catch refusal { return :refused(refusal) })
}

fn agree<T, E>(a: State, b: State, query: fn(State) -> T fails E) -> ProofOnly<Bool> {
  (first, second) = (outcome(() => query(a)), outcome(() => query(b)))
  proof_only(identical(first, second))
}

// ## What anyone may read

pub fn me_keeps_secrets(db: State, any_other: State, user: User?) -> ProofOnly<Bool> fails nothing {
  claim result

  agree(db, with_secrets_of(db, any_other), it => account.me(user, it))
}

pub fn latest_paper_keeps_secrets(db: State, any_other: State, user: User?) -> ProofOnly<Bool>
    fails nothing {
  claim result

  agree(db, with_secrets_of(db, any_other), it => papers.latest(user, it))
}

pub fn one_paper_keeps_secrets(
  db: State,
  any_other: State,
  user: User?,
  number: Int,
) -> ProofOnly<Bool> fails nothing {
  claim result

  agree(db, with_secrets_of(db, any_other), it => papers.one(user, it, number))
}

pub fn summaries_keep_secrets(db: State, any_other: State, user: User?) -> ProofOnly<Bool>
    fails nothing {
  claim result

  agree(db, with_secrets_of(db, any_other), it => archive.summaries(user, it))
}

pub fn search_keeps_secrets(
  db: State,
  any_other: State,
  user: User?,
  text: Text,
  page: u16,
) -> ProofOnly<Bool> fails nothing {
  claim result

  agree(db, with_secrets_of(db, any_other), it => archive.search(user, it, text, page))
}

pub fn turns_keep_secrets(db: State, any_other: State, user: User?) -> ProofOnly<Bool>
    fails nothing {
  claim result

  agree(db, with_secrets_of(db, any_other), it => turns.list(user, it))
}

// ## What a member may read

pub fn sittings_keep_secrets(
  db: State,
  any_other: State,
  user: User,
  now: Now,
  zone: ServerZone,
) -> ProofOnly<Bool> fails nothing {
  claim result

  agree(db, with_secrets_of(db, any_other), it => sittings.list(user, it, now, zone))
}

pub fn desk_keeps_secrets(db: State, any_other: State, user: User) -> ProofOnly<Bool>
    fails nothing {
  claim result

  other = with_secrets_of(db, any_other)
  is_same = agree(db, other, it => questions.desk(user, it))
  proof own_rows_agree(db, other, user.id)
  proof_only(not look_alike(db, other, user.id) or is_same)
}

proof fn own_rows_agree(db: State, other: State, member_id: Text) {
  claim if look_alike(db, other, member_id) {
    identical(access.own_rows(db, member_id), access.own_rows(other, member_id))
  }

  if not look_alike(db, other, member_id) { return }
  (a, b) = (access.own_rows(db, member_id), access.own_rows(other, member_id))
  prove every x in a { b.has(x) }
  prove every x in b { a.has(x) }
  prove every i in 1..a.size { a[i - 1].0 < a[i].0 }
  prove every i in 1..b.size { b[i - 1].0 < b[i].0 }
  same_members_sorted(a, b, (x, y) => x.0 < y.0)
}

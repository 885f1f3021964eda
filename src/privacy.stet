// Proves that nothing which a visitor or a member is sent depends on anyone else's questions or
// holds, apart from what has been published. Nothing calls this code.
//
// Each function makes the same call in two States, and compares the replies or the refusals. Add
// one for each new export that doesn't take `Staff`.
import calls { Edit, Seen }
import server/backend { Now, ServerZone, Staff, User }
import ./access
import ./account
import ./archive
import ./brief
import ./calendar
import ./model { QuestionId, Reason, Wording }
import ./papers
import ./pool
import ./pool { Holdable, Ruling }
import ./questions
import ./questions { Version }
import ./repeats { Finder }
import ./sittings
import ./state { State }
import ./turns
import ./written { Progress }

// `db`, but with all the questions and holds of any other State.
fn with_secrets_of(db: State, any_other: State) -> State {
  State { ..copy db, questions: copy any_other.questions, holds: copy any_other.holds }
}

// The two differ in nothing but other members' questions and holds.
spec fn look_alike(a: State, b: State, member_id: Text) -> Bool {
  identical(b, State { ..a, questions: b.questions, holds: b.holds }) and every id: QuestionId {
    if id.0 == member_id {
      identical(a.questions.row(id), b.questions.row(id))
        and identical(a.holds.row(id), b.holds.row(id))
    }
  }
}

type Response<T, E> = replied(T) | refused(E)

fn response_to<T, E>(call: fn() -> T fails E) -> Response<T, E> {
  :replied(call() catch refusal { return :refused(refusal) })
}

fn agree<T, E>(a: State, b: State, query: fn(State) -> T fails E) -> ProofOnly<Bool> {
  (first, second) = (response_to(() => query(a)), response_to(() => query(b)))
  proof_only(identical(first, second))
}

// ## What anyone may read

pub fn me_keeps_secrets(db: State, any_other: State, user: User?) -> ProofOnly<Bool> fails nothing {
  claim result

  agree(db, with_secrets_of(db, any_other), it => account.me(user, it))
}

pub fn latest_paper_keeps_secrets(db: State, any_other: State, user: User?) -> ProofOnly<Bool>
    fails nothing {
  claim result

  agree(db, with_secrets_of(db, any_other), it => papers.latest(user, it))
}

pub fn one_paper_keeps_secrets(
  db: State,
  any_other: State,
  user: User?,
  number: Int,
) -> ProofOnly<Bool> fails nothing {
  claim result

  agree(db, with_secrets_of(db, any_other), it => papers.one(user, it, number))
}

pub fn summaries_keep_secrets(db: State, any_other: State, user: User?) -> ProofOnly<Bool>
    fails nothing {
  claim result

  agree(db, with_secrets_of(db, any_other), it => archive.summaries(user, it))
}

pub fn search_keeps_secrets(
  db: State,
  any_other: State,
  user: User?,
  now: Now,
  zone: ServerZone,
  text: Text,
  page: u16,
) -> ProofOnly<Bool> fails nothing {
  claim result

  agree(db, with_secrets_of(db, any_other), it => archive.search(user, it, now, zone, text, page))
}

pub fn turns_keep_secrets(db: State, any_other: State, user: User?) -> ProofOnly<Bool>
    fails nothing {
  claim result

  agree(db, with_secrets_of(db, any_other), it => turns.list(user, it))
}

pub fn written_list_keeps_secrets(
  db: State,
  any_other: State,
  user: User?,
  now: Now,
  zone: ServerZone,
  minister_ids: List<Int>,
  kinds: List<Progress>,
  page: Int,
) -> ProofOnly<Bool> fails nothing {
  claim result

  agree(
    db,
    with_secrets_of(db, any_other),
    it => written.list(user, it, now, zone, minister_ids, kinds, page),
  )
}

pub fn one_written_keeps_secrets(
  db: State,
  any_other: State,
  user: User?,
  now: Now,
  zone: ServerZone,
  number: Int,
) -> ProofOnly<Bool> fails nothing {
  claim result

  agree(db, with_secrets_of(db, any_other), it => written.one(user, it, now, zone, number))
}

// ## What a member may read

pub fn sittings_keep_secrets(
  db: State,
  any_other: State,
  user: User,
  now: Now,
  zone: ServerZone,
) -> ProofOnly<Bool> fails nothing {
  claim result

  agree(db, with_secrets_of(db, any_other), it => sittings.list(user, it, now, zone))
}

pub fn desk_keeps_secrets(
  db: State,
  any_other: State,
  user: User,
  now: Now,
  zone: ServerZone,
) -> ProofOnly<Bool> fails nothing {
  claim result

  other = with_secrets_of(db, any_other)
  proof own_rows_agree(db, other, user.id)

  // Their own questions are the same in both, and so is all that those could be shown to match.
  today = calendar.today(now, zone)
  same_own = agree(db, other, it => access.own_questions(it, user))
  prove if look_alike(db, other, user.id) { same_own }
  same_finder = agree(db, other, it => Finder(it, user, access.own_questions(it, user), today))
  prove if look_alike(db, other, user.id) { same_finder }
  is_same = agree(db, other, it => questions.desk(user, it, now, zone))
  proof_only(not look_alike(db, other, user.id) or is_same)
}

// Two lists that are in order of key are the same if they have the same rows.
proof fn own_rows_agree(db: State, other: State, member_id: Text) {
  claim if look_alike(db, other, member_id) {
    identical(access.own_rows(db, member_id), access.own_rows(other, member_id))
  }

  if not look_alike(db, other, member_id) { return }
  (a, b) = (access.own_rows(db, member_id), access.own_rows(other, member_id))
  prove every x in b { a.has(x) }
  prove every i in 1..b.size { b[i - 1].0 < b[i].0 }
  same_members_sorted(a, b, (x, y) => x.0 < y.0)
}

// ## What a member may change

// The member gets the same reply in both, and still can't tell them apart afterward.
fn agree_in_changing<T, E>(
  db: State,
  any_other: State,
  user: User,
  mutation: fn(edit State) -> T fails E,
) -> ProofOnly<Bool> {
  var a = copy db, b = with_secrets_of(db, any_other)
  spec looked_alike = look_alike(a, b, user.id)

  // allow(lost-edit): both are only trials, to compare.
  (first, second) = (response_to(() => mutation(edit a)), response_to(() => mutation(edit b)))
  proof_only(not looked_alike or (identical(first, second) and look_alike(a, b, user.id)))
}

pub fn submitting_keeps_secrets(
  db: State,
  any_other: State,
  user: User,
  now: Now,
  wording: Wording,
  in_writing: Bool,
) -> ProofOnly<Bool> fails nothing {
  claim result

  // A new question's serial comes from a count of the member's own, which is the same in both.
  other = with_secrets_of(db, any_other)
  (ids, other_ids) =
    (db.questions.keys_in(:under(user.id)), other.questions.keys_in(:under(user.id)))
  prove if look_alike(db, other, user.id) { identical(ids, other_ids) } by {
    same_members_sorted(ids, other_ids, (a, b) => a < b)
  }

  prove if look_alike(db, other, user.id) {
    brief.unpublished(db, user.id, now) == brief.unpublished(other, user.id, now)
  } by {
    own_rows_agree(db, other, user.id)
    unfold brief.unpublished(db, user.id, now)
    unfold brief.unpublished(other, user.id, now)
  }

  agree_in_changing(
    db,
    any_other,
    user,
    it => questions.submit(user, edit it, now, wording, in_writing),
  )
}

pub fn rewording_keeps_secrets(
  db: State,
  any_other: State,
  user: User,
  serial: Int,
  change: Edit<Wording>,
) -> ProofOnly<Bool> fails nothing {
  claim result

  agree_in_changing(db, any_other, user, it => questions.reword(user, edit it, serial, change))
}

pub fn asking_in_writing_keeps_secrets(
  db: State,
  any_other: State,
  user: User,
  serial: Int,
  in_writing: Bool,
) -> ProofOnly<Bool> fails nothing {
  claim result

  agree_in_changing(
    db,
    any_other,
    user,
    it => questions.set_in_writing(user, edit it, serial, in_writing),
  )
}

pub fn moving_keeps_secrets(
  db: State,
  any_other: State,
  user: User,
  serial: Int,
  before: Int?,
) -> ProofOnly<Bool> fails nothing {
  claim result

  // This is `agree_in_changing`, with the steps that a walk of the member's rows needs.
  var a = copy db, b = with_secrets_of(db, any_other)
  spec looked_alike = look_alike(a, b, user.id)
  proof own_rows_agree(a, b, user.id)

  // allow(lost-edit): both are only trials, to compare.
  (first, second) = (
    response_to(() => questions.move(user, edit a, serial, before)),
    response_to(() => questions.move(user, edit b, serial, before)),
  )
  prove not looked_alike or identical(first, second)
  proof_only(not looked_alike or (identical(first, second) and look_alike(a, b, user.id)))
}

pub fn withdrawing_keeps_secrets(
  db: State,
  any_other: State,
  user: User,
  now: Now,
  zone: ServerZone,
  seen: Seen<Version>,
) -> ProofOnly<Bool> fails nothing {
  claim result

  agree_in_changing(db, any_other, user, it => questions.withdraw(user, edit it, now, zone, seen))
}

// ## What a secret change leaves behind

// Each change that's made to an unpublished question.
pub type SecretChange =
  | submit(wording: Wording, in_writing: Bool)
  | set_in_writing(serial: Int, in_writing: Bool)
  | reword(serial: Int, change: Edit<Wording>)
  | move(serial: Int, before: Int?)
  | withdraw(Seen<Version>)
  | hold(Staff, Seen<Holdable>, Reason)
  | release(Staff, Seen<Ruling>)

// None of them touches a row that's another member's or public, so the proofs above hide it all.
pub fn secret_changes_leave_no_trace(
  edit db: State,
  user: User,
  now: Now,
  zone: ServerZone,
  change: SecretChange,
  outsider_id: Text,
) -> ProofOnly<Bool> fails nothing {
  claim result

  spec is_secret = match change {
    :submit(_, _) | :set_in_writing(_, _) | :reword(_, _) | :move(_, _) => user.id != outsider_id
    :withdraw(seen) => user.id != outsider_id
      and not brief.was_published(db, (user.id, seen.value.serial))
      and not brief.was_sent(db, (user.id, seen.value.serial))
    :hold(_, seen, _) => seen.value.entry.question_id.0 != outsider_id
    :release(_, seen) => seen.value.question_id.0 != outsider_id
  }

  _ = response_to(() => match change {
    :submit(wording, in_writing) => questions.submit(user, edit db, now, wording, in_writing)
    :set_in_writing(serial, in_writing) =>
      questions.set_in_writing(user, edit db, serial, in_writing)
    :reword(serial, new) => _ = questions.reword(user, edit db, serial, new)
    :move(serial, before) => questions.move(user, edit db, serial, before)
    :withdraw(seen) => questions.withdraw(user, edit db, now, zone, seen)
    :hold(clerk, seen, reason) => pool.hold(clerk, edit db, seen, reason)
    :release(clerk, seen) => pool.release(clerk, edit db, seen)
  })

  proof_only(not is_secret or look_alike(old db, db, outsider_id))
}

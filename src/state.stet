// What the server saves, and the rules that every change has to follow. Rows are held in memory,
// and each change is synced to a log on disk before the reply is sent.
import server/members
import server/private_rows { Private }
import server/saved_state
import server/store
import ./model { Minister, Person, Question, QuestionId, Sitting }
import ./roles { Role }

pub type State {
  pub people: store.Table<Text, Person> = store.Table(),      // by account id
  pub ministers: store.Table<Int, Minister> = store.Table(),  // by id, from 1
  pub questions: store.Table<QuestionId, Private<Question>> = store.Table(),
  pub sittings: store.Table<Int, Sitting> = store.Table(),  // by id
  pub last_sitting_id: Int = 0,
}

pub State is store.Tables

pub const database = saved_state.Database<State>.new()

// People sign in with an email address that they've shown is theirs. Their session is in a cookie.
pub const store_options: saved_state.Options = saved_state.Options {
  members: members.Options {
    token_transport: :cookie,
    names: :confirmed_emails,
    top_role: Role.clerk.rank(),  // so that a clerk who leaves can be removed by their successor
  },
}

pub State is saved_state.Stored {
  keeps_members = true
  keeps_jobs = true
  staff_role = Role.clerk.rank()

  // This runs after every change, and nothing is saved if a rule is broken. Each `proved require`
  // also has the prover show that no mutation breaks that rule.
  fn rules(before: State, after: State, edit tx: saved_state.Tx) {
    State { people, ministers, questions, sittings, last_sitting_id: _ } = after
    is_clerk = tx.role >= Role.clerk.rank()

    // The first clerk is added as the server starts, by a change in their own name.
    is_adding_self = people.all_changes(before.people, (id, old_person, _) => {
      id == tx.user_id and old_person is none
    })

    tx.guard_rule("only the clerk changes the list of people", is_clerk or is_adding_self)

    same_ministers = ministers.all_changes(before.ministers, (_, _, _) => false)
    tx.guard_rule("only the clerk changes the ministers", is_clerk or same_ministers)

    same_sittings = sittings.all_changes(before.sittings, (_, _, _) => false)
    tx.guard_rule("only the clerk changes the sittings", is_clerk or same_sittings)

    only_own = questions.all_changes(before.questions, (id, _, stored) => {
      id.0 == tx.user_id and stored?.owner == tx.user_id
    })

    tx.guard_rule("only its member changes a question, and nobody removes it", only_own)
  }
}

// What the server saves, and the rules that every change has to follow. Rows are held in memory,
// and each change is synced to a log on disk before the reply is sent.
import server/members
import server/private_rows { Private }
import server/saved_state
import server/store
import ./model {
  Answer, Closing, Hold, Minister, Paper, Person, Question, QuestionId, Sitting, Withdrawal,
}
import ./record
import ./roles { Role }

pub type State {
  pub people: store.Table<Text, Person> = store.Table(),      // by account id
  pub ministers: store.Table<Int, Minister> = store.Table(),  // by id, from 1
  pub questions: store.Table<QuestionId, Private<Question>> = store.Table(),
  pub holds: store.Table<QuestionId, Private<Hold>> = store.Table(),
  pub sittings: store.Table<Int, Sitting> = store.Table(),  // by id
  pub last_sitting_id: Int = 0,
  pub papers: store.Table<Int, Paper, store.InMemory, PaperIndexes> = store.Table(),  // from 1
  pub withdrawals: store.Table<(Int, Int), Withdrawal> = store.Table(),               // by place
  pub answers: store.Table<(Int, Int), Answer, store.InMemory, AnswerIndexes> = store.Table(),
  pub closings: store.Table<Int, Closing> = store.Table(),  // by the paper's number
}

pub State is store.Tables

pub data PaperIndexes { question: store.Index<QuestionId> }

pub PaperIndexes is store.Indexes<Int, Paper> {
  fn add_keys(edit self, _number: Int, paper: Paper) {
    for entry in paper.entries { @question.add(entry.question_id) }
  }
}

pub data AnswerIndexes { member: store.Index<Text> }

pub AnswerIndexes is store.Indexes<(Int, Int), Answer> {
  fn add_keys(edit self, _place: (Int, Int), answer: Answer) { @member.add(answer.member_id) }
}

pub const database = saved_state.Database<State>.new()

// People sign in with an email address that they've shown is theirs. Their session is in a cookie.
pub const store_options: saved_state.Options = saved_state.Options {
  members: members.Options {
    token_transport: :cookie,
    names: :confirmed_emails,
    top_role: Role.clerk.rank(),  // so that a clerk who leaves can be removed by their successor
  },
}

pub State is saved_state.Stored {
  keeps_members = true
  keeps_jobs = true
  staff_role = Role.clerk.rank()

  // This runs after every change, and nothing is saved if a rule is broken. Each `proved require`
  // also has the prover show that no mutation breaks that rule.
  fn rules(before: State, after: State, edit tx: saved_state.Tx) {
    State {
      people,
      ministers,
      questions,
      holds,
      sittings,
      last_sitting_id: _,
      papers,
      withdrawals,
      answers,
      closings,
    } = after

    is_clerk = tx.role >= Role.clerk.rank()

    // The first clerk is added as the server starts, by a change in their own name.
    is_adding_self = people.all_changes(before.people, (id, old_person, _) => {
      id == tx.user_id and old_person is none
    })

    tx.guard_rule("only the clerk changes the list of people", is_clerk or is_adding_self)

    same_ministers = ministers.all_changes(before.ministers, (_, _, _) => false)
    tx.guard_rule("only the clerk changes the ministers", is_clerk or same_ministers)

    same_sittings = sittings.all_changes(before.sittings, (_, _, _) => false)
    tx.guard_rule("only the clerk changes the sittings", is_clerk or same_sittings)

    only_own = questions.all_changes(before.questions, (id, _, stored) => {
      id.0 == tx.user_id and stored?.owner == tx.user_id
    })

    tx.guard_rule("only its member changes a question, and nobody removes it", only_own)

    by_clerk = holds.all_changes(before.holds, (id, _, stored) => match stored {
      some(hold) => is_clerk and hold.owner == id.0
      none => is_clerk or id.0 == tx.user_id
    })

    tx.guard_rule("only the clerk holds a question, and only they or its member end that", by_clerk)

    tx.guard_rule("a published paper never changes", papers.all_old_rows(before.papers, _ => false))

    in_order = papers.all_changes(before.papers, (number, _, _) => {
      is_clerk and number == before.papers.size() + 1
    })

    tx.guard_rule("only the clerk publishes a paper, and it takes the next number", in_order)

    own_withdrawals = withdrawals.all_changes(before.withdrawals, (place, old_row, _) => {
      old_row is none and record.entry_at(before, place)?.question_id.0 == tx.user_id
    })

    tx.guard_rule("only its member withdraws a published question, and for good", own_withdrawals)

    one_open = papers.size() == before.papers.size() or record.open_paper(before) is none
    tx.guard_rule("a paper is closed before the next is published", one_open)

    latest_only =
      closings.all_changes(before.closings, (number, _, _) => is_clerk and number == papers.size())
    tx.guard_rule("only the clerk closes or reopens a paper, and only the latest", latest_only)

    while_open = answers.all_changes(before.answers, (place, old_answer, new_answer) => {
      is_correction = old_answer is not none and new_answer is not none
      is_clerk and (is_correction or record.open_paper(before) == place.0)
    })

    tx.guard_rule("only the clerk adds or removes an answer, while its paper is open", while_open)

    right_member = answers.all_changes(before.answers, (place, old_answer, new_answer) => {
      member_id = new_answer?.member_id else return true
      old_answer?.member_id == member_id
        or record.entry_at(before, place)?.question_id.0 == member_id
    })

    tx.guard_rule("a turn is only charged to the member whose question was answered", right_member)
  }
}

// What the server saves. Rows are held in memory, and each change is synced to a log on disk before
// the reply is sent.
import server/members
import server/private_rows { Private }
import server/saved_state
import server/store
import ./brief
import ./model {
  Answer, Closing, Hold, Minister, Paper, Person, Question, QuestionId, Removal, Sitting,
  Withdrawal, Written, WrittenAnswer, WrittenWithdrawal,
}
import ./roles { Role }
import ./rules
import ./topics { Topic, EntryTopic }

pub type State {
  pub people: store.Table<Text, Person> = store.Table(),      // by account id
  pub ministers: store.Table<Int, Minister> = store.Table(),  // by id, from 1
  pub questions: store.Table<QuestionId, Private<Question>> = store.Table(),
  pub holds: store.Table<QuestionId, Private<Hold>> = store.Table(),
  pub sittings: store.Table<Int, Sitting> = store.Table(),  // by id
  pub last_sitting_id: Int = 0,
  pub papers: store.Table<Int, Paper, store.InMemory, PaperIndexes> = store.Table(),  // from 1
  pub withdrawals: store.Table<(Int, Int), Withdrawal> = store.Table(),               // by place
  pub answers: store.Table<(Int, Int), Answer, store.InMemory, AnswerIndexes> = store.Table(),
  pub removals: store.Table<(Int, Int), Removal> = store.Table(),  // by place
  pub closings: store.Table<Int, Closing> = store.Table(),         // by the paper's number

  // The closing of a called-off paper, for as long as that's reopened after its day.
  pub call_offs: store.Table<Int, Closing> = store.Table(),
  pub written: store.Table<Int, Written, store.InMemory, WrittenIndexes> = store.Table(),  // from 1
  pub written_answers: store.Table<Int, WrittenAnswer> = store.Table(),  // by W number
  pub written_removals: store.Table<Int, Removal> = store.Table(),  // by W number
  pub written_withdrawals: store.Table<Int, WrittenWithdrawal> = store.Table(),  // by W number
}

pub State is store.Tables

pub data PaperIndexes { question: store.Index<QuestionId>, topic: store.Index<EntryTopic> }

pub PaperIndexes is store.Indexes<Int, Paper> {
  fn add_keys(edit self, _number: Int, paper: Paper) {
    claim every id: QuestionId {
      @question.has(id)
        == ((old @question).has(id) or paper.entries.any(it => it.question_id == id))
    }

    claim every key: EntryTopic {
      @topic.has(key)
        == ((old @topic).has(key) or paper.entries.any(it => topics.is_key_of(paper, it, key)))
    }

    for entry in paper.entries { @question.add(entry.question_id) }
    for at, entry in paper.entries {
      invariant every key: EntryTopic {
        @topic.has(key)
          == ((old @topic).has(key)
            or paper.entries[..at].any(it => topics.is_key_of(paper, it, key)))
      }

      // State.rules refuses a paper that leaves a question's minister out of its heading.
      wording = topics.printed_wording(paper, entry) else continue
      @topic.add((topics.of(wording, :subject), entry.question_id))
      @topic.add((topics.of(wording, :text), entry.question_id))
    }
  }
}

pub data AnswerIndexes { member: store.Index<Text> }

pub AnswerIndexes is store.Indexes<(Int, Int), Answer> {
  fn add_keys(edit self, _place: (Int, Int), answer: Answer) { @member.add(answer.member_id) }
}

pub data WrittenIndexes { question: store.Index<QuestionId>, topic: store.Index<Topic> }

pub WrittenIndexes is store.Indexes<Int, Written> {
  fn add_keys(edit self, _number: Int, written: Written) {
    @question.add(written.entry.question_id)
    @topic.add(topics.of(topics.sent_wording(written), :subject))
    @topic.add(topics.of(topics.sent_wording(written), :text))
  }
}

pub const database = saved_state.Database<State>.new()

// People sign in with an email address that they've shown is theirs. Their session is in a cookie.
pub const store_options: saved_state.Options = saved_state.Options {
  members: members.Options {
    token_transport: :cookie,
    names: :confirmed_emails,
    top_role: Role.clerk.rank(),  // so that a clerk who leaves can be removed by their successor
  },
}

pub State is saved_state.Stored {
  keeps_members = true
  keeps_jobs = true
  staff_role = Role.clerk.rank()

  // This runs after every change. A new table needs a rule in src/rules/.
  fn rules(before: State, after: State, edit tx: saved_state.Tx) {
    rules.check_lists(before, after, edit tx)
    rules.check_questions(before, after, edit tx)
    rules.check_holds(before, after, edit tx)
    rules.check_withdrawals(before, after, edit tx)
    rules.check_papers(before, after, edit tx)
    rules.check_closings(before, after, edit tx)
    rules.check_answers(before, after, edit tx)
    rules.check_written(before, after, edit tx)
    rules.check_written_answers(before, after, edit tx)

    // These are about all of the rows, so they're proved and never run. The `if` leaves out the
    // tests that break a rule on purpose. Nothing else may skip a proof.
    if not tx.skips_proof {
      // A record that's in order stays so.
      proved require if brief.papers_are_in_order(before) { brief.papers_are_in_order(after) }
      proved require if brief.written_are_in_order(before) { brief.written_are_in_order(after) }
      proved require if brief.withdrawals_are_true(before) { brief.withdrawals_are_true(after) }
      proved require if brief.offices_differ(before) { brief.offices_differ(after) }
      proved require brief.keeps_printed_wording(before, after)
      proved require if brief.offices_differ(before) and brief.papers_are_true(before) {
        brief.papers_are_true(after)
      }

      proved require if brief.written_are_in_order(before) and brief.written_are_true(before) {
        brief.written_are_true(after)
      }

      // No change does the harm that the rules are there to prevent.
      proved require brief.keeps_faith_with_readers(before, after)
      proved require brief.keeps_faith_in_writing(before, after)
      proved require brief.keeps_sent_out_of_chamber(before, after)
      proved require brief.writing_moves_no_turn(before, after)
      proved require if tx.role < Role.clerk.rank() { brief.frees_no_held_question(before, after) }
    }
  }

  // A start runs this with an empty `before`, and so tests the rows that another release saved. It
  // can't test the withdrawals too, since it may not look inside a question (see main.stet).
  fn invariants(before: State, after: State, edit checks: saved_state.Checks) {
    if before.papers.size() > 0 { return }
    checks.guard_rule("every paper but the latest is closed", rules.papers_are_in_order(after))
  }
}

// One written question, at the address that the clerk gives to the ministry.
import icons { Icon }
import ../../src/account
import ../../src/written
import ../../src/written_answers { WrittenAnswerFields }
import ./layout { Shell }
import ./written_answer_forms { WrittenAnswerForm, WrittenAnswerButtons }
import ./written_entry { WrittenRow }

view WrittenScreen(number: Int) at "/written/{number}" in Shell {
  live question = await Server.written.one(number)
  live me = await Server.account.me()
  live is_clerk = @me?.role == :clerk

  <title>"Written question W{number}"</title>
  <nav class="row paper" aria-label="Written questions">
    <a class="button ghost" href="/written">
      <Icon name={icons.arrow_left}/>"All written questions"
    </a>
    <button class="ghost end" on.click={Window.print()}><Icon name={icons.printer}/>"Print"</button>
    if @is_clerk { <a class="button" href="/pool/requests">"Requests"</a> }
  </nav>
  <div class="sheet paper written">
    <hgroup class="masthead">
      <Icon name={icons.landmark}/>
      <p class="eyebrow">"Question for written answer"</p>
      <h1>"W{number}"</h1>
      <p>"Sent to {@question.printed.minister.holder}, {@question.printed.minister.office}"</p>
    </hgroup>
    <ol class="entries">
      <WrittenRow written={@question}>
        if @is_clerk and @question.answer is some(answer) {
          <WrittenAnswerButtons
            number={number}
            fields={WrittenAnswerFields { text: answer.text, received_on: answer.received_on }}
          />
        } else if @is_clerk and @question.progress is :awaited | :overdue {
          <WrittenAnswerForm number={number}/>
        }
      </WrittenRow>
    </ol>
  </div>
}

// The form that a volunteer fills in for a student during a call.
import calls
import editing { Draft }
import locale
import messages
import widgets/dialog
import widgets/toasts
import ../../share/survey { Answers }
import ../../src/phone_replies { PhoneReply }
import ./answer_fields { AnswerFields, confirm_if_empty, form_id }

table Say                         | text: Literal? {
  recorded(name: Text, day: Text) | `Recorded by {name} on {day}.`
  script(name: Text)              | `“Hello, this is {name}, from the night school. We'd like to know what would bring you back. May I read you a short list?”`
  legend                          | `Read out every obstacle, and tick each one that keeps them away.`
  save                            | `Save the answers`
  saved                           | `The answers have been saved.`
  erase_answers                   | `Erase the answers`
  erase_question                  | `Erase these answers?`
  erase                           | `Erase`
}

Say is translated

pub view CallForm(student_id: Str, reply: PhoneReply, my_name: Str) {
  var draft = Draft.of(reply.sheet.answers)
  live decision = calls.deciding_on(reply.sheet.questions)

  <form
    id={form_id}
    edits={edit @draft}
    key={student_id}
    data-never-store=""
    on.submit={
      if await confirm_if_empty(@draft.value()) {
        await Server.phone_replies.record(student_id, @decision.seen, form)
        toasts.show(say(:saved), kind: :success)
      }
    }
  >
    if reply.recorded is some(recorded) {
      <p class="alert success">
        {say(:recorded(recorded.by, locale.moment_date(recorded.at, :long)))}
      </p>
    } else {
      <p class="script">{say(:script(my_name))}</p>
    }
    <AnswerFields legend={say(:legend)} asked={reply.sheet.questions} answers={edit @draft}/>
    <div class="row">
      <button class="primary">{say(:save)}</button>
      if reply.recorded is not none {
        <EraseButton student_id={student_id} answers={reply.sheet.answers}/>
      }
    </div>
  </form>
}

view EraseButton(student_id: Str, answers: Answers?) {
  live decision = calls.deciding_on(answers)

  <button
    type="button"
    class="ghost end"
    on.click={
      if await dialog.confirm(say(:erase_question), accept: say(:erase), is_destructive: true) {
        await Server.phone_replies.erase(student_id, @decision.seen)
        form.reset()  // The form would keep whatever was being edited.
      }
    }
  >
    {say(:erase_answers)}
  </button>
}

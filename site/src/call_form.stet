// The form that a volunteer fills in for a student during a call.
import locale
import messages
import ../../src/phone_replies { PhoneReply }
import ./answers_form { AnswersForm, Wording }

table Say                         | text: Literal? {
  recorded(name: Text, day: Text) | `Recorded by {name} on {day}.`
  script(name: Text)              | `“Hello, this is {name}, from the night school. We'd like to know what would bring you back. May I read you a short list?”`
  legend                          | `Read out every obstacle, and tick each one that keeps them away.`
  save                            | `Save the answers`
  saved                           | `The answers have been saved.`
  erase_answers                   | `Erase the answers`
  erase_question                  | `Erase these answers?`
  erase                           | `Erase`
}

Say is translated

pub view CallForm(student_id: Str, reply: PhoneReply, my_name: Str) {
  live wording = Wording {
    legend: say(:legend),
    save: say(:save),
    saved: say(:saved),
    delete: say(:erase_answers),
    delete_question: say(:erase_question),
    delete_accept: say(:erase),
  }

  <AnswersForm
    key={student_id}
    sheet={reply.sheet}
    wording={@wording}
    on.save={_ = await Server.phone_replies.record(student_id, value.questions, value.change)}
    on.delete={await Server.phone_replies.erase(student_id, value)}
  >
    if reply.recorded is some(recorded) {
      <p class="alert success">
        {say(:recorded(recorded.by, locale.moment_date(recorded.at, :long)))}
      </p>
    } else {
      <p class="script">{say(:script(my_name))}</p>
    }
  </AnswersForm>
}

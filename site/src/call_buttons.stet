// The buttons that start a call, and that end one with no answers.
import calls
import icons { Icon }
import messages
import router
import ../../src/call_queue { Miss }
import ../../src/students { Listed }
import ./answers_form { confirm_if_unsaved }
import ./student_forms { SendLinkButton }

table Say      | text: Literal? {
  call_next    | `Call the next student`
  no_answers   | `No answers this time?`
  no_answer    | `No answer`
  wrong_number | `Wrong number`
  declined     | `Doesn't want to take part`
}

Say is translated

table label_of(miss: Miss) -> Say {
  :no_answer    => :no_answer
  :wrong_number => :wrong_number
  :declined     => :declined
}

pub view CallNextButton() {
  <button
    class="primary"
    on.click={
      if await confirm_if_unsaved() {
        id = await Server.call_queue.next()
        router.push("/students/{id}")
      }
    }
  >
    <Icon name={icons.phone}/>{say(:call_next)}
  </button>
}

// The way on to the next call only appears once this one has an outcome.
pub view CallActions(student: Listed) {
  <aside class="call-actions">
    if student.status is not :replied_online and not student.has_deleted {
      if student.status is not :replied_by_phone { <MissButtons student={student}/> }
      <SendLinkButton student_id={student.id}/>
    }
    if student.status is not :on_a_call | :not_called { <CallNextButton/> }
  </aside>
}

view MissButtons(student: Listed) {
  live decision = calls.deciding_on(student.status)

  <h2>{say(:no_answers)}</h2>
  for miss in Miss.all {
    <button on.click={await Server.call_queue.note_miss(student.id, @decision.seen, miss)}>
      {say(label_of(miss))}
    </button>
  }
}

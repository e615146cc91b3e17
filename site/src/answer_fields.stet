// The survey's questions, for a student's form and a volunteer's.
import editing { Draft }
import form_state
import messages
import router
import widgets/dialog
import ../../share/survey { Answers }
import ../../src/questions { Question }
import ./parts { Field }

table Say          | text: Literal? {
  new              | `New`
  other            | `Something else that isn't listed`
  other_hint       | `Leave this blank unless it would still be in the way once everything above was solved.`
  nothing_question | `Is nothing in the way?`
  nothing_detail   | `No obstacle is ticked, so the school will take this to mean that coming back is already possible.`
  nothing          | `Nothing is in the way`
  go_back          | `Go back`
  unsaved          | `These answers haven't been saved. Leave without them?`
  discard          | `Discard them`
  not_open         | `The survey isn't open yet. The director is still writing the questions.`
}

Say is translated

// The id of the form that the fields are in.
pub const form_id = "answers"

pub view AnswerFields(legend: Str, asked: [Question], edit answers: Draft<Answers?>) {
  // Answers aren't kept on the device, so leaving would lose them.
  task guard {
    run while form_state.is_dirty(form_id)

    await router.ask_before_leaving(say(:unsaved))
  }

  if not asked.is_empty() {
    <fieldset class="ticks">
      <legend>{legend}</legend>
      for question in asked {
        <label class="tick">
          <input type="checkbox" value={question.id} checked={edit @answers.ticked}/>
          <span class="name">{question.name}</span>
          if question.is_new { <span class="badge warning">{say(:new)}</span> }
        </label>
      }
    </fieldset>
  }
  <Field
    label={say(:other)}
    hint={say(:other_hint)}
    value={edit @answers.other}
    autocomplete="off"
  />
}

pub view NotOpenYet() { <p class="empty">{say(:not_open)}</p> }

// An empty reply counts as able to return, so one mustn't be sent by accident.
pub fn confirm_if_empty(typed: Answers?) -> Bool {
  if typed is some(answers) and not (answers.ticked.is_empty() and answers.other.is_blank()) {
    return true
  }

  await dialog.confirm(
    say(:nothing_question),
    detail: say(:nothing_detail),
    accept: say(:nothing),
    decline: say(:go_back),
  )
}

// A link asks by itself. Code that moves to another screen has to call this.
pub fn confirm_if_unsaved() -> Bool {
  if not form_state.is_dirty(form_id) { return true }
  await dialog.confirm(
    say(:unsaved),
    accept: say(:discard),
    decline: say(:go_back),
    is_destructive: true,
  )
}

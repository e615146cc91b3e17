// The form that has the survey's questions, which a student and a volunteer fill in alike.
import calls { Edit, Seen }
import editing { Draft }
import form_state
import messages
import router
import widgets/dialog
import widgets/toasts
import ../../share/survey { Answers }
import ../../src/questions { Question, Sheet }
import ./parts { Field }

table Say          | text: Literal? {
  new              | `New`
  other            | `Something else that isn't listed`
  other_hint       | `Leave this blank unless it would still be in the way once everything above was solved.`
  nothing_question | `Is nothing in the way?`
  nothing_detail   | `No obstacle is ticked, so the school will take this to mean that coming back is already possible.`
  nothing          | `Nothing is in the way`
  go_back          | `Go back`
  unsaved          | `These answers haven't been saved. Leave without them?`
  discard          | `Discard them`
  not_open         | `The survey isn't open yet. The director is still writing the questions.`
}

Say is translated

const form_id = "answers"

// The words that depend on who is filling it in.
pub data Wording {
  legend: Text,
  save: Text,
  saved: Text,
  delete: Text,
  delete_question: Text,
  delete_detail: Text = "",
  delete_accept: Text,
  footnote: Text? = none,
}

pub data Submission { questions: Seen<List<Question>>, change: Edit<Answers?> }

// `children` go above the questions.
pub view AnswersForm(
  sheet: Sheet,
  wording: Wording,
  children: view() = view() {},
  on.save: Submission,
  on.delete: Seen<Answers?>,
) {
  var draft = Draft.of(sheet.answers)
  live decision = calls.deciding_on(sheet.questions)

  fn save(change: Edit<Answers?>) {
    await on.save(Submission { questions: @decision.seen, change })
    toasts.show(wording.saved, kind: :success)
  }

  // Someone may be on a borrowed phone, so their ticks aren't kept on it.
  <form
    id={form_id}
    edits={edit @draft}
    key={1}
    data-never-store=""
    on.submit={if await confirm_if_empty(@draft.value()) { await save(form) }}
  >
    children()
    <AnswerFields legend={wording.legend} asked={sheet.questions} answers={edit @draft}/>
    <div class="row">
      <button class="primary">{wording.save}</button>
      if sheet.answers is not none {
        <DeleteButton answers={sheet.answers} wording={wording} on.delete={await on.delete(value)}/>
      }
    </div>
    if wording.footnote is some(footnote) { <small class="muted">{footnote}</small> }
  </form>
}

view DeleteButton(answers: Answers?, wording: Wording, on.delete: Seen<Answers?>) {
  live decision = calls.deciding_on(answers)

  <button
    type="button"
    class="ghost end"
    on.click={
      if await dialog.confirm(
        wording.delete_question,
        detail: wording.delete_detail,
        accept: wording.delete_accept,
        is_destructive: true,
      ) {
        await on.delete(@decision.seen)
        form.reset()  // The form would keep whatever was being edited.
      }
    }
  >
    {wording.delete}
  </button>
}

view AnswerFields(legend: Str, asked: [Question], edit answers: Draft<Answers?>) {
  // Answers aren't kept on the device, so leaving would lose them.
  task guard {
    run while form_state.is_dirty(form_id)

    await router.ask_before_leaving(say(:unsaved))
  }

  if not asked.is_empty() {
    <fieldset class="ticks">
      <legend>{legend}</legend>
      for question in asked {
        <label class="tick">
          <input type="checkbox" value={question.id} checked={edit @answers.ticked}/>
          <span class="name">{question.name}</span>
          if question.is_new { <span class="badge warning">{say(:new)}</span> }
        </label>
      }
    </fieldset>
  }
  <Field
    label={say(:other)}
    hint={say(:other_hint)}
    value={edit @answers.other}
    autocomplete="off"
  />
}

pub view NotOpenYet() { <p class="empty">{say(:not_open)}</p> }

// An empty reply counts as able to return, so one mustn't be sent by accident.
fn confirm_if_empty(typed: Answers?) -> Bool {
  if typed is some(answers) and not (answers.ticked.is_empty() and answers.other.is_blank()) {
    return true
  }

  await dialog.confirm(
    say(:nothing_question),
    detail: say(:nothing_detail),
    accept: say(:nothing),
    decline: say(:go_back),
  )
}

// A link asks by itself. Code that moves to another screen has to call this.
pub fn confirm_if_unsaved() -> Bool {
  if not form_state.is_dirty(form_id) { return true }
  await dialog.confirm(
    say(:unsaved),
    accept: say(:discard),
    decline: say(:go_back),
    is_destructive: true,
  )
}

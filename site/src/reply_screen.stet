// Where a student says what keeps them away.
import calls
import editing { Draft }
import locale
import messages
import widgets/dialog
import widgets/toasts
import ../../share/survey { Answers }
import ../../src/my_reply { MyReply }
import ../../src/questions { Sheet }
import ./answer_fields { AnswerFields, NotOpenYet, confirm_if_empty, form_id }
import ./layout { Shell }

table Say              | text: Literal? {
  title                | `What would bring you back?`
  introduction         | `We'd like to see you in class again. Tell us what's in the way, and we'll look for the changes that help the most people.`
  thanks(day: Text)    | `Thank you! Your reply was saved on {day}. You can change it at any time.`
  legend               | `Tick everything that keeps you away, and not just the biggest thing.`
  privacy              | `Only you and the school's director can read what you enter here.`
  send                 | `Send my reply`
  save                 | `Save my reply`
  saved                | `Your reply has been saved.`
  delete_reply         | `Delete my reply`
  delete_question      | `Delete your reply?`
  delete_detail        | `The school's plans will no longer take you into account.`
  delete               | `Delete`
  waiting              | `It will count once the school has found you in its records.`
  from_call(day: Text) | `A volunteer recorded these answers during a call on {day}. Check them and save, and from then on only you can change them.`
}

Say is translated

view ReplyScreen() at "/reply" in Shell {
  live mine = await Server.my_reply.get()

  <title>{say(:title)}</title>
  <main class="flow survey">
    <hgroup><h1>{say(:title)}</h1><p>{say(:introduction)}</p></hgroup>
    <ReplyStatus mine={@mine}/>
    if @mine.sheet.is_open { <ReplyForm sheet={@mine.sheet}/> } else { <NotOpenYet/> }
  </main>
}

view ReplyStatus(mine: MyReply) {
  day = locale.moment_date(mine.saved_at else return, :long)

  <p class="alert success reply-status">
    {say(if mine.is_from_call { :from_call(day) } else { :thanks(day) })}
    if not mine.is_matched { " {say(:waiting)}" }
  </p>
}

view ReplyForm(sheet: Sheet) {
  var draft = Draft.of(sheet.answers)
  live decision = calls.deciding_on(sheet.questions)

  // A student may be on a borrowed phone, so their ticks aren't kept on it.
  <form
    id={form_id}
    edits={edit @draft}
    key={1}
    data-never-store=""
    on.submit={
      if await confirm_if_empty(@draft.value()) {
        await Server.my_reply.save(@decision.seen, form)
        toasts.show(say(:saved), kind: :success)
      }
    }
  >
    <AnswerFields legend={say(:legend)} asked={sheet.questions} answers={edit @draft}/>
    <div class="row">
      <button class="primary">
        {say(if sheet.answers is none { :send } else { :save })}
      </button>
      if sheet.answers is not none { <DeleteButton answers={sheet.answers}/> }
    </div>
    <small class="muted">{say(:privacy)}</small>
  </form>
}

view DeleteButton(answers: Answers?) {
  live decision = calls.deciding_on(answers)

  <button
    type="button"
    class="ghost end"
    on.click={
      if await dialog.confirm(
        say(:delete_question),
        detail: say(:delete_detail),
        accept: say(:delete),
        is_destructive: true,
      ) {
        await Server.my_reply.delete(@decision.seen)
        form.reset()  // The form would keep whatever was being edited.
      }
    }
  >
    {say(:delete_reply)}
  </button>
}

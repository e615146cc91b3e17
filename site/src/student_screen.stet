// One student, as a volunteer sees them during a call.
import calls
import icons { Icon }
import messages
import router
import widgets/dialog
import widgets/relative_time { RelativeTime }
import ../../src/account
import ../../src/newcomers
import ../../src/phone_replies
import ../../src/students { Account, Listed }
import ./answers_form { NotOpenYet }
import ./call_buttons { CallActions }
import ./call_form { CallForm }
import ./layout { Shell }
import ./parts { PhoneLink }
import ./status_badge { StatusBadge }
import ./student_forms { ContactDialog, SendLinkButton }

table Say                     | text: Literal? {
  all_students                | `All students`
  correct                     | `Edit name or phone`
  remove_from_list            | `Remove from the list`
  remove_question(name: Text) | `Remove {name} from the list?`
  remove_detail               | `They'll no longer count in any plan, and what was recorded in calls is deleted. A reply that they entered themselves stays theirs, and waits to be matched again.`
  remove                      | `Remove`
  replied_online              | `This student has replied online, so there's no need to call. Only they can change their reply.`
  has_deleted                 | `This student has deleted their reply, and was told that the school's plans would no longer take them into account. Nothing can be recorded or noted for them unless they reply again, or the director undoes the match.`
  matched(name: Text)         | `Matched to the account of {name}.`
  undo_match                  | `Undo the match`
  undo_detail                 | `That account's reply won't count until it's matched again.`
  undo_deletion               | `That account's deletion will no longer apply to this student, who may then be called again.`
  undo                        | `Undo it`
}

Say is translated

view StudentScreen(id: Text) at "/students/{id}" in Shell {
  live me = await Server.account.me()
  live student = await Server.students.one(id)
  live reply = await Server.phone_replies.get(id)
  live may_correct = @me.role is :director or @student.status != :replied_online
  var is_correcting = false

  <title>{@student.contact.name}</title>
  <main class="flow narrow">
    <a class="row back" href="/students"><Icon name={icons.arrow_left}/>{say(:all_students)}</a>
    <header>
      <hgroup>
        <h1>{@student.contact.name}</h1>
        <p><PhoneLink phone={@student.phone}/></p>
      </hgroup>
      if @may_correct {
        <button class="ghost icon" aria-label={say(:correct)} on.click={@is_correcting = true}>
          <Icon name={icons.pencil}/>
        </button>
      }
      if @me.role is :director { <RemoveButton student={@student}/> }
    </header>
    <LastCall student={@student}/>
    <div class="call">
      if @student.status is :replied_online {
        <p class="alert success">{say(:replied_online)}</p>
      } else if @student.has_deleted {
        <p class="alert warning">{say(:has_deleted)}</p>
      } else if not @reply.sheet.is_open {
        <NotOpenYet/>
      } else {
        <CallForm student_id={id} reply={@reply} my_name={@me.name}/>
      }
      <CallActions student={@student}/>
    </div>
    if @student.account is some(matched) {
      <p class="row muted">
        {say(:matched(matched.name))}
        if @me.role is :director { <UndoMatchButton matched={matched} student={@student}/> }
      </p>
    }
    if @is_correcting {
      <ContactDialog student={@student} on.close={@is_correcting = false}/>
    }
  </main>
}

view LastCall(student: Listed) {
  <p class="last-call">
    <StatusBadge status={student.status}/>
    if student.last_call is some(call)
        and student.status is not :replied_by_phone | :replied_online {
      <span class="muted">" {call.by}, " <RelativeTime at={call.at} is_past={true}/></span>
    }
  </p>
}

view RemoveButton(student: Listed) {
  live decision = calls.deciding_on(student)

  <button
    class="ghost icon"
    aria-label={say(:remove_from_list)}
    on.click={
      question = say(:remove_question(student.contact.name))
      if await dialog.confirm(
        question,
        detail: say(:remove_detail),
        accept: say(:remove),
        is_destructive: true,
      ) {
        await Server.students.remove(@decision.seen)
        router.replace("/students")
      }
    }
  >
    <Icon name={icons.trash_2}/>
  </button>
}

view UndoMatchButton(matched: Account, student: Listed) {
  <button
    class="link"
    on.click={
      if await dialog.confirm(
        "{say(:undo_match)}?",
        detail: say(if student.has_deleted { :undo_deletion } else { :undo_detail }),
        accept: say(:undo),
      ) {
        await Server.newcomers.undo_match(matched.id, student.id)
      }
    }
  >
    {say(:undo_match)}
  </button>
}

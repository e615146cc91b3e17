// One student, as a volunteer sees them during a call.
import calls
import icons { Icon }
import messages
import router
import widgets/dialog
import ../../src/account
import ../../src/students { Listed }
import ./layout { Shell }
import ./parts { PhoneLink }
import ./student_forms { ContactDialog }

table Say                     | text: Literal? {
  all_students                | `All students`
  correct                     | `Edit name or phone`
  remove_from_list            | `Remove from the list`
  remove_question(name: Text) | `Remove {name} from the list?`
  remove_detail               | `They'll no longer count in any plan, and what was recorded in calls is deleted. A reply that they entered themselves stays theirs, and waits to be matched again.`
  remove                      | `Remove`
}

Say is translated

view StudentScreen(id: Text) at "/students/{id}" in Shell {
  live me = await Server.account.me()
  live student = await Server.students.one(id)
  var is_correcting = false

  <title>{@student.contact.name}</title>
  <main class="flow narrow">
    <a class="row back" href="/students"><Icon name={icons.arrow_left}/>{say(:all_students)}</a>
    <header>
      <hgroup>
        <h1>{@student.contact.name}</h1>
        <p><PhoneLink phone={@student.contact.phone}/></p>
      </hgroup>
      <button class="ghost icon" aria-label={say(:correct)} on.click={@is_correcting = true}>
        <Icon name={icons.pencil}/>
      </button>
      if @me.role is :director { <RemoveButton student={@student}/> }
    </header>
    if @is_correcting {
      <ContactDialog student={@student} on.close={@is_correcting = false}/>
    }
  </main>
}

view RemoveButton(student: Listed) {
  live decision = calls.deciding_on(student)

  <button
    class="ghost icon"
    aria-label={say(:remove_from_list)}
    on.click={
      question = say(:remove_question(student.contact.name))
      if await dialog.confirm(
        question,
        detail: say(:remove_detail),
        accept: say(:remove),
        is_destructive: true,
      ) {
        await Server.students.remove(@decision.seen)
        router.replace("/students")
      }
    }
  >
    <Icon name={icons.trash_2}/>
  </button>
}

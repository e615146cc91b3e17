// The dialogs that add students to the list, and correct one.
import editing { Draft }
import icons
import messages
import widgets/dialog
import widgets/toasts
import ../../src/student_links
import ../../src/students { Listed }
import ./parts { Field, SaveOrCancel }

table Say             | text: Literal? {
  add                 | `Add students`
  lines               | `Names and phone numbers`
  lines_hint          | `Put each student on a line, with the name first. You can paste two columns from a spreadsheet.`
  added(count: Int)   | `{count, plural, one {# student was added.} other {# students were added.}}`
  skipped(count: Int) | `{count, plural, =0 {} one {# was already on the list.} other {# were already on the list.}}`
  correct             | `Name and phone`
  name                | `Name`
  phone               | `Phone`
  link                | `Email them a link`
  email               | `Their email`
  email_hint          | `Read the address back to them. Whoever gets the link can see and change this student's answers.`
  send                | `Send`
  sent                | `The link is on its way.`
}

Say is translated

pub view AddStudentsDialog(on.close) {
  <dialog.Dialog aria-label={say(:add)} on.close={on.close()}>
    <form
      on.submit={
        counts = await Server.students.add(form)
        toasts.show(
          "{say(:added(counts.added))} {say(:skipped(counts.already_listed))}",
          kind: :success,
        )
        on.close()
      }
    >
      <h2>{say(:add)}</h2>
      <div class="field">
        <label>
          {say(:lines)}
          <textarea
            name="lines"
            class="pasted"
            placeholder="Maria da Silva, (81) 99876-5432"
            required
          ></textarea>
        </label>
        <small class="muted">{say(:lines_hint)}</small>
      </div>
      <SaveOrCancel on.cancel={on.close()}/>
    </form>
  </dialog.Dialog>
}

pub view ContactDialog(student: Listed, on.close) {
  var draft = Draft.of(student.contact)

  <dialog.Dialog aria-label={say(:correct)} on.close={on.close()}>
    <form
      edits={edit @draft}
      key={student.id}
      on.submit={
        await Server.students.correct(student.id, form)
        on.close()
      }
    >
      <h2>{say(:correct)}</h2>
      <Field label={say(:name)} value={edit @draft.name} required autocomplete="off"/>
      <Field label={say(:phone)} type="tel" value={edit @draft.phone} autocomplete="off"/>
      <SaveOrCancel on.cancel={on.close()}/>
    </form>
  </dialog.Dialog>
}

pub view SendLinkButton(student_id: Str) {
  var is_open = false

  <button on.click={@is_open = true}><icons.Icon name={icons.mail}/>{say(:link)}</button>
  if @is_open {
    <dialog.Dialog aria-label={say(:link)} on.close={@is_open = false}>
      <form
        on.submit={
          await Server.student_links.send(student_id, form)
          toasts.show(say(:sent), kind: :success)
          @is_open = false
        }
      >
        <h2>{say(:link)}</h2>
        <Field
          label={say(:email)}
          hint={say(:email_hint)}
          name="email"
          type="email"
          required
          autocomplete="off"
        />
        <SaveOrCancel label={say(:send)} on.cancel={@is_open = false}/>
      </form>
    </dialog.Dialog>
  }
}

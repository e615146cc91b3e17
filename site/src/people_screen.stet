// The director's list of accounts.
import icons { Icon }
import messages
import extra/data_table { FilterOption }
import widgets/dialog
import widgets/menus
import ../../src/people { Person }
import ../../src/roles { Role }
import ./layout { Shell }
import ./parts { Field, SaveOrCancel }

table Say               | text: Literal? {
  title                 | `Accounts`
  introduction          | `Students create their own accounts. Invite your volunteers here.`
  invite_someone        | `Invite someone`
  invite                | `Invite`
  name                  | `Name`
  email                 | `Email`
  role                  | `Role`
  actions               | `Actions`
  their_name            | `Their name`
  their_email           | `Their email`
  their_role            | `Their role`
  director_hint         | `A director can read every reply, and can demote or disable any other director, including you.`
  role_name(role: Role) | `{role, select, student {Student} volunteer {Volunteer} other {Director}}`
  give_role(role: Role) | `{role, select, student {Make a student} volunteer {Make a volunteer} other {Make a director}}`
  invited               | `Invited`
  disabled              | `Disabled`
  manage(email: Text)   | `Manage {email}`
  enable                | `Enable`
  disable               | `Disable`
  withdraw              | `Withdraw the invitation`
}

Say is translated

view PeopleScreen() at "/people" in Shell {
  live everyone = await Server.people.list()
  var is_inviting = false

  <title>{say(:title)}</title>
  <main class="flow">
    <header>
      <hgroup><h1>{say(:title)}</h1><p>{say(:introduction)}</p></hgroup>
      <button class="primary" on.click={@is_inviting = true}>{say(:invite_someone)}</button>
    </header>
    <PeopleTable everyone={@everyone}/>
    if @is_inviting { <InviteDialog on.close={@is_inviting = false}/> }
  </main>
}

view PeopleTable(everyone: List<Person>) {
  live role_options =
    Role.all.map(role => FilterOption { value: role.name, label: say(:role_name(role)) })
  live columns = [
    data_table.column("name", say(:name)),
    data_table.column("email", say(:email)),
    data_table.column("role", say(:role), options: @role_options),
    data_table.actions_column(say(:actions)),
  ]
  live table = data_table.table(everyone, person => person.id, @columns, default_sort: "-role,name")

  <data_table.DataTable table={@table} label={say(:title)}>
    view cell(person, field) {
      match field {
        "role" => {
          <span>"{say(:role_name(person.role))} "</span>
          if person.is_invited { <span class="badge">{say(:invited)}</span> }
          if person.is_disabled { <span class="badge danger">{say(:disabled)}</span> }
        }
        "actions" => {
          if person.may_change { <PersonMenu person={person}/> }
        }
        else => "{@table.cell_text(person, field)}"
      }
    }
  </data_table.DataTable>
}

view PersonMenu(person: Person) {
  <menus.Menu class="ghost icon small" aria-label={say(:manage(person.email))}>
    view label() { <Icon name={icons.ellipsis}/> }
    for role in Role.all if role != person.role {
      <menus.MenuItem on.click={Server.people.set_role(person.id, role)}>
        {say(:give_role(role))}
      </menus.MenuItem>
    }
    <menus.MenuItem on.click={Server.people.set_disabled(person.id, not person.is_disabled)}>
      {say(if person.is_disabled { :enable } else { :disable })}
    </menus.MenuItem>
    if person.is_invited {
      <menus.MenuItem on.click={Server.people.withdraw(person.id)}>{say(:withdraw)}</menus.MenuItem>
    }
  </menus.Menu>
}

view InviteDialog(on.close) {
  <dialog.Dialog aria-label={say(:invite_someone)} on.close={on.close()}>
    <form
      on.submit={
        await Server.people.invite(form)
        on.close()
      }
    >
      <h2>{say(:invite_someone)}</h2>
      <Field label={say(:their_name)} name="name" required autocomplete="off"/>
      <Field label={say(:their_email)} name="email" type="email" required autocomplete="off"/>
      <label>
        {say(:their_role)}
        <select name="role" value="volunteer">
          <option value="volunteer">{say(:role_name(:volunteer))}</option>
          <option value="director">{say(:role_name(:director))}</option>
        </select>
      </label>
      <small class="muted">{say(:director_hint)}</small>
      <SaveOrCancel label={say(:invite)} on.cancel={on.close()}/>
    </form>
  </dialog.Dialog>
}

// Where staff match the people who have replied online to the school's list.
import messages
import widgets/dialog
import ../../src/account
import ../../src/look_alikes { Entry }
import ../../src/newcomers { Newcomer }
import ../../src/people
import ../../src/students { Contact }
import ./layout { Shell }
import ./newcomer_search { SearchForm, SearchList }
import ./parts { PhoneLink }

table Say                                  | text: Literal? {
  title                                    | `Newcomers`
  introduction                             | `These people have replied online. Each reply counts once you've found its author on the list, so that nobody is counted twice.`
  nobody                                   | `Nobody is waiting to be matched.`
  likely                                   | `They may be on the list as:`
  same_person                              | `Same person`
  match_one(newcomer: Text, student: Text) | `{newcomer} is {student}`
  has_account                              | `Already has an account`
  add                                      | `Add to the list`
  add_one(name: Text)                      | `Add {name} to the list`
  add_question(name: Text)                 | `Add {name} as someone else?`
  add_detail(students: Text)               | `The list already has: {students}. A family may share a phone, but if this is the same person, they'd be counted twice.`
  add_anyway                               | `Add as someone else`
  go_back                                  | `Go back`
  turn_away                                | `Not a former student`
  disable_question(name: Text)             | `Disable the account of {name}?`
  disable_detail                           | `Their reply won't count. You can enable the account again under Accounts.`
  disable                                  | `Disable`
}

Say is translated

view NewcomersScreen() at "/newcomers" in Shell {
  live me = await Server.account.me()
  live matching = await Server.newcomers.list()
  live search_list = SearchList(@matching.unmatched)

  <title>{say(:title)}</title>
  <main class="flow narrow">
    <hgroup><h1>{say(:title)}</h1><p>{say(:introduction)}</p></hgroup>
    if @matching.newcomers.is_empty() { <p class="empty">{say(:nobody)}</p> }
    for newcomer in @matching.newcomers {
      <div class="card stack newcomer">
        <hgroup>
          <h2>{newcomer.contact.name}</h2>
          <p><PhoneLink phone={newcomer.contact.phone}/></p>
        </hgroup>
        if not newcomer.likely.is_empty() { <LookAlikes newcomer={newcomer}/> }
        <SearchForm account_id={newcomer.account_id} list={@search_list}/>
        <div class="row">
          <button
            aria-label={say(:add_one(newcomer.contact.name))}
            on.click={await add_to_list(newcomer)}
          >
            {say(:add)}
          </button>
          if @me.role is :director { <TurnAwayButton newcomer={newcomer}/> }
        </div>
      </div>
    }
  </main>
}

view LookAlikes(newcomer: Newcomer) {
  <p class="muted">{say(:likely)}</p>
  <ul class="list likely">
    for student in newcomer.likely {
      <li>
        <div>{student.contact.name}<small>{student.contact.phone}</small></div>
        if student.has_account {
          <span class="badge warning">{say(:has_account)}</span>
        } else {
          <button
            class="primary"
            aria-label={say(:match_one(newcomer.contact.name, student.contact.name))}
            on.click={await Server.newcomers.match_to(newcomer.account_id, student.id)}
          >
            {say(:same_person)}
          </button>
        }
      </li>
    }
  </ul>
}

fn name_and_number(student: Entry) -> Text {
  Contact { name, phone } = student.contact
  if phone.is_blank() { name } else { "{name}, {phone}" }
}

// The server is told just who was named, so it refuses if another appears while they're asked.
// There's nothing to ask about someone who is already listed, since it refuses them anyway.
fn add_to_list(newcomer: Newcomer) {
  named: List<Entry> = if newcomer.is_listed { [] } else { copy newcomer.likely }
  is_confirmed = named.is_empty()
    or await dialog.confirm(
      say(:add_question(newcomer.contact.name)),
      detail: say(:add_detail(named.map(name_and_number).join("; "))),
      accept: say(:add_anyway),
      decline: say(:go_back),
    )

  if is_confirmed {
    await Server.newcomers.add_to_list(newcomer.account_id, named.map(it => it.id))
  }
}

view TurnAwayButton(newcomer: Newcomer) {
  <button
    class="ghost end"
    on.click={
      question = say(:disable_question(newcomer.contact.name))
      if await dialog.confirm(
        question,
        detail: say(:disable_detail),
        accept: say(:disable),
        is_destructive: true,
      ) {
        await Server.people.set_disabled(newcomer.account_id, true)
      }
    }
  >
    {say(:turn_away)}
  </button>
}

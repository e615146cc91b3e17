// Searching the list for a newcomer's entry, and matching them to it.
import calls
import messages
import text_search
import unicode
import widgets/combobox
import ../../src/newcomers { Unmatched }

table Say      | text: Literal? {
  search       | `Search the list`
  more         | `There are more. Type more of the name, or the number.`
  choose       | `Choose one of the options.`
  match_chosen | `Match`
}

Say is translated

const max_options = 20

// The entries that can be matched, in the order that they're offered.
pub type SearchList { entries: List<Unmatched> }

// More typing can narrow a search to a long name, but not to a short one, so those come first.
pub fn SearchList.new(unmatched: [Unmatched]) -> SearchList {
  SearchList { entries: unmatched.sorted_by(it => (it.contact.name.size, it.contact.phone.size)) }
}

// Every newcomer has a search of their own, so this stops as soon as it has one too many.
fn SearchList.first_matches(self, typed: Str) -> List<combobox.Option> {
  words = unicode.words(typed).map(word => text_search.fold(word))
  var found = List<combobox.Option>()
  for entry in @entries {
    label: Text = "{entry.contact.name} {entry.contact.phone}"
    folded = text_search.fold(label)
    if words.all(word => folded.contains(word)) {
      found.push(combobox.Option { value: entry.id, label })
    }

    if found.size > max_options { break }
  }

  found
}

// SearchableSelect has no place in its list to say that there are more, and the list would cover
// anything beside the field.
pub view SearchForm(account_id: Str, list: SearchList) {
  var typed = ""
  var picked: Text? = none
  live found = list.first_matches(@typed)

  fn match_chosen() {
    chosen = @found.first_where(it => it.value == @picked or it.label == @typed.trim())
      else fail calls.invalid(say(:choose), field: "search")

    // allow(unchecked-edit): The field starts blank, and a match only replaces an unused link.
    await Server.newcomers.match_to(account_id, chosen.value)
  }

  <form class="row" on.submit={await match_chosen()}>
    <div>
      <combobox.Combobox
        name="search"
        aria-label={say(:search)}
        placeholder={say(:search)}
        text={@typed}
        options={@found[..min(@found.size, max_options)]}
        on.input={(@typed, @picked) = (value, none)}
        on.pick={(@typed, @picked) = (value.label, value.value)}
        required
      >
        view heading(_, at) {
          if at == 0 and @found.size > max_options { <p class="muted more">{say(:more)}</p> }
        }
        view row(option) { {option.label} }
      </combobox.Combobox>
    </div>
    <button>{say(:match_chosen)}</button>
  </form>
}

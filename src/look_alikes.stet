// A look-alike is an entry that may be the same person as a newcomer. Staff are asked about each
// one, and decide. An entry that's surely the same person is a twin (twins.stet).
import calls
import ../share/phones
import ./state { Contact, State }
import ./twins { plain_name }

// ## What a look-alike is

// The rule for two contacts. The code goes by `likenesses`, which can be looked up.
pub spec fn are_alike(a: Contact, b: Contact) -> Bool {
  have_numbers = not a.phone.is_blank() and not b.phone.is_blank()
  first_and_last(a.name) == first_and_last(b.name)
    or (have_numbers and phones.local_part(a.phone) == phones.local_part(b.phone))
}

// People often leave out their middle names.
fn first_and_last(name: Str) -> Text {
  plain = plain_name(name)
  words = plain.words().list()
  "{words.first() else ""} {words.last() else ""}"
}

// Two contacts look alike if they share one of these.
type Likeness = name(Text) | phone(Text)

fn likenesses(contact: Contact) -> List<Likeness> {
  name = Likeness.name(first_and_last(contact.name))
  if contact.phone.is_blank() { [name] } else { [name, :phone(phones.local_part(contact.phone))] }
}

fn share_a_likeness(a: Contact, b: Contact) -> Bool {
  claim result == are_alike(a, b)

  theirs = likenesses(b)
  likenesses(a).any(it => theirs.has(it))
}

// ## Showing them

// An entry as Newcomers shows it, with the number to ring. One that has an account can't be
// matched.
pub data Entry { key id: Text, contact: Contact, has_account: Bool }

// Finds the look-alikes of many newcomers, in one pass over the list.
pub type Index { entries: [Entry], positions: Map<Likeness, List<Int>> }

pub fn Index.new(entries: [Entry]) -> Index {
  var positions = Map<Likeness, List<Int>>()
  for at, entry in entries {
    for likeness in likenesses(entry.contact) { positions.get_or_insert(likeness, []).push(at) }
  }

  Index { entries, positions }
}

// They come once each, in the list's order.
pub fn Index.look_alikes_of(self, contact: Contact) -> List<Entry> {
  found = likenesses(contact).flat_map(it => @positions.get(it) else [])
  Set.of(found.sorted()).map(at => copy @entries[at])
}

// ## Adding past them

// `shown` has the ids of the entries that staff were asked about.
pub fn check_all_shown(db: State, contact: Contact, shown: [Text]) {
  if not ids_for(db, contact).all(id => shown.has(id)) {
    fail calls.invalid(
      "Someone who looks like them has just appeared on the list. Please check, and try again."
    )
  }
}

fn ids_for(db: State, contact: Contact) -> List<Text> {
  claim every id: Text {
    result.has(id)
      == (db.students.row(id) is some(student) and are_alike(db.how_to_reach(id, student), contact))
  }

  db.students.all().keys().filter(id => {
    db.students.get(id) is some(student) and share_a_likeness(db.how_to_reach(id, student), contact)
  })
}

// Twins are two entries with the same name and number. They'd be one person who is counted twice.
import calls
import text_search
import ../share/phones { Phone }
import ./state { Contact, State, Student }

// ## What twins are

// A name without its capitals, its accents or any extra spaces.
pub fn plain_name(name: Str) -> Text { text_search.fold(name).words().list().join(" ") }

// An entry's name with its own number, which the store keeps unique. A family may share a phone, so
// the number isn't enough by itself.
pub fn identity(contact: Contact) -> Text {
  "{phones.local_part(contact.phone)} {plain_name(contact.name)}"
}

// An entry goes by its name with its own number, even a blank one, and with its account's.
pub fn goes_by(db: State, student: Student, contact: Contact) -> Bool {
  number = phones.local_part(contact.phone)
  plain_name(student.contact.name) == plain_name(contact.name)
    and (phones.local_part(student.contact.phone) == number
      or (db.account_phone(student) is some(phone) and phones.local_part(phone) == number))
}

spec fn are_twins(db: State, a: Student, b: Student) -> Bool {
  goes_by(db, b, a.contact)
    or (db.account_phone(a) is some(phone) and goes_by(db, b, Contact { ..a.contact, phone }))
}

// Whether `student` has a twin in `db` that the entry `id` didn't have in `before`.
pub fn has_new_twin(db: State, before: State, id: Text, student: Student) -> Bool {
  claim result == any other: Text {
    other != id
      and db.students.row(other) is some(twin)
      and are_twins(db, student, twin)
      and not (before.students.row(id) is some(was)
        and before.students.row(other) is some(earlier)
        and are_twins(before, was, earlier))
  }

  earlier = if before.students.get(id) is some(was) { ids_for(before, was) } else { [] }
  ids_for(db, student).any(other => other != id and not earlier.has(other))
}

// ## Keeping them off the list

// Whether a new entry would have a twin.
pub fn is_listed(db: State, student: Student) -> Bool { not ids_for(db, student).is_empty() }

pub fn check_addition(db: State, student: Student) {
  if is_listed(db, student) { fail already_listed() }
}

// `edited` is about to be saved as the entry `id`. Twins that an earlier release saved can still be
// edited, but not so that both have the same identity.
pub fn check_edit(db: State, id: Text, edited: Student) {
  holder = db.students.find(it => it.identity, identity(edited.contact))?.0 else id
  if holder != id or has_new_twin(db, db, id, edited) { fail already_listed() }
}

// A match gives the entry `id` an account, and so also that account's number.
pub fn check_match(db: State, id: Text, matched: Student) {
  if has_new_twin(db, db, id, matched) {
    fail calls.invalid(
      "Another entry has that name and this person's number. They'd be listed twice."
    )
  }
}

fn already_listed() -> calls.CallError {
  calls.invalid("Someone with that name and number is already on the list.")
}

// ## Looking them up

// The ids of an entry's twins. If it's on the list already, those include its own.
fn ids_for(db: State, student: Student) -> List<Text> {
  claim every id: Text {
    result.has(id) == (db.students.row(id) is some(other) and are_twins(db, student, other))
  }

  own = listed_as(db, student.contact)
  phone = db.account_phone(student) else return own
  own + listed_as(db, Contact { ..student.contact, phone })
}

// The ids of the entries that go by this name and number. It uses the indexes, since a pasted list
// asks for each of its lines.
fn listed_as(db: State, contact: Contact) -> List<Text> {
  claim every id: Text {
    result.has(id) == (db.students.row(id) is some(student) and goes_by(db, student, contact))
  }

  candidates_for(db, contact)
    .filter(id => db.students.get(id) is some(student) and goes_by(db, student, contact))
}

// Many people may share a name, or a number, so this looks among whichever are fewer.
fn candidates_for(db: State, contact: Contact) -> List<Text> {
  claim every id: Text {
    if db.students.row(id) is some(student) and goes_by(db, student, contact) { result.has(id) }
  }

  (name, number) = (plain_name(contact.name), phones.local_part(contact.phone))
  if db.students.count_by(it => it.name, name) <= db.phones.count_by(it => it.local_part, number) {
    return db.students.all_with_key(it => it.name, name).keys()
  }

  var ids = db.students.all_with_key(it => it.identity, identity(contact)).keys()
  ids.append(matched_to(db, accounts_with(db, contact.phone)))
  ids
}

fn accounts_with(db: State, number: Phone) -> List<Text> {
  claim every id: Text {
    if db.phones.row(id) is some(phone)
        and not phone.is_blank()
        and phones.local_part(phone) == phones.local_part(number) {
      result.has(id)
    }
  }

  db.phones.all_with_key(it => it.local_part, phones.local_part(number)).keys()
}

fn matched_to(db: State, account_ids: [Text]) -> List<Text> {
  claim every id: Text {
    if db.students.row(id)?.account_id is some(account_id) and account_ids.has(account_id) {
      result.has(id)
    }
  }

  var ids = List<Text>()
  for account_id in account_ids {
    ids.append(db.students.all_with_key(it => it.account, account_id).keys())
  }

  ids
}

// Twins are two entries with the same name and number. They'd be one person who is counted twice.
import ../share/phones { Phone }
import ./state { Contact, State, Student, plain_name }

// An entry goes by its name with its own number, even a blank one, and with its account's.
pub fn goes_by(db: State, student: Student, contact: Contact) -> Bool {
  number = phones.local_part(contact.phone)
  plain_name(student.contact.name) == plain_name(contact.name)
    and (phones.local_part(student.contact.phone) == number
      or (db.account_phone(student) is some(phone) and phones.local_part(phone) == number))
}

spec fn are_twins(db: State, a: Student, b: Student) -> Bool {
  goes_by(db, b, a.contact)
    or (db.account_phone(a) is some(phone) and goes_by(db, b, Contact { ..a.contact, phone }))
}

// The ids of an entry's twins. If it's on the list already, those include its own.
pub fn ids_for(db: State, student: Student) -> List<Text> {
  claim every id: Text {
    result.has(id) == (db.students.row(id) is some(other) and are_twins(db, student, other))
  }

  own = listed_as(db, student.contact)
  phone = db.account_phone(student) else return own
  own + listed_as(db, Contact { ..student.contact, phone })
}

// Whether `student` has a twin in `db` that the entry `id` didn't have in `before`.
pub fn has_new_twin(db: State, before: State, id: Text, student: Student) -> Bool {
  claim result == any other: Text {
    other != id
      and db.students.row(other) is some(twin)
      and are_twins(db, student, twin)
      and not (before.students.row(id) is some(was)
        and before.students.row(other) is some(earlier)
        and are_twins(before, was, earlier))
  }

  earlier = if before.students.get(id) is some(was) { ids_for(before, was) } else { [] }
  ids_for(db, student).any(other => other != id and not earlier.has(other))
}

// Whether saving `student` as the entry `id` would give it a twin that it doesn't have yet.
pub fn would_gain_one(db: State, id: Text, student: Student) -> Bool {
  has_new_twin(db, db, id, student)
}

// ## Looking them up

// The ids of the entries that go by this name and number. It uses the indexes, since a pasted list
// asks for each of its lines.
fn listed_as(db: State, contact: Contact) -> List<Text> {
  claim every id: Text {
    result.has(id) == (db.students.row(id) is some(student) and goes_by(db, student, contact))
  }

  candidates_for(db, contact)
    .filter(id => db.students.get(id) is some(student) and goes_by(db, student, contact))
}

// Many people may share a name, or a number, so this looks among whichever are fewer.
fn candidates_for(db: State, contact: Contact) -> List<Text> {
  claim every id: Text {
    if db.students.row(id) is some(student) and goes_by(db, student, contact) { result.has(id) }
  }

  (name, number) = (plain_name(contact.name), phones.local_part(contact.phone))
  if db.students.count_by(it => it.name, name) <= db.phones.count_by(it => it.local_part, number) {
    return db.students.all_with_key(it => it.name, name).keys()
  }

  var ids = db.students.all_with_key(it => it.identity, contact.identity()).keys()
  ids.append(matched_to(db, accounts_with(db, contact.phone)))
  ids
}

fn accounts_with(db: State, number: Phone) -> List<Text> {
  claim every id: Text {
    if db.phones.row(id) is some(phone)
        and not phone.is_blank()
        and phones.local_part(phone) == phones.local_part(number) {
      result.has(id)
    }
  }

  db.phones.all_with_key(it => it.local_part, phones.local_part(number)).keys()
}

fn matched_to(db: State, account_ids: [Text]) -> List<Text> {
  claim every id: Text {
    if db.students.row(id)?.account_id is some(account_id) and account_ids.has(account_id) {
      result.has(id)
    }
  }

  var ids = List<Text>()
  for account_id in account_ids {
    ids.append(db.students.all_with_key(it => it.account, account_id).keys())
  }

  ids
}

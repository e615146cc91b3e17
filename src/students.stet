// The school's list of former students, which volunteers and the director keep.
import calls { Edit, Seen }
import server/backend { Now, Staff, Tx }
import ../share/phones { Phone }
import ./access
import ./account
import ./pasted_list
import ./state { State, Student }
import ./twins

pub type Contact = state.Contact

pub type Status =
  | not_called
  | try_again
  | on_a_call
  | link_sent
  | wrong_number
  | declined
  | replied_by_phone
  | replied_online

pub data Account { id: Text, name: Text }
pub data LastCall { by: Text, at: Moment }

pub data Listed {
  key id: Text,
  contact: Contact,
  phone: Phone,  // The number to ring, which may be their account's.
  status: Status,
  has_deleted: Bool,  // They show as having declined, and staff can't change that.
  last_call: LastCall?,
  account: Account?,
}

fn Listed.new(db: State, id: Str, student: Student, now: Moment) -> Listed {
  Listed {
    id,
    contact: student.contact,
    phone: db.how_to_reach(id, student).phone,
    status: status_of(db, id, student, now),
    has_deleted: db.deletions.has(id),
    last_call: last_call_of(db, id, student),
    account: student.account_id.map(it => Account { id: it, name: account.name_of(db, it) }),
  }
}

// A deletion is shown in place of whatever staff noted before it.
fn last_call_of(db: State, id: Str, student: Student) -> LastCall? {
  if db.deletions.get(id) is some(at) and student.account_id is some(account_id) {
    return LastCall { by: account.name_of(db, account_id), at }
  }

  db.attempts.get(id).map(it => LastCall { by: account.name_of(db, it.caller_id), at: it.at })
}

pub fn status_of(db: State, id: Str, student: Student, now: Moment) -> Status {
  if db.has_replied(student) { return :replied_online }
  if db.phone_replies.has(id) { return :replied_by_phone }
  if db.deletions.has(id) { return :declined }
  attempt = db.attempts.get(id) else return :not_called
  if attempt.is_due_again(now) { return :try_again }
  match attempt.outcome {
    :calling => :on_a_call
    :no_answer => :try_again
    :link_sent => :link_sent
    :wrong_number => :wrong_number
    :declined => :declined
  }
}

export query list(_: Staff, db: State, now: Now) -> List<Listed> {
  db.students.all().to_list().map(((id, student)) => Listed(db, id, student, now))
}

export query one(_: Staff, db: State, now: Now, id: Text) -> Listed {
  Listed(db, id, find(db, id), now)
}

pub fn find(db: State, id: Str) -> Student {
  db.students.get(id) else fail calls.not_found("That student is no longer on the list.")
}

pub fn check_not_replied(db: State, student: Student) {
  if db.has_replied(student) {
    fail calls.forbidden("This student has replied themselves, so that can't be changed.")
  }
}

pub fn check_not_deleted(db: State, id: Str) {
  if db.deletions.has(id) {
    fail calls.forbidden("This student has deleted their reply, so that can't be changed.")
  }
}

pub data Added { added: Int = 0, already_listed: Int = 0 }

export mutation add(_: Staff, edit db: State, edit tx: Tx, lines: Text) -> Added {
  var counts = Added {}
  for contact in pasted_list.contacts(lines) {
    // A pasted list matches nobody.
    invariant every id: Text {
      db.students.row(id)?.account_id == (old db).students.row(id)?.account_id
    }

    // Nobody else goes by a name and number that it has added.
    invariant every id: Text {
      if db.students.row(id) is some(added) and (old db).students.row(id) != added {
        added.account_id is none and every other: Text {
          if db.students.row(other) is some(listed) and twins.goes_by(db, listed, added.contact) {
            other == id
          }
        }
      }
    }

    student = Student { contact }
    if twins.is_listed(db, student) {
      counts.already_listed += 1
    } else {
      db.students.insert(tx.new_id(), student)
      counts.added += 1
    }
  }

  counts
}

export mutation correct(
  _: Staff,
  edit db: State,
  edit tx: Tx,
  id: Text,
  change: Edit<Contact>,
) -> Contact {
  student = find(db, id)
  if not access.is_director(tx.role) { check_not_replied(db, student) }
  contact = change.over(student.contact)
  corrected = Student { ..student, contact }
  twins.check_edit(db, id, corrected)
  db.students.put(id, corrected)
  is_new_number = phones.digits(contact.phone) != phones.digits(student.contact.phone)
  if is_new_number and db.attempts.get(id)?.outcome == :wrong_number { db.attempts.remove(id) }
  contact
}

export mutation remove(_: Staff, edit db: State, edit tx: Tx, seen: Seen<Listed>) {
  access.check_director(tx.role)
  id = seen.value.id
  seen.check_unchanged(Listed(db, id, find(db, id), tx.now))
  db.students.remove(id)
  db.attempts.remove(id)
  db.phone_replies.remove(id)
  db.deletions.remove(id)
}

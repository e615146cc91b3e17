// Who may see and do what. Queries and mutations ask these functions, and don't test the caller
// themselves.
import calls
import server/backend { Staff, User }
import server/private_rows
import ./roles { Role }
import ./state { Contact, Reply, State }

pub fn is_director(rank: Int) -> Bool { rank >= Role.director.rank() }

// A mutation passes `tx.role`, which is the rank that the store's rules go by.
pub fn check_director(rank: Int) {
  claim succeeds == (rank >= Role.director.rank())

  if not is_director(rank) { fail calls.forbidden("Only the director can do that.") }
}

// A student's own reply, or else the one that a volunteer recorded for them.
pub fn my_reply(db: State, user: User) -> Reply? {
  // It only opens a reply of the user's own account, or of the entry that's matched to it.
  claim before private_rows.read_as(owner) {
    owner == user.id or db.students.row(owner)?.account_id == user.id
  }

  if db.own_replies.get(user.id) is some(own) { return own.read(private_rows.read_as(user.id)) }
  student_id = try db.entry_of(user.id)
  recorded = try db.phone_replies.get(student_id)
  recorded.read(private_rows.read_as(student_id))
}

// Staff may read what was said in a call, until the student's own reply takes its place.
pub fn phone_reply(db: State, _: Staff, student_id: Str) -> Reply? {
  if db.has_replied(try db.students.get(student_id)) { return none }
  stored = try db.phone_replies.get(student_id)
  stored.read(private_rows.read_as(student_id))
}

pub data Respondent { student_id: Text, contact: Contact, reply: Reply }

// The replies that count. Each student on the list has at most one, and their own comes first.
pub fn respondents(db: State, staff: Staff) -> List<Respondent> {
  claim if succeeds { staff.role >= Role.director.rank() }

  check_director(staff.role)
  var found = List<Respondent>()
  for row in db.students.all() {
    (student_id, student) = (row.key(), row.value())
    own = if student.account_id is some(account_id) { db.own_replies.get(account_id) } else { none }
    stored = own else (db.phone_replies.get(student_id) else continue)
    reply = stored.read(private_rows.read_as(stored.owner)) else panic("its owner can read a row")
    found.push(Respondent { student_id, contact: student.contact, reply })
  }

  found
}

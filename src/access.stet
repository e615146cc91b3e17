// Who may see and do what. Queries and mutations ask these functions, and don't test the caller
// themselves.
import calls
import server/backend { Staff, User }
import server/private_rows
import ./roles { Role }
import ./state { Contact, Reply, State, Student }

pub fn is_director(rank: Int) -> Bool { rank >= Role.director.rank() }

// A mutation passes `tx.role`, which is the rank that the store's rules go by.
pub fn check_director(rank: Int) {
  claim succeeds == (rank >= Role.director.rank())

  if not is_director(rank) { fail calls.forbidden("Only the director can do that.") }
}

// ## Opening replies

// What the student with this account entered themselves.
pub spec fn entered_by(db: State, account_id: Str) -> Reply? {
  (try db.own_replies.row(account_id)).read(private_rows.read_as(account_id))
}

// What a volunteer recorded for this entry on the list.
pub spec fn recorded_for(db: State, student_id: Str) -> Reply? {
  (try db.phone_replies.row(student_id)).read(private_rows.read_as(student_id))
}

// A student's own reply, or else the one that a volunteer recorded for them.
pub fn my_reply(db: State, user: User) -> Reply? {
  // It only opens a reply of the user's own account, or of the entry that's matched to it.
  claim before private_rows.read_as(owner) {
    owner == user.id or db.students.row(owner)?.account_id == user.id
  }

  claim if db.own_replies.row(user.id) is not none {
    result == entered_by(db, user.id)
  } else if db.entry_of(user.id) is some(student_id) {
    result == recorded_for(db, student_id)
  } else {
    result is none
  }

  if db.own_replies.get(user.id) is some(own) { return own.read(private_rows.read_as(user.id)) }
  student_id = try db.entry_of(user.id)
  recorded = try db.phone_replies.get(student_id)
  recorded.read(private_rows.read_as(student_id))
}

// Staff may read what was said in a call, until the student's own reply takes its place.
pub fn phone_reply(db: State, _: Staff, student_id: Str) -> Reply? {
  spec may_read = db.students.row(student_id) is some(student) and not db.has_replied(student)

  // It opens only this entry's call, and never what a student entered.
  claim before private_rows.read_as(owner) { owner == student_id and may_read }
  claim result == if may_read { recorded_for(db, student_id) } else { none }

  if db.has_replied(try db.students.get(student_id)) { return none }
  stored = try db.phone_replies.get(student_id)
  stored.read(private_rows.read_as(student_id))
}

// ## The replies that count

// `is_own` says that the student entered the reply themselves.
pub data Respondent { student_id: Text, contact: Contact, reply: Reply, is_own: Bool }

// A student's own reply takes the place of one from a call.
spec fn respondent_for(db: State, student_id: Text, student: Student) -> Respondent? {
  own = if student.account_id is some(account_id) { entered_by(db, account_id) } else { none }
  reply = own else try recorded_for(db, student_id)
  Respondent {
    student_id,
    contact: db.how_to_reach(student_id, student),
    reply,
    is_own: db.has_replied(student),
  }
}

// One for each entry on the list that has a reply, and no others.
pub spec fn counted(db: State) -> List<Respondent> {
  db.students.entries().filter_map(((id, student)) => respondent_for(db, id, student))
}

pub fn respondents(db: State, staff: Staff) -> List<Respondent> {
  claim succeeds == (staff.role >= Role.director.rank())
  claim if succeeds { result == counted(db) }

  // No entry comes twice, and no call is counted for a student who has replied themselves.
  claim if succeeds {
    every later in 0..result.size {
      every earlier in 0..later { result[earlier].student_id != result[later].student_id }
    }
  }

  claim if succeeds {
    every found in result {
      if db.students.row(found.student_id)?.account_id is some(account_id)
          and entered_by(db, account_id) is some(own) {
        found.reply == own
      }
    }
  }

  // Nothing counts for a student who has deleted their reply.
  claim if succeeds and db.is_valid() {
    every found in result { db.deletions.row(found.student_id) is none }
  }

  check_director(staff.role)
  var found = List<Respondent>()
  for (student_id, student) in db.students.all().to_list() {
    (owner, stored) = if student.account_id is some(id) and db.own_replies.get(id) is some(own) {
      (id, own)
    } else {
      (student_id, db.phone_replies.get(student_id) else continue)
    }

    reply = stored.read(private_rows.read_as(owner)) else panic("a reply is saved under its owner")
    is_own = db.has_replied(student)
    found.push(Respondent {
      student_id,
      contact: db.how_to_reach(student_id, student),
      reply,
      is_own,
    })
  }

  found
}

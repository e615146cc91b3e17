// A student on the phone may prefer to reply online. The link that they're mailed opens an account
// that's already matched to their entry.
import calls
import server/backend { After, Staff, Tx }
import server/members
import server/password_reset
import ./account_mail
import ./roles
import ./state { database, Attempt, State, Student }
import ./students
import ./twins

// Checking the mail settings needs a port, which a transaction can't use. So this returns `After`,
// and Link's `save` is the transaction.
export mutation send(_: Staff, student_id: Text, email: Text) -> After<Link, ()> {
  account_mail.check_can_send()
  After(Link { student_id, email })
}

data Link { student_id: Text, email: Text }

Link is backend.Change {
  fn save(self, staff: Staff, edit db: State, edit tx: Tx) {
    student = students.find(db, @student_id)
    students.check_not_replied(db, student)
    make_room(edit db, edit tx, staff, @student_id, student)
    member = password_reset.invite(edit tx, @email, members.as_staff(staff), database)
    if db.entry_of(member.id) is not none {
      fail calls.invalid("Another student's link was sent to that address.", field: "email")
    }

    db.names.put(member.id, student.contact.name)
    give_account(edit db, @student_id, student, member.id)

    // Noting the link would put them back in the queue, once its pause was over.
    if db.attempts.get(@student_id)?.outcome is some(:declined | :wrong_number) { return }
    db.attempts.put(@student_id, Attempt { outcome: :link_sent, caller_id: tx.user_id, at: tx.now })
  }
}

// Whether an entry has no account, or only a link that nobody has followed. Once the director has
// disabled that link's account or given it a role, it's theirs to withdraw.
pub fn is_unclaimed(accounts: members.Members, student: Student) -> Bool {
  account_id = student.account_id else return true
  accounts.get(account_id) is some(member)
    and member.invited
    and not member.disabled
    and roles.with_rank(member.role) is :student
}

// Call this before `give_account`. An unused link may have gone to the wrong address,
// so it mustn't go on working.
pub fn make_room(edit db: State, edit tx: Tx, staff: Staff, id: Str, student: Student) {
  // Nobody can reply or delete without following their link, but a proof can't see that.
  if db.has_replied(student) or db.deletions.has(id) or not is_unclaimed(tx.members, student) {
    fail calls.invalid("That student already has an account.")
  }

  earlier = student.account_id else return
  members.withdraw_invitation(edit tx, earlier, members.as_staff(staff), database)
  db.names.remove(earlier)
}

pub fn give_account(edit db: State, id: Str, student: Student, account_id: Text) {
  matched = Student { ..student, account_id }
  twins.check_match(db, id, matched)
  db.students.put(id, matched)
}

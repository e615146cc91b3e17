// A student's own reply. Nothing here takes a student's id, so there's no way to ask for another's.
import calls { Edit, Seen }
import server/backend { Tx, User }
import server/private_rows { Private }
import ../share/survey { Answers }
import ./access
import ./questions { Question, Sheet }
import ./state { State }

pub data MyReply { sheet: Sheet, saved_at: Moment?, is_from_call: Bool, is_matched: Bool }

export query get(user: User, db: State) -> MyReply {
  claim succeeds and result.sheet.answers == access.my_reply(db, user)?.answers
  claim if succeeds and result.sheet.answers is not none { result.sheet.is_open }

  reply = access.my_reply(db, user)
  MyReply {
    sheet: Sheet(db, reply),
    saved_at: reply?.at,
    is_from_call: reply is not none and not db.own_replies.has(user.id),
    is_matched: db.entry_of(user.id) is not none,
  }
}

export mutation save(
  user: User,
  edit db: State,
  edit tx: Tx,
  seen: Seen<List<Question>>,
  change: Edit<Answers?>,
) -> Answers? {
  claim succeeds == questions.may_be_saved(old db, access.my_reply(old db, user), seen, change)
  claim if succeeds {
    access.entered_by(db, tx.user_id) is some(saved)
      and questions.holds_what_was_sent(saved, access.my_reply(old db, user), change)
  }

  reply = questions.next_reply(db, tx, access.my_reply(db, user), seen, change)
  db.own_replies.put(tx.user_id, Private(tx.user_id, reply))
  if db.entry_of(tx.user_id) is some(student_id) { db.deletions.remove(student_id) }
  reply.answers
}

export mutation delete(user: User, edit db: State, edit tx: Tx, seen: Seen<Answers?>) {
  // Whatever is on the survey, a student can delete the reply that they're shown.
  claim succeeds == (seen.value == access.my_reply(old db, user)?.answers)
  claim if succeeds and user.id == tx.user_id { access.my_reply(db, user) is none }
  claim if succeeds and db.entry_of(tx.user_id) is some(id) { db.deletions.row(id) is not none }

  seen.check_unchanged(access.my_reply(db, user)?.answers)
  db.own_replies.remove(tx.user_id)

  // An earlier call's answers mustn't count in its place, and nobody should ring to ask again.
  student_id = db.entry_of(tx.user_id) else return
  db.phone_replies.remove(student_id)
  db.deletions.put(student_id, tx.now)
}

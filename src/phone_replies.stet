// Replies that a volunteer records during a call.
import calls { Edit, Seen }
import server/backend { Staff, Tx }
import server/private_rows { Private }
import ../share/survey { Answers }
import ./access
import ./account
import ./questions { Question, Sheet }
import ./state { State }
import ./students

pub data Recorded { by: Text, at: Moment }
pub data PhoneReply { sheet: Sheet, recorded: Recorded? }

export query get(staff: Staff, db: State, student_id: Text) -> PhoneReply {
  _ = students.find(db, student_id)
  reply = access.phone_reply(db, staff, student_id)
  recorded = reply.map(it => Recorded { by: account.name_of(db, it.author_id), at: it.at })
  PhoneReply { sheet: Sheet(db, reply), recorded }
}

export mutation record(
  staff: Staff,
  edit db: State,
  edit tx: Tx,
  student_id: Text,
  seen: Seen<List<Question>>,
  change: Edit<Answers?>,
) -> Answers? {
  claim if succeeds {
    access.recorded_for(db, student_id) is some(saved)
      and questions.holds_what_was_sent(saved, access.recorded_for(old db, student_id), change)
      and db.phone_replies.differs_only_at((old db).phone_replies, student_id)
  }

  students.check_not_replied(db, students.find(db, student_id))
  students.check_not_deleted(db, student_id)
  reply = questions.next_reply(db, tx, access.phone_reply(db, staff, student_id), seen, change)
  db.phone_replies.put(student_id, Private(student_id, reply))
  reply.answers
}

// This is for answers that went under the wrong name, or that the student has taken back.
export mutation erase(staff: Staff, edit db: State, student_id: Text, seen: Seen<Answers?>) {
  students.check_not_replied(db, students.find(db, student_id))
  seen.check_unchanged(access.phone_reply(db, staff, student_id)?.answers)
  db.phone_replies.remove(student_id)
}

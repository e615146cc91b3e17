// The words under "Something else", which the director clears if they aren't an obstacle.
import calls { Seen }
import server/backend { Staff, Tx }
import server/private_rows { Private }
import ../share/survey { Answers }
import ./access { recorded_for }
import ./roles { Role }
import ./state { Reply, State }
import ./students

// Whether the reply that counts for an entry is a call's, and has just these words.
spec fn has_words_from_call(db: State, student_id: Str, words: Str) -> Bool {
  db.students.row(student_id) is some(student)
    and not db.has_replied(student)
    and recorded_for(db, student_id)?.answers.other == words
}

// Only a call's words can be cleared, since nobody but the student changes a reply that they
// entered. `seen` has just the words, so a change to the ticks doesn't stop it.
export mutation clear(
  staff: Staff,
  edit db: State,
  edit tx: Tx,
  student_id: Text,
  seen: Seen<Text>,
) {
  claim succeeds
    == (tx.role >= Role.director.rank() and has_words_from_call(old db, student_id, seen.value))

  // The reply loses its words, and nothing else.
  claim if succeeds {
    recorded_for(old db, student_id) is some(was)
      and recorded_for(db, student_id) is some(now)
      and now.answers.other.is_empty()
      and now.answers.ticked == was.answers.ticked
      and (now.asked, now.author_id, now.at) == (was.asked, was.author_id, was.at)
  }

  // The harm to avoid is changing anyone else's reply, or one that a student entered.
  claim db.phone_replies.differs_only_at((old db).phone_replies, student_id)
  claim identical(db, State { ..old db, phone_replies: db.phone_replies })

  access.check_director(tx.role)
  students.check_not_replied(db, students.find(db, student_id))
  reply = access.phone_reply(db, staff, student_id)
    else fail calls.not_found("That reply is gone, so there's nothing to clear.")
  seen.check_unchanged(reply.answers.other)
  cleared = Reply { ..reply, answers: Answers { ..reply.answers, other: "" } }
  db.phone_replies.put(student_id, Private(student_id, cleared))
}

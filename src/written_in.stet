// The words under "Something else", which the director clears if they aren't an obstacle.
import calls { Seen }
import server/backend { Staff, Tx }
import server/private_rows { Private }
import ../share/survey { Answers }
import ./access
import ./state { Reply, State }
import ./students

// Only a call's words can be cleared, since nobody but the student changes a reply that they
// entered. `seen` has just the words, so a change to the ticks doesn't stop it.
export mutation clear(
  staff: Staff,
  edit db: State,
  edit tx: Tx,
  student_id: Text,
  seen: Seen<Text>,
) {
  access.check_director(tx.role)
  students.check_not_replied(db, students.find(db, student_id))
  reply = access.phone_reply(db, staff, student_id)
    else fail calls.not_found("That reply is gone, so there's nothing to clear.")
  seen.check_unchanged(reply.answers.other)
  cleared = Reply { ..reply, answers: Answers { ..reply.answers, other: "" } }
  db.phone_replies.put(student_id, Private(student_id, cleared))
}

// Hands out the students to call, so that volunteers who work at the same time don't ring the same
// person.
import calls { Seen }
import server/backend { Staff, Tx }
import ./state { Attempt, CallOutcome, State, Student }
import ./students { Status }

// Returns the student's id. A volunteer who is partway through a call gets that student again.
export mutation next(_: Staff, edit db: State, edit tx: Tx) -> Text {
  claim if succeeds { db.deletions.row(result) is none }

  var queue = List<(Int, Moment, Text)>()
  for row in db.students.all() {
    if not needs_call(db, row.key(), row.value()) { continue }
    (priority, since) = place_in_queue(db.attempts.get(row.key()), tx.user_id, tx.now) else continue
    queue.push((priority, since, row.key()))
  }

  (_, _, id) = queue.min() else fail calls.invalid("There's nobody to call right now. Thank you!")
  db.attempts.put(id, Attempt { outcome: :calling, caller_id: tx.user_id, at: tx.now })
  id
}

fn needs_call(db: State, id: Str, student: Student) -> Bool {
  not student.contact.phone.is_blank()
    and not db.has_replied(student)
    and not db.phone_replies.has(id)
    and not db.deletions.has(id)
}

// Lower places are called first. It's none for someone who shouldn't be called now.
fn place_in_queue(last: Attempt?, caller_id: Str, now: Moment) -> (Int, Moment)? {
  // Nobody is handed out during someone else's call, or after saying that they won't take part.
  claim if last is some(it) and it.outcome is :declined { result is none }
  claim if last is some(it)
      and it.outcome is :calling
      and it.caller_id != caller_id
      and now < it.at + 20m {
    result is none
  }

  attempt = last else return (1, Moment.epoch())
  if attempt.outcome is :calling and attempt.caller_id == caller_id { return (0, attempt.at) }
  if attempt.is_due_again(now) { (2, attempt.at) } else { none }
}

pub type Miss = no_answer | wrong_number | declined

table outcome_of(miss: Miss) -> CallOutcome {
  :no_answer    => :no_answer
  :wrong_number => :wrong_number
  :declined     => :declined
}

// Notes a call that ended with no answers to record.
export mutation note_miss(
  _: Staff,
  edit db: State,
  edit tx: Tx,
  id: Text,
  seen: Seen<Status>,
  miss: Miss,
) {
  students.check_not_deleted(db, id)
  status = students.status_of(db, id, students.find(db, id), tx.now)
  if status is :replied_by_phone | :replied_online {
    fail calls.invalid("This student has already replied.")
  }

  seen.check_unchanged(status)
  db.attempts.put(id, Attempt { outcome: outcome_of(miss), caller_id: tx.user_id, at: tx.now })
}

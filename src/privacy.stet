// Proves that the screens which show a reply give away no other. Each function makes a call,
// changes a secret, and makes the call again. Nothing runs them: main.stet imports this file only
// so that they're proved.
import calls { Edit, Seen }
import server/backend { Now, Staff, Tx, User }
import server/private_rows { Private }
import ../share/survey { Answers }
import ./my_reply
import ./phone_replies
import ./questions { Question }
import ./state { Reply, State }
import ./students
import ./written_in

// A refusal could give a secret away too.
type Response<T, E> = replied(T) | refused(E)

fn response_to<T, E>(ask: fn() -> T fails E) -> Response<T, E> {
  :replied(ask() catch failure { return :refused(failure) })
}

// A student can't tell whether anyone else has entered a reply, or what it says.
pub fn a_student_sees_no_other_reply(
  edit db: State,
  user: User,
  account_id: Text,
  other: Private<Reply>?,
) -> ProofOnly<Bool> fails nothing {
  claim result

  if account_id == user.id { return proof_only(true) }
  before = response_to(() => my_reply.get(user, db))
  if other is some(reply) {
    db.own_replies.put(account_id, reply)
  } else {
    db.own_replies.remove(account_id)
  }

  after = response_to(() => my_reply.get(user, db))
  proof_only(identical(before, after))
}

// Nor whether anyone else's call was recorded, or what was said in it.
pub fn a_student_sees_no_other_call(
  edit db: State,
  user: User,
  student_id: Text,
  other: Private<Reply>?,
) -> ProofOnly<Bool> fails nothing {
  claim result

  if db.students.get(student_id)?.account_id == user.id { return proof_only(true) }
  before = response_to(() => my_reply.get(user, db))
  if other is some(reply) {
    db.phone_replies.put(student_id, reply)
  } else {
    db.phone_replies.remove(student_id)
  }

  after = response_to(() => my_reply.get(user, db))
  proof_only(identical(before, after))
}

// On a student's page, a volunteer can tell that they've replied, and nothing of what anyone
// entered.
pub fn a_volunteer_sees_nothing_entered(
  edit db: State,
  staff: Staff,
  now: Now,
  student_id: Text,
  account_id: Text,
  other: Private<Reply>,
) -> ProofOnly<Bool> fails nothing {
  claim result

  if not db.own_replies.has(account_id) { return proof_only(true) }
  before = (
    response_to(() => phone_replies.get(staff, db, student_id)),
    response_to(() => students.one(staff, db, now, student_id)),
  )
  db.own_replies.put(account_id, other)
  after = (
    response_to(() => phone_replies.get(staff, db, student_id)),
    response_to(() => students.one(staff, db, now, student_id)),
  )
  proof_only(identical(before, after))
}

// The same goes for the list of students.
pub fn the_list_shows_nothing_entered(
  edit db: State,
  staff: Staff,
  now: Now,
  account_id: Text,
  other: Private<Reply>,
) -> ProofOnly<Bool> fails nothing {
  claim result

  if not db.own_replies.has(account_id) { return proof_only(true) }
  before = response_to(() => students.list(staff, db, now))
  db.own_replies.put(account_id, other)
  after = response_to(() => students.list(staff, db, now))
  proof_only(identical(before, after))
}

// How a mutation would end, without keeping its edits.
fn dry_run<T, E>(
  db: State,
  tx: Tx,
  mutate: fn(edit State, edit Tx) -> T fails E,
) -> Response<T, E> {
  var draft = copy db, draft_tx = copy tx

  // allow(lost-edit): only the reply is wanted
  :replied(mutate(edit draft, edit draft_tx) catch failure { return :refused(failure) })
}

// Erasing a call takes a guess at its answers, which mustn't confirm what a student entered.
pub fn erasing_confirms_no_guess(
  edit db: State,
  tx: Tx,
  staff: Staff,
  student_id: Text,
  guess: Seen<Answers?>,
  account_id: Text,
  other: Private<Reply>,
) -> ProofOnly<Bool> fails nothing {
  claim result

  if not db.own_replies.has(account_id) { return proof_only(true) }
  before = dry_run(db, tx, (draft, _) => phone_replies.erase(staff, edit draft, student_id, guess))
  db.own_replies.put(account_id, other)
  after = dry_run(db, tx, (draft, _) => phone_replies.erase(staff, edit draft, student_id, guess))
  proof_only(identical(before, after))
}

// So does recording one.
pub fn recording_confirms_no_guess(
  edit db: State,
  tx: Tx,
  staff: Staff,
  student_id: Text,
  seen: Seen<List<Question>>,
  guess: Edit<Answers?>,
  account_id: Text,
  other: Private<Reply>,
) -> ProofOnly<Bool> fails nothing {
  claim result

  if not db.own_replies.has(account_id) { return proof_only(true) }
  before = dry_run(db, tx, (draft, draft_tx) => {
    phone_replies.record(staff, edit draft, edit draft_tx, student_id, seen, guess)
  })

  db.own_replies.put(account_id, other)
  after = dry_run(db, tx, (draft, draft_tx) => {
    phone_replies.record(staff, edit draft, edit draft_tx, student_id, seen, guess)
  })

  proof_only(identical(before, after))
}

// And so does clearing its words.
pub fn clearing_confirms_no_guess(
  edit db: State,
  tx: Tx,
  staff: Staff,
  student_id: Text,
  guess: Seen<Text>,
  account_id: Text,
  other: Private<Reply>,
) -> ProofOnly<Bool> fails nothing {
  claim result

  if not db.own_replies.has(account_id) { return proof_only(true) }
  before = dry_run(db, tx, (draft, draft_tx) => {
    written_in.clear(staff, edit draft, edit draft_tx, student_id, guess)
  })

  db.own_replies.put(account_id, other)
  after = dry_run(db, tx, (draft, draft_tx) => {
    written_in.clear(staff, edit draft, edit draft_tx, student_id, guess)
  })

  proof_only(identical(before, after))
}

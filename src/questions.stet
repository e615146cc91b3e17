// The survey's form, which a student and a volunteer fill in alike.
import calls { Edit, Seen }
import unicode
import server/backend { Tx }
import ../share/survey { Answers }
import ./state { Reply, State }

// `is_new` says that it wasn't on the survey when this person last answered.
pub data Question { key id: Text, name: Text, is_new: Bool }

// `answers` is none until there's a reply. `is_open` says that there's a reply to change, even one
// with no questions left, or that one may be started.
pub data Sheet { questions: List<Question>, answers: Answers?, is_open: Bool }

spec fn is_open(db: State, reply: Reply?) -> Bool {
  reply is not none or any (_, obstacle) in db.obstacles.entries() { obstacle.is_asked }
}

// An obstacle that has been taken off the survey stays on the sheets of those who ticked it, so
// that only they can untick it.
pub fn Sheet.new(db: State, reply: Reply?) -> Sheet {
  claim result.is_open == is_open(db, reply)

  var questions = List<Question>()
  for (id, obstacle) in db.obstacles.all().to_list() {
    is_ticked = reply is some(earlier) and earlier.answers.ticked.has(id)
    is_new = reply is some(earlier) and not earlier.covers(id)
    if obstacle.is_asked or is_ticked {
      questions.push(Question { id, name: obstacle.name, is_new })
    }
  }

  Sheet {
    is_open: reply is not none or not questions.is_empty(),
    questions,
    answers: reply?.answers,
  }
}

pub spec fn holds_what_was_sent(reply: Reply, earlier: Reply?, change: Edit<Answers?>) -> Bool {
  Answers { ticked, other } = reply.answers
  change.over(earlier?.answers) returns sent
    and (every id: Text { ticked.has(id) == (sent?.ticked.has(id) == true) })
    and (every at in 1..ticked.size { ticked[at - 1] < ticked[at] })
    and other == unicode.trim(sent?.other else "")
}

// An open sheet takes any answers from a form that's up to date.
pub spec fn may_be_saved(
  db: State,
  earlier: Reply?,
  seen: Seen<List<Question>>,
  change: Edit<Answers?>,
) -> Bool {
  seen.value == Sheet(db, earlier).questions
    and change.over(earlier?.answers) returns sent
    and (if sent is some(answers) {
      every id in answers.ticked { db.obstacles.row(id) is not none }
    })
    and is_open(db, earlier)
}

// Makes the reply that follows `earlier`. It's refused if the questions or the answers have changed
// since the form showed them.
pub fn next_reply(
  db: State,
  tx: Tx,
  earlier: Reply?,
  seen: Seen<List<Question>>,
  change: Edit<Answers?>,
) -> Reply {
  claim succeeds == may_be_saved(db, earlier, seen, change)

  // No tick is lost, added or doubled.
  claim if succeeds { holds_what_was_sent(result, earlier, change) }

  sheet = Sheet(db, earlier)
  seen.check_unchanged(sheet.questions)
  typed = change.over(sheet.answers) else Answers {}
  if not sheet.is_open { fail calls.invalid("The survey isn't open yet.") }
  if not typed.ticked.all(id => db.obstacles.has(id)) {
    fail calls.invalid("One of those obstacles isn't on the survey.")
  }

  // A tick is kept even if its obstacle was taken off while the form was open.
  ticked = db.obstacles.all().keys().filter(id => typed.ticked.has(id))
  answers = Answers { ticked, other: unicode.trim(typed.other) }
  asked = sheet.questions.map(question => question.id)
  Reply { answers, asked, author_id: tx.user_id, at: tx.now }
}

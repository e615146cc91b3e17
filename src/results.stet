// The replies themselves, for the director: who to call back, and what's left for everyone else.
import fields
import server/backend { Staff }
import ./access { Respondent }
import ./best_choice { Choice }
import ./plan
import ./planner
import ./state { Contact, State }

pub data Tally { key id: Text, obstacle: Text, ticked: Int, only_obstacle: Int, is_removed: Bool }

pub Tally is fields.Fields

// `remaining` names what they ticked that the plan doesn't remove.
pub data Outcome {
  key student_id: Text,
  contact: Contact,
  can_return: Bool,
  remaining: List<Text>,
  other: Text,
}

pub data Results { tallies: List<Tally>, outcomes: List<Outcome> }

export query get(staff: Staff, db: State) -> Results {
  Choice { respondents, menu, best, .. } = best_choice.work_out(db, staff)
  tallies = tallies_of(db, respondents, plan.proposal(db, menu, best))
  outcomes = respondents.map(respondent => {
    answers = respondent.reply.answers
    Outcome {
      student_id: respondent.student_id,
      contact: respondent.contact,
      can_return: planner.meets(best.chosen, planner.needs_of(answers, menu)),
      remaining: tallies
        .filter(it => answers.ticked.has(it.id) and not it.is_removed)
        .map(it => it.obstacle),
      other: answers.other,
    }
  })

  Results { tallies, outcomes }
}

// An obstacle that's off the survey is only listed while someone has it ticked.
fn tallies_of(db: State, respondents: [Respondent], best: plan.Proposal) -> List<Tally> {
  var tallies = List<Tally>()
  for row in db.obstacles.all() {
    (id, obstacle) = (row.key(), row.value())
    with_it = respondents.map(it => it.reply.answers).filter(answers => answers.ticked.has(id))
    if with_it.is_empty() and not obstacle.is_asked { continue }
    tallies.push(Tally {
      id,
      obstacle: obstacle.name,
      ticked: with_it.size,
      only_obstacle: with_it.count(
        answers => answers.ticked.size == 1 and answers.other.is_empty()
      ),
      is_removed: best.changes.any(change => change.id == id),
    })
  }

  tallies
}

// The replies themselves, for the director: who to call back, and what's left for everyone else.
part proofs/results

import fields
import server/backend { Staff }
import ../share/survey { Answers }
import ./access { Respondent, counted }
import ./best_choice { Choice, is_freed }
import ./plan { Proposal, ids_of }
import ./planner { Combination, Menu }
import ./roles { Role }
import ./state { Contact, State }

pub data Tally { key id: Text, obstacle: Text, ticked: Int, only_obstacle: Int, is_removed: Bool }

pub Tally is fields.Fields

// Where the plan leaves a student. `remaining` names what they ticked that it doesn't remove.
pub data Standing {
  key student_id: Text,
  contact: Contact,
  can_return: Bool,
  remaining: List<Text>,
  other: Text,
  has_ticks: Bool,
  is_own: Bool,  // They entered the reply themselves, so only they can change it.
}

// `outcomes` has a standing for each reply that counts.
pub data Results { tallies: List<Tally>, outcomes: List<Standing> }

// ## What the lists mean

spec fn is_standing_of(
  db: State,
  respondent: Respondent,
  removed: [Text],
  standing: Standing,
) -> Bool {
  answers = respondent.reply.answers
  standing.student_id == respondent.student_id
    and standing.contact == respondent.contact
    and standing.can_return == is_freed(answers, removed)
    and standing.other == answers.other
    and standing.has_ticks == (answers.ticked.size > 0)
    and standing.is_own == respondent.is_own
    and (every name in standing.remaining {
      any id in answers.ticked { not removed.has(id) and db.obstacles.row(id)?.name == name }
    })
    and every id in answers.ticked {
      if not removed.has(id) and db.obstacles.row(id) is some(saved) {
        standing.remaining.has(saved.name)
      }
    }
}

spec fn is_tally(db: State, removed: [Text], tally: Tally) -> Bool {
  db.obstacles.row(tally.id)?.name == tally.obstacle
    and tally.is_removed == removed.has(tally.id)
    and tally.ticked == counted(db).count(it => it.reply.answers.ticked.has(tally.id))
    and tally.only_obstacle
      == counted(db).count(it => it.reply.answers == Answers { ticked: [tally.id] })
}

// No obstacle that someone ticked is left out.
spec fn are_tallies(db: State, removed: [Text], tallies: [Tally]) -> Bool {
  (every tally in tallies { is_tally(db, removed, tally) })
    and every (id, _) in db.obstacles.entries() {
      if any it in counted(db) { it.reply.answers.ticked.has(id) } {
        any tally in tallies { tally.id == id }
      }
    }
}

spec fn are_results_of(db: State, best: Proposal, results: Results) -> Bool {
  results.outcomes.size == counted(db).size
    and (every at, standing in results.outcomes {
      is_standing_of(db, counted(db)[at], ids_of(best), standing)
    })
    and are_tallies(db, ids_of(best), results.tallies)
}

// ## Working them out

export query get(staff: Staff, db: State) -> Results {
  claim succeeds == (staff.role >= Role.director.rank())

  // These are the results of the very plan that the director is shown.
  claim if succeeds and plan.report(staff, db) returns report {
    are_results_of(db, report.best, result)
  }

  Choice { respondents, menu, best, .. } = best_choice.work_out(db, staff)
  shown = plan.proposal(db, menu, best)
  tallies = tallies_of(db, respondents, shown)
  standings = respondents.map(it => standing_of(it, menu, best.chosen, tallies))
  prove every at, standing in standings {
    is_standing_of(db, respondents[at], ids_of(shown), standing)
  } by {
    the_standing_is_right(db, respondents[at], menu, best.chosen, ids_of(shown), tallies)
  }

  Results { tallies, outcomes: standings }
}

// The harm to avoid is calling back more students, or fewer, than the plan says could return.
pub proof fn the_screens_agree(db: State, best: Proposal, results: Results) {
  require plan.is_best_for(db, best, db.budget.units), are_results_of(db, best, results)
  claim results.outcomes.count(it => it.can_return) == best.freed
}

fn standing_of(
  respondent: Respondent,
  menu: Menu,
  chosen: Combination,
  tallies: [Tally],
) -> Standing {
  answers = respondent.reply.answers
  Standing {
    student_id: respondent.student_id,
    contact: respondent.contact,
    can_return: planner.meets(chosen, planner.needs_of(answers, menu)),
    remaining: tallies
      .filter(it => answers.ticked.has(it.id) and not it.is_removed)
      .map(it => it.obstacle),
    other: answers.other,
    has_ticks: not answers.ticked.is_empty(),
    is_own: respondent.is_own,
  }
}

// An obstacle that's off the survey is only listed while someone has it ticked.
fn tallies_of(db: State, respondents: [Respondent], best: Proposal) -> List<Tally> {
  proved require respondents == counted(db)
  claim are_tallies(db, ids_of(best), result)

  var tallies = List<Tally>()
  for at, (id, obstacle) in db.obstacles.all().to_list() {
    invariant every tally in tallies { is_tally(db, ids_of(best), tally) }
    invariant every (earlier, _) in db.obstacles.entries()[..at] {
      if any it in counted(db) { it.reply.answers.ticked.has(earlier) } {
        any tally in tallies { tally.id == earlier }
      }
    }

    ticked = respondents.count(it => it.reply.answers.ticked.has(id))
    if ticked == 0 and not obstacle.is_asked { continue }
    tallies.push(Tally {
      id,
      obstacle: obstacle.name,
      ticked,
      only_obstacle: respondents.count(it => is_only(id, it.reply.answers)),
      is_removed: best.changes.any(change => change.id == id),
    })
  }

  tallies
}

fn is_only(id: Text, answers: Answers) -> Bool {
  claim result == (answers == Answers { ticked: [id] })

  answers.ticked.size == 1 and answers.ticked[0] == id and answers.other.is_empty()
}

// The students behind each head count in the plan, so that the director can hand out the passes.
import calls
import server/backend { Staff }
import ./access { counted }
import ./best_choice { Choice, is_paid_for }
import ./plan { Proposal, ids_of }
import ./planner
import ./roles { Role }
import ./state { Contact, State }

pub data Recipient { key id: Text, contact: Contact }

// `students` is empty if the change isn't in the plan.
pub data PaidFor { remedy: Text, students: List<Recipient> }

spec fn paid_for(db: State, best: Proposal, id: Text) -> List<Recipient> {
  counted(db)
    .filter(it => is_paid_for(it.reply.answers, ids_of(best), id))
    .map(it => Recipient { id: it.student_id, contact: it.contact })
}

// `id` is the obstacle's.
export query get(staff: Staff, db: State, id: Text) -> PaidFor {
  claim succeeds == (staff.role >= Role.director.rank() and db.obstacles.row(id) is not none)

  // It follows the very plan that the director is shown.
  claim if succeeds and plan.report(staff, db) returns report {
    result.students == paid_for(db, report.best, id)
  }

  Choice { respondents, menu, best, .. } = best_choice.work_out(db, staff)
  obstacle = db.obstacles.get(id) else fail calls.not_found("There's no such obstacle.")
  students = respondents
    .filter(it => {
      answers = it.reply.answers
      answers.ticked.has(id) and planner.meets(best.chosen, planner.needs_of(answers, menu))
    })
    .map(it => Recipient { id: it.student_id, contact: it.contact })
  PaidFor { remedy: obstacle.remedy, students }
}

// The harm to avoid is handing out more passes, or fewer, than the plan has paid for.
pub proof fn the_list_matches_the_head_count(db: State, best: Proposal, id: Text) {
  require plan.is_best_for(db, best, db.budget.units)
  claim every change in best.changes { paid_for(db, best, change.id).size == change.head_count }
  claim if not ids_of(best).has(id) { paid_for(db, best, id).is_empty() }

  prove every change in best.changes {
    paid_for(db, best, change.id).size == best_choice.head_count(db, ids_of(best), change.id)
  }
}

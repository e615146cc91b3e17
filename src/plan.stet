// What the director sees of the plan. It's worked out afresh from the replies each time, so it's
// never out of date.
import calls { Edit }
import server/backend { Staff, Tx }
import ../share/survey { Amount, Answers, Reais }
import ./access
import ./best_choice { Choice }
import ./planner { Menu, Plan }
import ./state { Obstacle, State }

pub data Change { key id: Text, remedy: Text, obstacle: Text, cost: Reais }
pub data Proposal { changes: List<Change>, cost: Reais, freed: Int }

// `gain` is how many more could return if this change were added to the plan, and `shortfall` is
// how far that would go over the budget.
pub data Addition { change: Change, gain: Int, shortfall: Reais }

pub data Report {
  budget: Amount,
  best: Proposal,
  additions: List<Addition>,
  other_budgets: List<Proposal>,
  replied: Int,
  already_free: Int,   // They ticked nothing.
  out_of_reach: Int,   // No budget would be enough for them.
  not_asked_all: Int,  // An obstacle has been added since they replied.
  unpriced: List<Text>,
}

export query report(staff: Staff, db: State) -> Report {
  Choice { respondents, replies, menu, best } = best_choice.work_out(db, staff)
  asked = db.obstacles.all_with_key(it => it.is_asked, true).to_map()
  Report {
    budget: db.budget,
    best: proposal(db, menu, best),
    additions: additions(db, replies, menu, best),
    other_budgets: planner.ladder(replies, menu).map(step => proposal(db, menu, step)),
    replied: replies.size,
    already_free: replies.count(answers => answers == Answers {}),
    out_of_reach: replies.count(answers => planner.needs_of(answers, menu) is none),
    not_asked_all: respondents.count(it => asked.any((id, _) => not it.reply.covers(id))),
    unpriced: asked.values().filter(it => it.cost is none).map(it => Text(it.name)),
  }
}

export mutation set_budget(_: Staff, edit db: State, edit tx: Tx, change: Edit<Amount>) -> Amount {
  access.check_director(tx.role)
  db.budget = change.over(db.budget)
  db.budget
}

pub fn proposal(db: State, menu: Menu, plan: Plan) -> Proposal {
  var changes = List<Change>()
  for position, change in menu {
    if planner.includes(plan.chosen, position) { changes.push(described(db, change)) }
  }

  Proposal { changes, cost: Reais.units(plan.cost), freed: plan.freed }
}

// Those that would help the most come first.
fn additions(db: State, replies: [Answers], menu: Menu, best: Plan) -> List<Addition> {
  var found = List<Addition>()
  for position, change in menu {
    if planner.includes(best.chosen, position) { continue }
    larger = planner.with_one_more(replies, menu, best.chosen, position)
    found.push(Addition {
      change: described(db, change),
      gain: larger.freed - best.freed,
      shortfall: Reais.units(max(0, larger.cost - db.budget.units)),
    })
  }

  found.sorted_by(it => (-it.gain, it.change.cost))
}

fn described(db: State, change: planner.Change) -> Change {
  id = change.obstacle_id
  Obstacle { name, remedy, .. } = db.obstacles.get(id) else panic("the menu is made of obstacles")
  Change { id, remedy, obstacle: name, cost: Reais.units(change.cost) }
}

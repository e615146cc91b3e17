// What the director sees of the plan. It's worked out afresh from the replies each time, so it's
// never out of date.
part proofs/plan

import calls { Edit }
import fields
import server/backend { Staff, Tx }
import ../share/survey { Amount, Answers, Reais, max_obstacles }
import ./access { counted }
import ./best_choice {
  Choice, are_replies, freed_by, has_no_repeats, is_menu, is_unbeaten, saved_price, stands_for,
  total_cost,
}
import ./planner { Combination, Menu, MenuItem, Plan, just_below }
import ./prices { Price }
import ./roles { Role }
import ./state { Obstacle, State }

// `groups` is how many groups its head count needs.
pub data Change {
  key id: Text,
  remedy: Text,
  obstacle: Text,
  price: Price,
  head_count: Int,
  groups: Int,
  cost: Reais,
}

pub data Proposal { changes: List<Change>, cost: Reais, freed: Int }

// What adding a change to the plan would do. `gain` is how many more could return, `rise` is how
// much the whole plan's cost would grow, and `shortfall` is how far that would go over the budget.
pub data Addition { key id: Text, remedy: Text, gain: Int, rise: Reais, shortfall: Reais }

pub Addition is fields.Fields

pub data Report {
  budget: Amount,
  best: Proposal,
  additions: List<Addition>,
  other_budgets: List<Proposal>,
  replied: Int,
  already_free: Int,   // They ticked nothing.
  out_of_reach: Int,   // No budget would be enough for them.
  not_asked_all: Int,  // An obstacle has been added since they replied.
  unpriced: List<Text>,
}

// ## What the figures mean

pub spec fn ids_of(proposal: Proposal) -> List<Text> { proposal.changes.map(change => change.id) }

// It can be made, is shown with its obstacle's saved words and price, and costs what that price
// comes to for its head count.
spec fn is_as_saved(db: State, change: Change) -> Bool {
  saved_price(db, change.id) == change.price
    and db.obstacles.row(change.id) is some(saved)
    and change.obstacle == saved.name
    and change.remedy == saved.remedy
    and change.groups == prices.groups_needed(change.price, change.head_count)
    and change.cost.units == prices.cost_for(change.price, change.head_count)
}

// Its figures are those of the changes that it lists, and the budget can't do better.
pub spec fn is_best_for(db: State, proposal: Proposal, budget: Int) -> Bool {
  proposal.changes.size <= max_obstacles
    and has_no_repeats(ids_of(proposal))
    and (every change in proposal.changes { is_as_saved(db, change) })
    and (every change in proposal.changes {
      change.head_count == best_choice.head_count(db, ids_of(proposal), change.id)
    })
    and proposal.freed == freed_by(db, ids_of(proposal))
    and proposal.cost.units == total_cost(db, ids_of(proposal))
    and proposal.cost.units == proposal.changes.sum(change => change.cost.units)
    and proposal.cost.units <= budget
    and is_unbeaten(db, proposal.freed, proposal.cost.units, budget)
}

// Each row is the best for every budget from its own cost up to the next row's.
spec fn is_ladder(db: State, rows: [Proposal]) -> Bool {
  rows.first()?.cost.units == 0
    and (every at in 1..rows.size {
      rows[at - 1].cost < rows[at].cost and rows[at - 1].freed < rows[at].freed
    })
    and every at, row in rows {
      is_best_for(db, row, just_below(rows.get(at + 1)?.cost.units))
    }
}

spec fn is_addition_to(db: State, best: Proposal, addition: Addition) -> Bool {
  Addition { id, remedy, gain, rise, shortfall } = addition
  larger = ids_of(best) + [id]
  saved_price(db, id) is not none
    and db.obstacles.row(id)?.remedy == remedy
    and not ids_of(best).has(id)
    and gain == freed_by(db, larger) - best.freed
    and rise.units == total_cost(db, larger) - best.cost.units
    and shortfall.units == max(0, total_cost(db, larger) - db.budget.units)
}

// The largest gain comes first, then the smallest rise, and then the oldest obstacle.
spec fn comes_before(a: Addition, b: Addition) -> Bool {
  if a.gain != b.gain { return a.gain > b.gain }
  if a.rise != b.rise { return a.rise < b.rise }
  a.id < b.id
}

// There's one for each change that the plan leaves out.
spec fn are_additions_to(db: State, best: Proposal, additions: [Addition]) -> Bool {
  (every addition in additions { is_addition_to(db, best, addition) })
    and (every id: Text {
      if saved_price(db, id) is not none and not ids_of(best).has(id) {
        any addition in additions { addition.id == id }
      }
    })
    and (every i, a in additions {
      every j, b in additions { i == j or a.id != b.id }
    })
    and every at in 1..additions.size { comes_before(additions[at - 1], additions[at]) }
}

// No budget would be enough for them.
spec fn is_out_of_reach(db: State, answers: Answers) -> Bool {
  not answers.other.is_empty() or any id in answers.ticked { saved_price(db, id) is none }
}

// The harm to avoid is a change that's said to lose students, or to gain some for no more money.
pub proof fn a_gain_takes_more_money(db: State, best: Proposal, addition: Addition) {
  require is_best_for(db, best, db.budget.units), is_addition_to(db, best, addition)
  claim addition.gain == 0 or (addition.gain > 0 and addition.shortfall > 0)

  spec larger = ids_of(best) + [addition.id]
  prove freed_by(db, larger) >= best.freed
}

// Nor may a change be said to save money.
pub proof fn the_total_never_falls(db: State, best: Proposal, addition: Addition) {
  require is_best_for(db, best, db.budget.units), is_addition_to(db, best, addition)
  claim addition.rise >= 0

  spec removed = ids_of(best)
  spec larger = removed + [addition.id]
  prove every id in removed {
    best_choice.cost_of(db, removed, id) <= best_choice.cost_of(db, larger, id)
  } by {
    spec fewer = best_choice.head_count(db, removed, id)
    spec more = best_choice.head_count(db, larger, id)
    prove fewer <= more
    if saved_price(db, id) is some(price) {
      // No head count falls, so no change's cost does.
      prices.more_students_never_cost_less(price, fewer, more)
    }
  }

  prove total_cost(db, removed) <= removed.sum(id => best_choice.cost_of(db, larger, id))
}

// ## Working them out

export query report(staff: Staff, db: State) -> Report {
  claim succeeds == (staff.role >= Role.director.rank())
  claim if succeeds {
    result.budget == db.budget and is_best_for(db, result.best, db.budget.units)
  }

  claim if succeeds { are_additions_to(db, result.best, result.additions) }
  claim if succeeds { is_ladder(db, result.other_budgets) }
  claim if succeeds { result.replied == counted(db).size }
  claim if succeeds { result.already_free == freed_by(db, []) }
  claim if succeeds {
    result.out_of_reach == counted(db).count(it => is_out_of_reach(db, it.reply.answers))
  }

  // The list of replies gets its plan in the same way.
  claim if succeeds and best_choice.work_out(db, staff) returns choice {
    result.best == proposal(db, choice.menu, choice.best)
  }

  Choice { respondents, replies, menu, best } = best_choice.work_out(db, staff)
  asked = db.obstacles.all_with_key(it => it.is_asked, true).to_map()
  shown = proposal(db, menu, best)
  proof the_best_is_shown(db, replies, menu, best, shown, db.budget.units)
  proof both_ends_are_counted(db, replies, menu)
  Report {
    budget: db.budget,
    best: shown,
    additions: additions(db, replies, menu, best.chosen, shown),
    other_budgets: other_budgets(db, replies, menu),
    replied: replies.size,
    already_free: replies.count(answers => answers == Answers {}),
    out_of_reach: replies.count(answers => planner.needs_of(answers, menu) is none),
    not_asked_all: respondents.count(it => asked.any((id, _) => not it.reply.covers(id))),
    unpriced: asked.values().filter(it => it.price() is none).map(it => Text(it.name)),
  }
}

export mutation set_budget(_: Staff, edit db: State, edit tx: Tx, change: Edit<Amount>) -> Amount {
  // It's saved as it was sent, and only refused from someone else or from a screen that's behind.
  claim succeeds == (tx.role >= Role.director.rank() and change.over((old db).budget) succeeds)
  claim if succeeds { db.budget == change.over((old db).budget) }

  access.check_director(tx.role)
  db.budget = change.over(db.budget)
  db.budget
}

spec fn shows(db: State, menu: Menu, plan: Plan, proposal: Proposal) -> Bool {
  proposal.changes.size <= menu.size
    and stands_for(menu, plan.chosen, ids_of(proposal))
    and has_no_repeats(ids_of(proposal))
    and (every change in proposal.changes {
      is_as_saved(db, change)
        and planner.position_of(menu, change.id) is some(at)
        and plan.head_counts.get(at) == change.head_count
    })
    and proposal.cost.units == plan.cost
    and proposal.freed == plan.freed
}

pub fn proposal(db: State, menu: Menu, plan: Plan) -> Proposal {
  proved require is_menu(db, menu)
  claim shows(db, menu, plan, result)

  var changes = List<Change>()
  for position, item in menu {
    invariant changes.size <= position
    invariant every shown in changes {
      is_as_saved(db, shown)
        and planner.position_of(menu, shown.id) is some(at)
        and at < position
        and planner.includes(plan.chosen, at)
        and plan.head_counts.get(at) == shown.head_count
    }

    invariant every at in 0..position {
      if planner.includes(plan.chosen, at) {
        any shown in changes { shown.id == menu[at].obstacle_id }
      }
    }

    invariant every later in 0..changes.size {
      every earlier in 0..later { changes[earlier].id != changes[later].id }
    }

    prove planner.position_of(menu, item.obstacle_id) == position
    if planner.includes(plan.chosen, position) {
      changes.push(described(db, item, plan.head_counts[position]))
    }
  }

  Proposal { changes, cost: Reais.units(plan.cost), freed: plan.freed }
}

fn other_budgets(db: State, replies: [Answers], menu: Menu) -> List<Proposal> {
  proved require are_replies(db, replies), is_menu(db, menu)
  claim is_ladder(db, result)

  steps = planner.ladder(replies, menu)
  rows = steps.map(step => proposal(db, menu, step))
  prove every at, row in rows {
    is_best_for(db, row, just_below(rows.get(at + 1)?.cost.units))
  } by {
    the_best_is_shown(db, replies, menu, steps[at], row, just_below(steps.get(at + 1)?.cost))
  }

  rows
}

fn additions(
  db: State,
  replies: [Answers],
  menu: Menu,
  chosen: Combination,
  best: Proposal,
) -> List<Addition> {
  proved require are_replies(db, replies), is_menu(db, menu), stands_for(menu, chosen, ids_of(best))
  proved require has_no_repeats(ids_of(best))
  claim are_additions_to(db, best, result)

  plans = planner.all_plans(replies, menu)
  var found = List<Addition>()
  for position, item in menu {
    invariant every addition in found { is_addition_to(db, best, addition) }
    invariant every addition in found {
      any earlier in menu[..position] { earlier.obstacle_id == addition.id }
    }

    invariant every earlier in menu[..position] {
      ids_of(best).has(earlier.obstacle_id)
        or any addition in found { addition.id == earlier.obstacle_id }
    }

    invariant every i, a in found {
      every j, b in found { i == j or a.id != b.id }
    }

    prove planner.position_of(menu, item.obstacle_id) == position
    if planner.includes(chosen, position) { continue }
    larger = plans[planner.with_one_more(chosen, position)]
    spec ids = ids_of(best) + [item.obstacle_id]
    prove has_no_repeats(ids) and stands_for(menu, larger.chosen, ids)
    proof best_choice.both_free_the_same(db, replies, menu, larger.chosen, ids)
    proof best_choice.both_cost_the_same(db, replies, menu, larger.chosen, ids)
    found.push(Addition {
      id: item.obstacle_id,
      remedy: obstacle_of(db, item).remedy,
      gain: larger.freed - best.freed,
      rise: Reais.units(larger.cost) - best.cost,
      shortfall: Reais.units(max(0, larger.cost - db.budget.units)),
    })
  }

  found.sorted_by(it => (-it.gain, it.rise, it.id[..]))
}

fn described(db: State, item: MenuItem, head_count: Size) -> Change {
  Obstacle { name, remedy, .. } = obstacle_of(db, item)
  Change {
    id: item.obstacle_id,
    remedy,
    obstacle: name,
    price: item.price,
    head_count,
    groups: item.price.groups(head_count),
    cost: Reais.units(item.price.centavos(head_count)),
  }
}

fn obstacle_of(db: State, item: MenuItem) -> Obstacle {
  db.obstacles.get(item.obstacle_id) else panic("the menu is made of obstacles")
}

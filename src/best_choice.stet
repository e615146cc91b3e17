// Gives the planner the saved replies, costs and budget. Every screen that shows the plan gets it
// from here.
//
// The spec functions say what a plan means in terms of saved rows and obstacles' ids. They share
// only `prices.cost_for` with the planner's, so a claim that uses them would notice a slip in its
// bits.
part proofs/best_choice

import server/backend { Staff }
import ../share/survey { Answers }
import ./access { Respondent, counted }
import ./planner { Combination, Menu, MenuItem, Plan }
import ./prices { Price }
import ./roles { Role }
import ./state { Obstacle, State }

// ## What removing some obstacles would do

// A plan can only remove an obstacle that's on the survey and has either cost.
pub spec fn saved_price(db: State, id: Text) -> Price? {
  Obstacle { cost, group_cost, group_size, is_asked, .. } = try db.obstacles.row(id)
  if not is_asked or (cost is none and group_cost is none) { return none }
  Price { fixed: cost else 0, per_group: group_cost else 0, group_size: group_size else 1 }
}

pub spec fn is_freed(answers: Answers, removed: [Text]) -> Bool {
  answers.other.is_empty() and every id in answers.ticked { removed.has(id) }
}

pub spec fn freed_by(db: State, removed: [Text]) -> Int {
  counted(db).count(it => is_freed(it.reply.answers, removed))
}

// Someone who is still kept away isn't paid for.
pub spec fn is_paid_for(answers: Answers, removed: [Text], id: Text) -> Bool {
  is_freed(answers, removed) and answers.ticked.has(id)
}

pub spec fn head_count(db: State, removed: [Text], id: Text) -> Int {
  counted(db).count(it => is_paid_for(it.reply.answers, removed, id))
}

// In centavos, for one of the obstacles that are removed.
pub spec fn cost_of(db: State, removed: [Text], id: Text) -> Int {
  price = saved_price(db, id) else return 0
  prices.cost_for(price, head_count(db, removed, id))
}

pub spec fn total_cost(db: State, removed: [Text]) -> Int {
  removed.sum(id => cost_of(db, removed, id))
}

pub spec fn has_no_repeats(ids: [Text]) -> Bool {
  every later in 0..ids.size {
    every earlier in 0..later { ids[earlier] != ids[later] }
  }
}

// Nothing that the budget can pay for frees more students, or as many for less.
pub spec fn is_unbeaten(db: State, freed: Int, cost: Int, budget: Int) -> Bool {
  every other: List<Text> {
    if (every id in other { saved_price(db, id) is not none }) and total_cost(db, other) <= budget {
      freed_by(db, other) < freed
        or (freed_by(db, other) == freed and total_cost(db, other) >= cost)
    }
  }
}

// ## The planner's input

// It has each obstacle that can be removed, once and at its saved price, with the oldest first.
pub spec fn is_menu(db: State, menu: Menu) -> Bool {
  (every item in menu { saved_price(db, item.obstacle_id) == item.price })
    and (every id: Text {
      if saved_price(db, id) is not none {
        any item in menu { item.obstacle_id == id }
      }
    })
    and every later in 0..menu.size {
      every earlier in 0..later { menu[earlier].obstacle_id < menu[later].obstacle_id }
    }
}

fn menu_of(db: State) -> Menu {
  claim is_menu(db, result)

  var items = List<MenuItem>()
  for (id, obstacle) in db.obstacles.all().to_list() {
    if obstacle.is_asked and obstacle.price() is some(price) {
      items.push(MenuItem { obstacle_id: id, price })
    }
  }

  items
}

pub data Choice { respondents: List<Respondent>, replies: List<Answers>, menu: Menu, best: Plan }

pub spec fn are_replies(db: State, replies: [Answers]) -> Bool {
  replies == counted(db).map(it => it.reply.answers)
}

pub fn work_out(db: State, staff: Staff) -> Choice {
  claim succeeds == (staff.role >= Role.director.rank())
  claim if succeeds {
    result.respondents == counted(db)
      and are_replies(db, result.replies)
      and is_menu(db, result.menu)
      and planner.is_best(result.best, result.replies, result.menu, db.budget.units)
  }

  claim if succeeds {
    is_unbeaten(db, result.best.freed, result.best.cost, db.budget.units)
  }

  respondents = access.respondents(db, staff)
  (replies, menu) = (respondents.map(it => it.reply.answers), menu_of(db))
  best = planner.best_plan(replies, menu, db.budget.units)
  proof the_best_is_unbeaten(db, replies, menu, best, db.budget.units)
  Choice { respondents, replies, menu, best }
}

// Whether a combination's bits and a list of ids name the same obstacles.
pub spec fn stands_for(menu: Menu, chosen: Combination, removed: [Text]) -> Bool {
  every id: Text {
    removed.has(id) == (planner.position_of(menu, id) is some(at) and planner.includes(chosen, at))
  }
}

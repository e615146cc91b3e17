// Carries the planner's claims, which are about bits, over to lists of obstacles' ids.
part of best_choice

pub proof fn both_free_the_same(
  db: State,
  replies: [Answers],
  menu: Menu,
  chosen: Combination,
  removed: [Text],
) {
  require are_replies(db, replies), stands_for(menu, chosen, removed)
  claim freed_by(db, removed) == planner.freed_by(replies, menu, chosen)
}

pub proof fn both_pay_for_the_same(
  db: State,
  replies: [Answers],
  menu: Menu,
  chosen: Combination,
  removed: [Text],
  at: Int,
) {
  require are_replies(db, replies), is_menu(db, menu), stands_for(menu, chosen, removed)
  require 0 <= at < menu.size

  spec id = menu[at].obstacle_id
  claim planner.position_of(menu, id) == at
  claim head_count(db, removed, id) == planner.head_count(replies, menu, chosen, at)
  claim cost_of(db, removed, id) == planner.cost_at(replies, menu, chosen, at)

  prove every answers in replies {
    planner.has_ticked(answers, menu, at) == answers.ticked.has(id)
  }
}

// What the menu's changes that are among `ids` cost, in a plan that removes `removed`.
spec fn part_of_total(db: State, menu: Menu, removed: [Text], ids: [Text]) -> Int {
  range_list(0, menu.size).sum(at => share_at(db, menu, removed, ids, at))
}

spec fn share_at(db: State, menu: Menu, removed: [Text], ids: [Text], at: Int) -> Int {
  id = menu.get(at)?.obstacle_id else return 0
  if ids.has(id) { cost_of(db, removed, id) } else { 0 }
}

proof fn the_order_does_not_matter(db: State, menu: Menu, removed: [Text], ids: [Text]) {
  require is_menu(db, menu)

  spec listed = ids.sum(id => cost_of(db, removed, id))
  claim part_of_total(db, menu, removed, ids) <= listed
  claim if has_no_repeats(ids) { part_of_total(db, menu, removed, ids) == listed }

  last = ids.last() else return
  rest = ids[..ids.size - 1]
  the_order_does_not_matter(db, menu, removed, rest)
  prove if has_no_repeats(ids) { has_no_repeats(rest) and not rest.has(last) }
  if planner.position_of(menu, last) is some(position) {
    sum_differs_at(
      range_list(0, menu.size),
      position,
      at => share_at(db, menu, removed, ids, at),
      at => share_at(db, menu, removed, rest, at),
    )
  } else {
    sum_same(
      range_list(0, menu.size),
      at => share_at(db, menu, removed, ids, at),
      at => share_at(db, menu, removed, rest, at),
    )
  }
}

// A list that names an obstacle twice pays for it twice, so the combination may cost less.
pub proof fn both_cost_the_same(
  db: State,
  replies: [Answers],
  menu: Menu,
  chosen: Combination,
  removed: [Text],
) {
  require are_replies(db, replies), is_menu(db, menu), stands_for(menu, chosen, removed)
  claim planner.total_cost(replies, menu, chosen) <= total_cost(db, removed)
  claim if has_no_repeats(removed) {
    planner.total_cost(replies, menu, chosen) == total_cost(db, removed)
  }

  the_order_does_not_matter(db, menu, removed, removed)
  prove every at in 0..menu.size {
    share_at(db, menu, removed, removed, at)
      == if planner.includes(chosen, at) { planner.cost_at(replies, menu, chosen, at) } else { 0 }
  } by {
    both_pay_for_the_same(db, replies, menu, chosen, removed, at)
  }
}

spec fn combination_of(menu: Menu, removed: [Text]) -> Combination {
  last = removed.last() else return 0
  rest = combination_of(menu, removed[..removed.size - 1])
  if planner.position_of(menu, last) is some(at) { rest | (1 << at) } else { rest }
}

proof fn every_list_is_tried(db: State, menu: Menu, removed: [Text]) {
  require is_menu(db, menu), every id in removed { saved_price(db, id) is not none }

  spec chosen = combination_of(menu, removed)
  claim chosen < (1 << menu.size)
  claim stands_for(menu, chosen, removed)

  if removed.size > 0 { every_list_is_tried(db, menu, removed[..removed.size - 1]) }
}

pub proof fn the_best_is_unbeaten(
  db: State,
  replies: [Answers],
  menu: Menu,
  best: Plan,
  budget: Int,
) {
  require are_replies(db, replies), is_menu(db, menu), planner.is_best(best, replies, menu, budget)
  claim is_unbeaten(db, best.freed, best.cost, budget)

  prove every other: List<Text> {
    if (every id in other { saved_price(db, id) is not none }) and total_cost(db, other) <= budget {
      freed_by(db, other) < best.freed
        or (freed_by(db, other) == best.freed and total_cost(db, other) >= best.cost)
    }
  } by {
    every_list_is_tried(db, menu, other)
    both_free_the_same(db, replies, menu, combination_of(menu, other), other)
    both_cost_the_same(db, replies, menu, combination_of(menu, other), other)
  }
}

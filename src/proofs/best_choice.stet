// Carries the planner's claims, which are about bits, over to lists of obstacles' ids.
part of best_choice

pub proof fn both_free_the_same(
  db: State,
  replies: [Answers],
  menu: Menu,
  chosen: Combination,
  removed: [Text],
) {
  require are_replies(db, replies), stands_for(menu, chosen, removed)
  claim freed_by(db, removed) == planner.freed_by(replies, menu, chosen)
}

spec fn combination_of(menu: Menu, removed: [Text]) -> Combination {
  last = removed.last() else return 0
  rest = combination_of(menu, removed[..removed.size - 1])
  if planner.position_of(menu, last) is some(at) { rest | (1 << at) } else { rest }
}

// A list that names an obstacle twice pays for it twice, so the combination may cost less.
proof fn every_list_is_tried(db: State, replies: [Answers], menu: Menu, removed: [Text]) {
  require is_menu(db, menu), every id in removed { saved_price(db, id) is not none }

  spec chosen = combination_of(menu, removed)
  claim chosen < (1 << menu.size)
  claim stands_for(menu, chosen, removed)
  claim planner.price_of(replies, menu, chosen) <= price_of(db, removed)

  if removed.last() is some(last) and planner.position_of(menu, last) is some(at) {
    rest = removed[..removed.size - 1]
    every_list_is_tried(db, replies, menu, rest)
  }
}

pub proof fn the_best_is_unbeaten(
  db: State,
  replies: [Answers],
  menu: Menu,
  best: Plan,
  budget: Int,
) {
  require are_replies(db, replies), is_menu(db, menu), planner.is_best(best, replies, menu, budget)
  claim is_unbeaten(db, best.freed, best.cost, budget)

  prove every other: List<Text> {
    if (every id in other { saved_price(db, id) is not none }) and price_of(db, other) <= budget {
      freed_by(db, other) < best.freed
        or (freed_by(db, other) == best.freed and price_of(db, other) >= best.cost)
    }
  } by {
    every_list_is_tried(db, replies, menu, other)
    both_free_the_same(db, replies, menu, combination_of(menu, other), other)
  }
}

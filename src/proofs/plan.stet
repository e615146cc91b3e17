// Lemmas for the report's claims.
part of plan

proof fn the_best_is_shown(
  db: State,
  replies: [Answers],
  menu: Menu,
  best: Plan,
  shown: Proposal,
  budget: Int,
) {
  require are_replies(db, replies), is_menu(db, menu)
  require planner.is_best(best, replies, menu, budget), shows(db, menu, best, shown)
  claim is_best_for(db, shown, budget)

  spec removed = ids_of(shown)
  best_choice.both_free_the_same(db, replies, menu, best.chosen, removed)
  best_choice.both_cost_the_same(db, replies, menu, best.chosen, removed)
  best_choice.the_best_is_unbeaten(db, replies, menu, best, budget)
  prove every change in shown.changes {
    change.head_count == best_choice.head_count(db, removed, change.id)
      and change.cost.units == best_choice.cost_of(db, removed, change.id)
  } by {
    if planner.position_of(menu, change.id) is some(at) {
      best_choice.both_pay_for_the_same(db, replies, menu, best.chosen, removed, at)
    }
  }
}

// Those who are free with no change, and those whom no change would free.
proof fn both_ends_are_counted(db: State, replies: [Answers], menu: Menu) {
  require are_replies(db, replies), is_menu(db, menu)
  claim replies.count(answers => answers == Answers {}) == freed_by(db, [])
  claim replies.count(answers => planner.needs_of(answers, menu) is none)
    == counted(db).count(it => is_out_of_reach(db, it.reply.answers))

  prove every answers in replies { (answers == Answers {}) == best_choice.is_freed(answers, []) }
}

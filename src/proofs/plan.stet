// A lemma for the report's claims.
part of plan

// Those who are free with no change, and those whom no change would free.
proof fn both_ends_are_counted(db: State, replies: [Answers], menu: Menu) {
  require are_replies(db, replies), is_menu(db, menu)
  claim replies.count(answers => answers == Answers {}) == freed_by(db, [])
  claim replies.count(answers => planner.needs_of(answers, menu) is none)
    == counted(db).count(it => is_out_of_reach(db, it.reply.answers))

  prove every answers in replies { (answers == Answers {}) == best_choice.is_freed(answers, []) }
}

// A lemma for the claim about who to call back.
part of results

proof fn the_standing_is_right(
  db: State,
  respondent: Respondent,
  menu: Menu,
  chosen: Combination,
  removed: [Text],
  tallies: [Tally],
) {
  require best_choice.stands_for(menu, chosen, removed),
    are_tallies(db, removed, tallies),
    counted(db).has(respondent)
  claim if standing_of(respondent, menu, chosen, tallies) returns standing {
    is_standing_of(db, respondent, removed, standing)
  }
}

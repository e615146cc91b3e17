// In these tests the obstacles are the letters from "a" on, and a reply is a word of them.
import ../share/survey { Reais }

const letters = "abcdefghijk"

fn letter(position: Int) -> Text { "{Char(letters[position])}" }

fn menu_of(all_prices: [Price]) -> Menu {
  List.filled_by(all_prices.size, i => MenuItem { obstacle_id: letter(i), price: all_prices[i] })
}

// The costs are in centavos.
fn price(fixed: Int, per_group: Int = 0, group_size: Int = 1) -> Price {
  Price { fixed: Reais.units(fixed), per_group: Reais.units(per_group), group_size }
}

fn replies_of(words: [Text]) -> List<Answers> {
  words.map(word => Answers { ticked: word.bytes.map(byte => "{Char(byte)}") })
}

// A plan's letters, its cost and how many it frees.
fn spelled(plan: Plan) -> (Text, Int, Int) {
  word = List.filled_by(10, i => if includes(plan.chosen, i) { letter(i) } else { "" }).join("")
  (word, plan.cost, plan.freed)
}

fn solve(words: [Text], costs: [Int], budget: Int) -> (Text, Int, Int) {
  solve_priced(words, costs.map(cost => price(cost)), budget)
}

fn solve_priced(words: [Text], all_prices: [Price], budget: Int) -> (Text, Int, Int) {
  spelled(best_plan(replies_of(words), menu_of(all_prices), budget))
}

test "a student counts only when every obstacle that they ticked is removed" {
  expect solve(["ab"], [5, 5], 9) == ("", 0, 0)
  expect solve(["ab"], [5, 5], 10) == ("ab", 10, 1)
}

test "a pair that only works together beats the best single change" {
  expect solve(["a", "a", "bc", "bc", "bc"], [6, 5, 5], 10) == ("bc", 10, 3)
}

test "a tie goes to the cheaper plan, then to fewer changes, and then to the older obstacle" {
  expect solve(["a", "bc"], [9, 4, 4], 10) == ("bc", 8, 1)
  expect solve(["ab", "c"], [4, 4, 8], 10) == ("c", 8, 1)
  expect solve(["b", "a"], [8, 8], 10) == ("a", 8, 1)
}

test "a change that helps nobody is left out, even if it's free" {
  expect solve(["b"], [0, 3, 1], 100) == ("b", 3, 1)
}

test "someone who ticked nothing can return under any plan" {
  expect solve(["", "a"], [5], 0) == ("", 0, 1)
  expect solve([], [], 0) == ("", 0, 0)
}

test "an obstacle that isn't on the menu keeps a student away" {
  expect solve(["ak"], [1], 100) == ("", 0, 0)
  unwell = Answers { ticked: ["a"], other: "My health" }
  expect best_plan([unwell], menu_of([price(1)]), 100).freed == 0
}

test "all ten changes can be chosen, and the largest costs add up" {
  expect solve(["jihgfedcba"], [1; 10], 10) == ("abcdefghij", 10, 1)
  most = 100_000_000_000
  expect solve(["j", "abcdefghij"], [most; 10], most) == ("j", most, 1)
}

test "someone who is still kept away isn't paid for" {
  expect solve_priced(["a", "a", "ab", "ak"], [price(0, 5), price(99)], 10) == ("a", 10, 2)
}

test "a plan pays for everyone it frees, or for none of them" {
  expect solve_priced(["a", "a", "a"], [price(0, 5)], 14) == ("", 0, 0)
}

test "a free change is left out if the budget can't cover those it frees" {
  all_prices = [price(0, 5), price(0)]
  expect solve_priced(["a", "a", "ab"], all_prices, 14) == ("a", 10, 2)
  expect solve_priced(["a", "a", "ab"], all_prices, 15) == ("ab", 15, 3)
}

// A slow model with no bits in it. It fills each change's groups one student at a time.
fn cost_in_model(freed: [Text], all_prices: [Price], removed: Str) -> Int {
  var cost = 0
  for byte in removed.bytes {
    Price { fixed, per_group, group_size } = all_prices[byte - 'a']
    cost += fixed.units
    for i, _ in freed.filter(word => word.has(byte)) {
      if i % group_size == 0 { cost += per_group.units }
    }
  }

  cost
}

// It gives the best (-freed, cost) that deciding on the changes from `next` on can reach.
fn search(words: [Text], all_prices: [Price], budget: Int, next: Int, removed: Str) -> (Int, Int)? {
  if next == all_prices.size {
    freed = words.filter(word => word.bytes.all(byte => removed.has(byte)))
    cost = cost_in_model(freed, all_prices, removed)
    return if cost <= budget { (-freed.size, cost) } else { none }
  }

  [Text(removed), "{removed}{letter(next)}"]
    .filter_map(decided => search(words, all_prices, budget, next + 1, decided))
    .min()
}

test "the plan matches a slow model" (
  drawn_prices: List<(u8, u8, u8)>,
  drawn_ticks: List<List<u8>>,
  drawn_budget: u8,
) {
  // Small costs and short replies make ties and near misses common.
  all_prices = drawn_prices[..min(10, drawn_prices.size)].map(
    ((fixed, per_group, size)) => price(fixed % 6, per_group % 3, 1 + size % 3)
  )
  words = drawn_ticks.map(
    ticks => ticks[..ticks.size % 4].map(tick => letter(tick % (all_prices.size + 1))).join("")
  )
  budget = Int(drawn_budget % 20)
  (_, cost, freed) = solve_priced(words, all_prices, budget)
  expect (-freed, cost) == search(words, all_prices, budget, 0, "")

  (replies, menu) = (replies_of(words), menu_of(all_prices))
  expect ladder(replies, menu).last_where(step => step.cost <= budget)
    == best_plan(replies, menu, budget)
}

// In these tests the obstacles are the letters from "a" on, and a reply is a word of them.

const letters = "abcdefghijk"

fn letter(position: Int) -> Text { "{Char(letters[position])}" }

fn menu_of(costs: [Int]) -> Menu {
  List.filled_by(costs.size, i => Change { obstacle_id: letter(i), cost: costs[i] })
}

fn replies_of(words: [Text]) -> List<Answers> {
  words.map(word => Answers { ticked: word.bytes.map(byte => "{Char(byte)}") })
}

// A plan's letters, its cost and how many it frees.
fn spelled(plan: Plan) -> (Text, Int, Int) {
  word = List.filled_by(10, i => if includes(plan.chosen, i) { letter(i) } else { "" }).join("")
  (word, plan.cost, plan.freed)
}

fn solve(words: [Text], costs: [Int], budget: Int) -> (Text, Int, Int) {
  spelled(best_plan(replies_of(words), menu_of(costs), budget))
}

test "a student counts only when every obstacle that they ticked is removed" {
  expect solve(["ab"], [5, 5], 9) == ("", 0, 0)
  expect solve(["ab"], [5, 5], 10) == ("ab", 10, 1)
}

test "a pair that only works together beats the best single change" {
  expect solve(["a", "a", "bc", "bc", "bc"], [6, 5, 5], 10) == ("bc", 10, 3)
}

test "a tie goes to the cheaper plan, then to fewer changes, and then to the older obstacle" {
  expect solve(["a", "bc"], [9, 4, 4], 10) == ("bc", 8, 1)
  expect solve(["ab", "c"], [4, 4, 8], 10) == ("c", 8, 1)
  expect solve(["b", "a"], [8, 8], 10) == ("a", 8, 1)
}

test "a change that helps nobody is left out, even if it's free" {
  expect solve(["b"], [0, 3, 1], 100) == ("b", 3, 1)
}

test "someone who ticked nothing can return under any plan" {
  expect solve(["", "a"], [5], 0) == ("", 0, 1)
  expect solve([], [], 0) == ("", 0, 0)
}

test "an obstacle that isn't on the menu keeps a student away" {
  expect solve(["ak"], [1], 100) == ("", 0, 0)
  expect best_plan([Answers { ticked: ["a"], other: "My health" }], menu_of([1]), 100).freed == 0
}

test "all ten changes can be chosen, and the largest costs add up" {
  expect solve(["jihgfedcba"], [1; 10], 10) == ("abcdefghij", 10, 1)
  most = 100_000_000_000
  expect solve(["j", "abcdefghij"], [most; 10], most) == ("j", most, 1)
}

// A slow model with no bits in it. It gives the best (-freed, cost) that deciding on the changes
// from `next` on can reach.
fn search(
  words: [Text],
  costs: [Int],
  budget: Int,
  next: Int,
  removed: Str,
  spent: Int,
) -> (Int, Int) {
  if next == costs.size {
    return (-words.count(word => word.bytes.all(byte => removed.has(byte))), spent)
  }

  without = search(words, costs, budget, next + 1, removed, spent)
  if spent + costs[next] > budget { return without }
  min(
    without,
    search(words, costs, budget, next + 1, "{removed}{letter(next)}", spent + costs[next]),
  )
}

test "the plan matches a slow model" (
  drawn_costs: List<u8>,
  drawn_ticks: List<List<u8>>,
  drawn_budget: u8,
) {
  // Small costs and short replies make ties and near misses common.
  costs = drawn_costs[..min(10, drawn_costs.size)].map(cost => Int(cost % 6))
  words = drawn_ticks.map(
    ticks => ticks[..ticks.size % 4].map(tick => letter(tick % (costs.size + 1))).join("")
  )
  budget = Int(drawn_budget % 20)
  (_, cost, freed) = solve(words, costs, budget)
  expect (-freed, cost) == search(words, costs, budget, 0, "", 0)

  highest_step = ladder(replies_of(words), menu_of(costs)).last_where(step => step.cost <= budget)
  expect highest_step == best_plan(replies_of(words), menu_of(costs), budget)
}

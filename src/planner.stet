// Finds the changes that would let the most students return. Ten changes make only 1,024
// combinations, so it tries them all. Picking the best change one at a time would miss a pair that
// only works together.
import ../share/survey { Answers, max_obstacles }
import ./prices { Price }

pub type Budget = Int where 0 <= it <= 100_000_000_000  // in centavos

// A change that the school could pay for, and the obstacle that it removes.
pub data MenuItem { obstacle_id: Text, price: Price }

pub type Menu = List<MenuItem> where it.size <= max_obstacles

// Some of a menu's changes, with a bit for each position.
pub type Combination = u16

// `head_counts` has one for each change on the menu.
pub data Plan { chosen: Combination, cost: Int, freed: Int, head_counts: List<Size> }

pub fn includes(chosen: Combination, position: Int) -> Bool {
  0 <= position < max_obstacles and (chosen >> position) & 1 == 1
}

// ## What a plan means

// A student can return only when every obstacle that they ticked is removed.
pub spec fn can_return(answers: Answers, menu: Menu, chosen: Combination) -> Bool {
  answers.other.is_empty() and every id in answers.ticked {
    position_of(menu, id) is some(position) and includes(chosen, position)
  }
}

pub spec fn freed_by(replies: [Answers], menu: Menu, chosen: Combination) -> Int {
  replies.count(answers => can_return(answers, menu, chosen))
}

pub spec fn has_ticked(answers: Answers, menu: Menu, position: Int) -> Bool {
  any id in answers.ticked { position_of(menu, id) == position }
}

// A change is only paid for those who ticked its obstacle and can return.
pub spec fn head_count(replies: [Answers], menu: Menu, chosen: Combination, position: Int) -> Int {
  replies.count(
    answers => can_return(answers, menu, chosen) and has_ticked(answers, menu, position)
  )
}

pub spec fn cost_at(replies: [Answers], menu: Menu, chosen: Combination, position: Int) -> Int {
  item = menu.get(position) else return 0
  prices.cost_for(item.price, head_count(replies, menu, chosen, position))
}

pub spec fn total_cost(replies: [Answers], menu: Menu, chosen: Combination) -> Int {
  range_list(0, menu.size)
    .sum(at => if includes(chosen, at) { cost_at(replies, menu, chosen, at) } else { 0 })
}

// Its changes are on the menu, and its figures are theirs.
pub spec fn is_true(plan: Plan, replies: [Answers], menu: Menu) -> Bool {
  plan.chosen < (1 << menu.size)
    and plan.cost == total_cost(replies, menu, plan.chosen)
    and plan.freed == freed_by(replies, menu, plan.chosen)
    and plan.head_counts.size == menu.size
    and every at, count in plan.head_counts { count == head_count(replies, menu, plan.chosen, at) }
}

// More students win, then the lower cost, then fewer changes, and then doing without the change
// that's last on the menu.
pub spec fn is_as_good(plan: Plan, freed: Int, cost: Int, chosen: Combination) -> Bool {
  if plan.freed != freed { return plan.freed > freed }
  if plan.cost != cost { return plan.cost < cost }
  if plan.chosen.count_ones() != chosen.count_ones() {
    return plan.chosen.count_ones() < chosen.count_ones()
  }

  plan.chosen <= chosen
}

pub spec fn is_best(plan: Plan, replies: [Answers], menu: Menu, budget: Int) -> Bool {
  is_true(plan, replies, menu) and plan.cost <= budget and every other: Combination {
    if other < (1 << menu.size) and total_cost(replies, menu, other) <= budget {
      is_as_good(plan, freed_by(replies, menu, other), total_cost(replies, menu, other), other)
    }
  }
}

// The ties leave no choice, so whoever asks for the best plan gets the same one.
pub proof fn only_one_is_best(a: Plan, b: Plan, replies: [Answers], menu: Menu, budget: Int) {
  require is_best(a, replies, menu, budget), is_best(b, replies, menu, budget)
  claim a == b
}

// ## Working out every plan

pub fn position_of(menu: Menu, id: Str) -> Int? {
  claim if result is some(position) {
    0 <= position < menu.size and menu[position].obstacle_id == id
  } else {
    every item in menu { item.obstacle_id != id }
  }

  menu.find_where(item => item.obstacle_id == id)
}

// The changes that a student needs, or none if even the whole menu wouldn't be enough.
pub fn needs_of(answers: Answers, menu: Menu) -> Combination? {
  claim every chosen: Combination { meets(chosen, result) == can_return(answers, menu, chosen) }
  claim (result is none)
    == (not answers.other.is_empty() or any id in answers.ticked { position_of(menu, id) is none })

  if not answers.other.is_empty() { return none }
  var needs: Combination = 0
  for at, id in answers.ticked {
    invariant every chosen: Combination {
      meets(chosen, needs) == every earlier in answers.ticked[..at] {
        position_of(menu, earlier) is some(position) and includes(chosen, position)
      }
    }

    needs |= 1 << (try position_of(menu, id))
  }

  needs
}

pub fn meets(chosen: Combination, needs: Combination?) -> Bool {
  needs is some(needed) and needed & ~chosen == 0
}

fn without(chosen: Combination, position: Int) -> Combination {
  require 0 <= position < max_obstacles
  claim result <= chosen
  claim every other: Int {
    includes(result, other) == (includes(chosen, other) and other != position)
  }

  chosen & ~(1 << position)
}

// A change's head count is how many would be lost without it.
proof fn head_count_is_the_loss(
  replies: [Answers],
  menu: Menu,
  chosen: Combination,
  position: Int,
) {
  require 0 <= position < menu.size
  claim head_count(replies, menu, chosen, position)
    == freed_by(replies, menu, chosen) - freed_by(replies, menu, without(chosen, position))
}

// `freed` has how many each combination frees, which saves going through the replies again.
// Only the claims look at those.
fn plan_of(replies: [Answers], menu: Menu, freed: [Int], chosen: Combination) -> Plan {
  proved require freed.size == 1 << menu.size and chosen < freed.size
  proved require every bits: Combination {
    if bits < freed.size { freed[bits] == freed_by(replies, menu, bits) }
  }

  claim result.chosen == chosen and is_true(result, replies, menu)

  var cost = 0, head_counts = List<Size>()
  for position, item in menu {
    proof head_count_is_the_loss(replies, menu, chosen, position)
    count = freed[chosen] - freed[without(chosen, position)]
    head_counts.push(count)
    if includes(chosen, position) { cost += item.price.centavos(count) }
  }

  Plan { chosen, cost, freed: freed[chosen], head_counts }
}

// Each combination's plan is at the position that its bits spell.
pub spec fn are_all_plans(plans: [Plan], replies: [Answers], menu: Menu) -> Bool {
  plans.size == 1 << menu.size
    and every at, plan in plans { plan.chosen == at and is_true(plan, replies, menu) }
}

pub fn all_plans(replies: [Answers], menu: Menu) -> List<Plan> {
  claim are_all_plans(result, replies, menu)

  all_needs = replies.map(answers => needs_of(answers, menu))
  freed = List.filled_by(1 << menu.size, bits => {
    chosen = Combination(bits)
    all_needs.count(needs => meets(chosen, needs))
  })

  List.filled_by(freed.size, bits => plan_of(replies, menu, freed, Combination(bits)))
}

// ## Choosing one

// Lower is better. Counting the changes keeps a free one that helps nobody out of the plan.
fn rank(plan: Plan) -> (Int, Int, Int) { (-plan.freed, plan.cost, plan.chosen.count_ones()) }

spec fn leads(best: Plan, plans: [Plan], budget: Int) -> Bool {
  plans.has(best) and best.cost <= budget and every plan in plans {
    if plan.cost <= budget { is_as_good(best, plan.freed, plan.cost, plan.chosen) }
  }
}

proof fn the_leader_is_best(
  best: Plan,
  plans: [Plan],
  replies: [Answers],
  menu: Menu,
  budget: Int,
) {
  require are_all_plans(plans, replies, menu), leads(best, plans, budget)
  claim is_best(best, replies, menu, budget)

  prove every other: Combination {
    if other < (1 << menu.size) {
      plans[other].chosen == other and is_true(plans[other], replies, menu)
    }
  }
}

fn best_within(plans: [Plan], budget: Int) -> Plan? {
  proved require every at, plan in plans { plan.chosen == at }
  claim if result is some(best) {
    leads(best, plans, budget)
  } else {
    every plan in plans { plan.cost > budget }
  }

  var best: Plan? = none
  for plan in plans {
    if plan.cost > budget { continue }
    if best is some(leader) and rank(leader) <= rank(plan) { continue }
    best = plan
  }

  best
}

pub fn best_plan(replies: [Answers], menu: Menu, budget: Budget) -> Plan {
  claim is_best(result, replies, menu, budget)

  plans = all_plans(replies, menu)
  best = best_within(plans, budget) else panic("changing nothing costs nothing")
  proof the_leader_is_best(best, plans, replies, menu, budget)
  best
}

pub fn with_one_more(chosen: Combination, position: Int) -> Combination {
  require 0 <= position < max_obstacles
  claim every other in 0..max_obstacles {
    includes(result, other) == (includes(chosen, other) or other == position)
  }

  chosen | (1 << position)
}

// The largest budget that can't pay `cost`. With no cost to stay under, it's the largest of all.
pub spec fn just_below(cost: Int?) -> Int {
  if cost is some(centavos) { centavos - 1 } else { Int.max_value() }
}

// Every plan that's the best for some budget, from the cheapest up.
pub fn ladder(replies: [Answers], menu: Menu) -> List<Plan> {
  // It starts from nothing, and each step costs more and frees more than the one before.
  claim result.first()?.cost == 0
  claim every at in 1..result.size {
    result[at - 1].cost < result[at].cost and result[at - 1].freed < result[at].freed
  }

  // A step is the best plan for every budget from its own cost up to the next step's.
  claim every at, step in result {
    is_best(step, replies, menu, just_below(result.get(at + 1)?.cost))
  }

  plans = all_plans(replies, menu)
  prove plans[0].cost == 0  // Changing nothing costs nothing.
  prove every plan in plans { plan.cost >= 0 }
  var steps = List<Plan>(), budget = Int.max_value()
  while best_within(plans, budget) is some(best) {
    invariant budget == just_below(steps.last()?.cost)
    invariant every at, step in steps {
      step.cost >= 0 and is_best(step, replies, menu, just_below(steps.get(at - 1)?.cost))
    }

    invariant every at in 1..steps.size { steps[at].freed < steps[at - 1].freed }

    proof the_leader_is_best(best, plans, replies, menu, budget)
    steps.push(best)
    budget = best.cost - 1
  }

  steps.reversed()
}

// The harm to avoid is telling someone to come back to an obstacle that's still there.
pub proof fn nobody_meets_a_ticked_obstacle(
  answers: Answers,
  menu: Menu,
  chosen: Combination,
  id: Text,
) {
  require answers.ticked.has(id) and meets(chosen, needs_of(answers, menu))
  claim any position in 0..menu.size {
    includes(chosen, position) and menu[position].obstacle_id == id
  }
}

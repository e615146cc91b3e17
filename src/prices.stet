// What a change costs for a number of students.
import ../share/survey { Amount }

pub type GroupSize = Int where 1 <= it <= 1_000, "Enter a whole number from 1 to 1000."

pub data Price { fixed: Amount, per_group: Amount, group_size: GroupSize }

// A group that's only partly filled is paid for in full.
pub spec fn groups_needed(price: Price, head_count: Int) -> Int {
  (head_count + price.group_size - 1) / price.group_size
}

// In centavos.
pub spec fn cost_for(price: Price, head_count: Int) -> Int {
  claim if head_count >= 0 { result >= 0 }

  price.fixed.units + price.per_group.units * groups_needed(price, head_count)
}

pub proof fn more_students_never_cost_less(price: Price, fewer: Int, more: Int) {
  require 0 <= fewer <= more
  claim cost_for(price, fewer) <= cost_for(price, more)
}

pub fn Price.groups(self, head_count: Size) -> Int {
  claim result == groups_needed(self, head_count)

  // Everyone has a place, and no group is empty.
  claim (result - 1) * @group_size < head_count <= result * @group_size

  head_count.ceil_div(@group_size)
}

pub fn Price.centavos(self, head_count: Size) -> Int {
  claim result == cost_for(self, head_count)

  @fixed.units + @per_group.units * @groups(head_count)
}

test "a group is paid for as soon as it has one student" {
  room = Price { fixed: 200, per_group: 100, group_size: 2 }
  expect [0, 1, 2, 3].map(count => room.centavos(count)) == [200_00, 300_00, 300_00, 400_00]
}

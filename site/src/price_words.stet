// Says in words what a price is, and how a change's cost is made up.
import messages
import ../../src/plan { Change }
import ../../src/prices { Price }
import ./parts { reais }

table Say                                     | text: Literal? {
  per_group(amount: Text, size: Int)          | `{amount} {size, plural, one {per student} other {for every # students}}`
  fixed(amount: Text)                         | `{amount} fixed`
  groups(count: Int, amount: Text, size: Int) | `{count, number} × {amount} {size, plural, one {per student} other {per group of #}}`
}

Say is translated

pub fn price_in_words(price: Price) -> Text {
  sum_of(price, reais(price.fixed), say(:per_group(reais(price.per_group), price.group_size)))
}

pub fn cost_in_words(change: Change) -> Text {
  Change { price, groups, .. } = change
  for_groups = say(:groups(groups, reais(price.per_group), price.group_size))
  sum_of(price, say(:fixed(reais(price.fixed))), for_groups)
}

// A part that costs nothing is left out.
fn sum_of(price: Price, fixed: Text, per_group: Text) -> Text {
  if price.per_group == 0 { return fixed }
  if price.fixed == 0 { per_group } else { "{fixed} + {per_group}" }
}

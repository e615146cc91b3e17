// Says a price in words.
import messages
import ../../src/prices { Price }
import ./parts { reais }

table Say                            | text: Literal? {
  per_group(amount: Text, size: Int) | `{amount} {size, plural, one {per student} other {for every # students}}`
}

Say is translated

pub fn price_in_words(price: Price) -> Text {
  sum_of(price, reais(price.fixed), say(:per_group(reais(price.per_group), price.group_size)))
}

// A part that costs nothing is left out.
fn sum_of(price: Price, fixed: Text, per_group: Text) -> Text {
  if price.per_group == 0 { return fixed }
  if price.fixed == 0 { per_group } else { "{fixed} + {per_group}" }
}

// What each change that's not in the plan would add to it.
import messages
import extra/data_table
import ../../src/plan { Addition }
import ./parts { Bar, reais }

table Say      | text: Literal? {
  title        | `What one more change would add`
  introduction | `Each cost is the whole rise in the plan's total. That includes what the newly freed students need from changes that are already in the plan.`
  change       | `Change`
  gain         | `More students`
  cost         | `Cost`
  shortfall    | `Extra money needed`
  none_left    | `The plan already has every change that has a cost.`
}

Say is translated

pub view Additions(additions: List<Addition>) {
  live columns = [
    data_table.column("remedy", say(:change), cell_class: "wrap"),
    data_table.column("gain", say(:gain)),
    data_table.column("rise", say(:cost)),
    data_table.column("shortfall", say(:shortfall)),
  ]
  live most = additions.map(addition => addition.gain).max() else 0
  live table = data_table.table(additions, row => row.id, @columns)

  <section class="additions">
    <hgroup><h2>{say(:title)}</h2><p>{say(:introduction)}</p></hgroup>
    <data_table.Table table={@table} label={say(:title)} empty={say(:none_left)}>
      view cell(row, field) {
        match field {
          "gain" => <Bar value={row.gain} most={@most}>"+{row.gain}"</Bar>
          "rise" => "{reais(row.rise)}"
          "shortfall" => "{reais(row.shortfall)}"
          else => "{row.remedy}"
        }
      }
    </data_table.Table>
  </section>
}

// What each change that's not in the plan would add to it.
import fields
import messages
import extra/data_table
import ../../share/survey { Reais }
import ../../src/plan { Addition }
import ./parts { Bar, reais }

table Say   | text: Literal? {
  title     | `What one more change would add`
  change    | `Change`
  gain      | `More students`
  cost      | `Cost`
  shortfall | `Extra money needed`
  none_left | `The plan already has every change that has a cost.`
}

Say is translated

data Row { id: Text, remedy: Text, gain: Int, cost: Reais, shortfall: Reais }

Row is fields.Fields

fn Row.new(addition: Addition) -> Row {
  Addition { change, gain, shortfall } = addition
  Row { id: change.id, remedy: change.remedy, gain, cost: change.cost, shortfall }
}

pub view Additions(additions: [Addition]) {
  live columns = [
    data_table.column("remedy", say(:change), cell_class: "wrap"),
    data_table.column("gain", say(:gain)),
    data_table.column("cost", say(:cost)),
    data_table.column("shortfall", say(:shortfall)),
  ]
  live rows = additions.map(addition => Row(addition))
  live most = additions.map(addition => addition.gain).max() else 0
  live table = data_table.table(@rows, row => row.id, @columns)

  <section class="additions">
    <h2>{say(:title)}</h2>
    <data_table.Table table={@table} label={say(:title)} empty={say(:none_left)}>
      view cell(row, field) {
        match field {
          "gain" => <Bar value={row.gain} most={@most}>"+{row.gain}"</Bar>
          "cost" => "{reais(row.cost)}"
          "shortfall" => "{reais(row.shortfall)}"
          else => "{row.remedy}"
        }
      }
    </data_table.Table>
  </section>
}

// The least that it costs to free each number of students, for a director who is asking for money.
import fields
import messages
import extra/data_table
import ../../share/survey { Reais }
import ../../src/plan { Proposal }
import ./parts { Bar, reais }

table Say      | text: Literal? {
  title        | `What other budgets would do`
  introduction | `Each row is the cheapest way to free more students than the row before it.`
  cost         | `Spend`
  freed        | `Could return`
  changes      | `Changes`
  no_change    | `No change`
  current      | `Your plan`
}

Say is translated

data Row { cost: Reais, freed: Int, changes: Text }

Row is fields.Fields

fn Row.new(step: Proposal) -> Row {
  remedies = step.changes.map(change => change.remedy).join(" · ")
  Row {
    cost: step.cost,
    freed: step.freed,
    changes: if remedies.is_empty() { say(:no_change) } else { remedies },
  }
}

pub view OtherBudgets(steps: [Proposal], best: Proposal, replied: Int) {
  live columns = [
    data_table.column("cost", say(:cost), sortable: false),
    data_table.column("freed", say(:freed), sortable: false),
    data_table.column("changes", say(:changes), sortable: false, cell_class: "wrap"),
  ]
  live rows = steps.map(step => Row(step))
  live table = data_table.table(@rows, row => "{row.freed}", @columns)

  <section class="other-budgets">
    <hgroup><h2>{say(:title)}</h2><p>{say(:introduction)}</p></hgroup>
    <data_table.Table table={@table} label={say(:title)}>
      view cell(row, field) {
        match field {
          "cost" => "{reais(row.cost)}"
          "freed" => <Bar value={row.freed} most={replied}>"{row.freed}"</Bar>
          else => {
            if row.freed == best.freed {
              <span class="badge warning current">{say(:current)}</span> " "
            }
            "{row.changes}"
          }
        }
      }
    </data_table.Table>
    if @table.page_count > 1 { <data_table.Footer table={@table}/> }
  </section>
}

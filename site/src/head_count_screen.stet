// The students whom one of the plan's changes pays for.
import fields
import icons { Icon }
import messages
import extra/data_table
import ../../src/head_counts { Recipient }
import ./layout { Shell }
import ./parts { PhoneLink }

table Say             | text: Literal? {
  back                | `The plan`
  summary(count: Int) | `{count, plural, =0 {This change isn't in the current plan.} one {The current plan pays for # student.} other {The current plan pays for these # students.}}`
  name                | `Name`
  phone               | `Phone`
  nobody              | `Nobody is paid for.`
}

Say is translated

data Row { id: Text, name: Text, phone: Text }

Row is fields.Fields

fn Row.new(student: Recipient) -> Row {
  Row { id: student.id, name: student.contact.name, phone: student.contact.phone }
}

view HeadCountScreen(id: Text) at "/plan/{id}" in Shell {
  live found = await Server.head_counts.get(id)
  live columns = [
    data_table.column("name", say(:name)),
    data_table.column("phone", say(:phone), sortable: false),
  ]
  live rows = @found.students.map(student => Row(student))
  live table = data_table.table(@rows, row => row.id, @columns, default_sort: "name")

  <title>{@found.remedy}</title>
  <main class="flow paid-for">
    <a class="row back" href="/plan"><Icon name={icons.arrow_left}/>{say(:back)}</a>
    <hgroup><h1>{@found.remedy}</h1><p>{say(:summary(@rows.size))}</p></hgroup>
    <data_table.DataTable table={@table} label={@found.remedy} empty={say(:nobody)}>
      view cell(row, field) {
        match field {
          "name" => <a href="/students/{row.id}">{row.name}</a>
          else => <PhoneLink phone={row.phone}/>
        }
      }
    </data_table.DataTable>
  </main>
}

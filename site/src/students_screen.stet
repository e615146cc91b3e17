// The list of former students, which is where volunteers work from.
import fields
import icons { Icon }
import messages
import extra/data_table
import ../../src/students { Listed, Status }
import ./call_buttons { CallNextButton }
import ./layout { Shell }
import ./status_badge { StatusBadge, status_label }
import ./student_forms { AddStudentsDialog }

table Say                            | text: Literal? {
  title                              | `Former students`
  add                                | `Add students`
  name                               | `Name`
  phone                              | `Phone`
  nobody                             | `Nobody is on the list yet. You can paste it from a spreadsheet.`
  status                             | `Status`
  progress(replied: Int, total: Int) | `{replied} of {total} have replied.`
}

Say is translated

view StudentsScreen() at "/students" in Shell {
  live everyone = await Server.students.list()
  live replied = @everyone.count(it => it.status is :replied_by_phone | :replied_online)
  var is_adding = false

  <title>{say(:title)}</title>
  <main class="flow">
    <header>
      <hgroup><h1>{say(:title)}</h1><p>{say(:progress(@replied, @everyone.size))}</p></hgroup>
      <button on.click={@is_adding = true}><Icon name={icons.user_plus}/>{say(:add)}</button>
      <CallNextButton/>
    </header>
    <StudentTable everyone={@everyone}/>
    if @is_adding { <AddStudentsDialog on.close={@is_adding = false}/> }
  </main>
}

data Row { id: Text, name: Text, phone: Text, status: Status }

Row is fields.Fields

fn Row.new(student: Listed) -> Row {
  Row { id: student.id, name: student.contact.name, phone: student.phone, status: student.status }
}

view StudentTable(everyone: [Listed]) {
  live statuses =
    Status.all.map(it => data_table.FilterOption { value: it.name, label: status_label(it) })
  live columns = [
    data_table.column("name", say(:name)),
    data_table.column("phone", say(:phone), sortable: false),
    data_table.column("status", say(:status), options: @statuses),
  ]
  live rows = everyone.map(student => Row(student))
  live table = data_table.table(@rows, row => row.id, @columns, default_sort: "name")

  <data_table.DataTable table={@table} label={say(:title)} empty={say(:nobody)}>
    view cell(row, field) {
      match field {
        "name" => <a class="row-link" href="/students/{row.id}">{row.name}</a>
        "status" => <StatusBadge status={row.status}/>
        else => "{@table.cell_text(row, field)}"
      }
    }
  </data_table.DataTable>
}

// The list of former students, which is where volunteers work from.
import fields
import icons { Icon }
import messages
import extra/data_table
import ../../src/students { Listed }
import ./layout { Shell }
import ./student_forms { AddStudentsDialog }

table Say | text: Literal? {
  title   | `Former students`
  add     | `Add students`
  name    | `Name`
  phone   | `Phone`
  nobody  | `Nobody is on the list yet. You can paste it from a spreadsheet.`
}

Say is translated

view StudentsScreen() at "/students" in Shell {
  live everyone = await Server.students.list()
  var is_adding = false

  <title>{say(:title)}</title>
  <main class="flow">
    <header>
      <hgroup><h1>{say(:title)}</h1></hgroup>
      <button on.click={@is_adding = true}><Icon name={icons.user_plus}/>{say(:add)}</button>
    </header>
    <StudentTable everyone={@everyone}/>
    if @is_adding { <AddStudentsDialog on.close={@is_adding = false}/> }
  </main>
}

data Row { id: Text, name: Text, phone: Text }

Row is fields.Fields

fn Row.new(student: Listed) -> Row {
  Row { id: student.id, name: student.contact.name, phone: student.contact.phone }
}

view StudentTable(everyone: [Listed]) {
  live columns = [
    data_table.column("name", say(:name)),
    data_table.column("phone", say(:phone), sortable: false),
  ]
  live rows = everyone.map(student => Row(student))
  live table = data_table.table(@rows, row => row.id, @columns, default_sort: "name")

  <data_table.DataTable table={@table} label={say(:title)} empty={say(:nobody)}>
    view cell(row, field) {
      match field {
        "name" => <a class="row-link" href="/students/{row.id}">{row.name}</a>
        else => "{@table.cell_text(row, field)}"
      }
    }
  </data_table.DataTable>
}

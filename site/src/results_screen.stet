// What the students have said, by student and by obstacle.
import fields
import messages
import extra/data_table { FilterOption, Query }
import ../../src/results { Standing, Tally }
import ./clear_words { ClearQuestion, WrittenIn }
import ./layout { Shell }
import ./parts { Bar }

table Say       | text: Literal? {
  title         | `Replies`
  introduction  | `Where the current plan leaves each student who has replied.`
  by_student    | `By student`
  name          | `Name`
  phone         | `Phone`
  under_plan    | `Under the plan`
  remaining     | `Still in the way`
  can_return    | `Could return`
  kept_away     | `Still kept away`
  no_replies    | `No replies count yet.`
  by_obstacle   | `By obstacle`
  obstacle      | `Obstacle`
  ticked        | `Ticked by`
  only_obstacle | `The only obstacle for`
  in_plan       | `In the plan`
  no_obstacles  | `The survey has no obstacles yet.`
}

Say is translated

view ResultsScreen(edit filter: Text = "") at "/replies" in Shell {
  live found = await Server.results.get()

  <title>{say(:title)}</title>
  <main class="flow">
    <hgroup><h1>{say(:title)}</h1><p>{say(:introduction)}</p></hgroup>
    <Standings standings={@found.outcomes} filter={edit @filter}/>
    <Tallies tallies={@found.tallies}/>
  </main>
}

// `remaining` is its column's text, which the table sorts and searches by.
data StandingRow { id: Text, name: Text, phone: Text, can_return: Bool, remaining: Text }

StandingRow is fields.Fields

fn StandingRow.new(standing: Standing) -> StandingRow {
  var remaining = copy standing.remaining
  if not standing.other.is_empty() { remaining.push("“{standing.other}”") }
  StandingRow {
    id: standing.student_id,
    name: standing.contact.name,
    phone: standing.contact.phone,
    can_return: standing.can_return,
    remaining: remaining.join(" · "),
  }
}

// The filter is kept in the address, so that the plan can link to those whom it frees.
view Standings(standings: [Standing], edit filter: Text) {
  var query = Query {}
  var to_clear: Standing? = none
  live with_words =
    Map.of(standings.filter(it => not it.other.is_empty()), it => (it.student_id, it))
  live verdicts = [
    FilterOption { value: "true", label: say(:can_return) },
    FilterOption { value: "false", label: say(:kept_away) },
  ]
  live columns = [
    data_table.column("name", say(:name)),
    data_table.column("phone", say(:phone), sortable: false),
    data_table.column("can_return", say(:under_plan), options: @verdicts),
    data_table.column("remaining", say(:remaining), cell_class: "wrap"),
  ]
  live rows = standings.map(standing => StandingRow(standing))
  live table = data_table.table(
    @rows,
    row => row.id,
    @columns,
    Query { ..@query, filter: @filter },
    default_sort: "name",
    on.query: (@filter, @query) = (value.filter, value),
  )

  <div class="stack outcomes">
    <data_table.DataTable table={@table} label={say(:by_student)} empty={say(:no_replies)}>
      view cell(row, field) {
        match field {
          "name" => <a href="/students/{row.id}">{row.name}</a>
          "can_return" if row.can_return => <span class="badge success">{say(:can_return)}</span>
          "can_return" => <span class="badge">{say(:kept_away)}</span>
          "remaining" if @with_words.get(row.id) is some(standing) => {
            <WrittenIn text={row.remaining} standing={standing} on.clear={@to_clear = standing}/>
          }
          else => "{@table.cell_text(row, field)}"
        }
      }
    </data_table.DataTable>
    <ClearQuestion about={edit @to_clear}/>
  </div>
}

view Tallies(tallies: List<Tally>) {
  live columns = [
    data_table.column("obstacle", say(:obstacle), cell_class: "wrap"),
    data_table.column("ticked", say(:ticked)),
    data_table.column("only_obstacle", say(:only_obstacle)),
  ]
  live most = tallies.map(tally => tally.ticked).max() else 0
  live table = data_table.table(tallies, tally => tally.id, @columns, default_sort: "-ticked")

  <section class="tallies">
    <h2>{say(:by_obstacle)}</h2>
    <data_table.Table table={@table} label={say(:by_obstacle)} empty={say(:no_obstacles)}>
      view cell(tally, field) {
        match field {
          "obstacle" if tally.is_removed => {
            <span>"{tally.obstacle} "</span> <span class="badge warning">{say(:in_plan)}</span>
          }
          "ticked" => <Bar value={tally.ticked} most={@most}>"{tally.ticked}"</Bar>
          else => "{@table.cell_text(tally, field)}"
        }
      }
    </data_table.Table>
    if @table.page_count > 1 { <data_table.Footer table={@table}/> }
  </section>
}

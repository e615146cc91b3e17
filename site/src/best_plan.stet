// The best plan, beside a picture of the school at night, which has a window for each student.
import messages
import ../../src/plan { Change, Report }
import ./parts { reais }
import ./price_words { cost_in_words }

table Say                            | text: Literal? {
  headline(freed: Int, replied: Int) | `{freed} of {replied, plural, one {# student} other {# students}} could return`
  already_free(count: Int)           | `That includes {count} who ticked no obstacle.`
  freed                              | `Could return`
  close                              | `One more change away`
  further                            | `Two or more changes away`
  out_of_reach                       | `Need something that has no price yet`
  changes(count: Int)                | `{count, plural, =0 {No change to make} one {Make this change} other {Make these # changes}}`
  no_changes                         | `Nothing that this budget can pay for would free anyone else.`
  removes(obstacle: Text)            | `Removes: {obstacle}`
  head_count(count: Int)             | `For {count, plural, one {# student} other {# students}}`
  total                              | `Total`
  left(amount: Text, budget: Text)   | `That leaves {amount} of the {budget} budget.`
  call_back                          | `See who to call back`
}

Say is translated

pub view BestPlan(report: Report) {
  <div class="best-plan">
    <div class="night">
      <h2>{say(:headline(report.best.freed, report.replied))}</h2>
      if report.already_free > 0 { <p>{say(:already_free(report.already_free))}</p> }
      <Windows groups={groups_of(report)}/>
    </div>
    <Changes report={report}/>
  </div>
}

data Group { class: Literal, label: Say, count: Int }

fn groups_of(report: Report) -> List<Group> {
  // Someone who is one change away is in just one addition's gain.
  close = report.additions.sum(addition => addition.gain)
  further = report.replied - report.best.freed - close - report.out_of_reach
  [
    Group { class: "freed", label: :freed, count: report.best.freed },
    Group { class: "close", label: :close, count: close },
    Group { class: "further", label: :further, count: further },
    Group { class: "out-of-reach", label: :out_of_reach, count: report.out_of_reach },
  ]
}

// With more students than this, the windows are drawn smaller.
const most_large_windows = 120

view Windows(groups: [Group]) {
  <div
    class="windows"
    class.many={groups.sum(it => it.count) > most_large_windows}
    aria-hidden="true"
  >
    for i, group in groups key i {
      for _window in 0..group.count { <span class="window {group.class}"></span> }
    }
  </div>
  <ul class="legend">
    for i, group in groups key i {
      <li><span class="window {group.class}"></span>{say(group.label)}<b>"{group.count}"</b></li>
    }
  </ul>
}

view Changes(report: Report) {
  live best = report.best

  <div class="changes">
    <h2>{say(:changes(@best.changes.size))}</h2>
    if @best.changes.is_empty() { <p class="muted">{say(:no_changes)}</p> }
    <ul class="list">
      for change in @best.changes { <ChangeRow change={change}/> }
    </ul>
    <p class="total">{say(:total)}<b class="number">{reais(@best.cost)}</b></p>
    <p class="muted">{say(:left(reais(report.budget - @best.cost), reais(report.budget)))}</p>
    if @best.freed > 0 {
      <a href="/replies?filter=can_return:true">{say(:call_back)}</a>
    }
  </div>
}

view ChangeRow(change: Change) {
  live head_count = say(:head_count(change.head_count))

  <li>
    <div>
      <strong>{change.remedy}</strong>
      <small>{say(:removes(change.obstacle))}</small>
      <small>
        <a class="head-count" href="/plan/{change.id}" aria-label="{@head_count}: {change.remedy}">
          {@head_count}
        </a>
        " · "
        <span class="made-up">{cost_in_words(change)}</span>
      </small>
    </div>
    <span class="number">{reais(change.cost)}</span>
  </li>
}

// The director's plan: what to change, who could then return, and what one more change would add.
import editing { Draft }
import locale
import messages
import ../../share/survey { Amount }
import ../../src/newcomers
import ../../src/plan { Report }
import ./additions { Additions }
import ./amount_fields { AmountField }
import ./best_plan { BestPlan }
import ./layout { Shell }
import ./other_budgets { OtherBudgets }

table Say                   | text: Literal? {
  title                     | `The plan`
  rule                      | `A student counts only when every obstacle they ticked is removed.`
  budget                    | `Budget in reais`
  set_budget                | `Set budget`
  no_replies                | `The plan appears with the first reply`
  step_obstacles            | `List the obstacles, and what it would cost to remove each`
  step_students             | `Add your former students`
  step_volunteers           | `Invite volunteers to call them`
  share                     | `Students can also reply by themselves, if you send them this site's address.`
  unpriced(names: Text)     | `These have no cost yet, so no plan removes them: {names}.`
  waiting(count: Int)       | `{count, plural, one {# reply doesn't count yet, since its author hasn't been matched.} other {# replies don't count yet, since their authors haven't been matched.}}`
  not_asked_all(count: Int) | `{count, plural, one {# student} other {# students}} replied before an obstacle was added, so the count may be too hopeful.`
}

Say is translated

view PlanScreen() at "/plan" in Shell {
  live report = await Server.plan.report()
  live waiting = await Server.newcomers.count()

  <title>{say(:title)}</title>
  <main class="flow">
    <header>
      <hgroup><h1>{say(:title)}</h1><p>{say(:rule)}</p></hgroup>
      <BudgetForm budget={@report.budget}/>
    </header>
    if @report.replied == 0 { <FirstSteps/> } else { <BestPlan report={@report}/> }
    <Caveats report={@report} waiting={@waiting}/>
    if @report.replied > 0 {
      <Additions additions={@report.additions}/>
      <OtherBudgets steps={@report.other_budgets} best={@report.best} replied={@report.replied}/>
    }
  </main>
}

view BudgetForm(budget: Amount) {
  // After a reload, unsaved typing is only put back if the field opens just as it did before.
  var draft = Draft.of(budget).preset((edit new) => amount_fields.respell(edit new, budget))

  <form class="budget" edits={edit @draft} key={1} on.submit={await Server.plan.set_budget(form)}>
    <AmountField label={say(:budget)} saved={budget} draft={edit @draft}/>
    <button class="primary">{say(:set_budget)}</button>
  </form>
}

view FirstSteps() {
  <div class="card stack">
    <h2>{say(:no_replies)}</h2>
    <ol>
      <li><a href="/obstacles">{say(:step_obstacles)}</a></li>
      <li><a href="/students">{say(:step_students)}</a></li>
      <li><a href="/people">{say(:step_volunteers)}</a></li>
    </ol>
    <p class="muted">{say(:share)}</p>
  </div>
}

// Whatever might make the plan misleading.
view Caveats(report: Report, waiting: Int) {
  if report.unpriced.is_empty() and waiting == 0 and report.not_asked_all == 0 { return }
  <ul class="alert warning caveats">
    if not report.unpriced.is_empty() {
      <li><a href="/obstacles">{say(:unpriced(locale.list(report.unpriced)))}</a></li>
    }
    if waiting > 0 { <li><a href="/newcomers">{say(:waiting(waiting))}</a></li> }
    if report.not_asked_all > 0 { <li>{say(:not_asked_all(report.not_asked_all))}</li> }
  </ul>
}

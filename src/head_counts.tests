// The lists of students behind the plan's head counts.
import test_tabs { css }
import server/scenarios { becomes_true }
import ./account { joined }
import ./helpers/actions { names_paid_for, set_budget_to }
import ./helpers/schools { School, group_cost_school }
import ./helpers/screens { rows }
import ./main { play }
import ./obstacles

with scenarios

test "a list has the students' numbers, and follows the plan while it's open" with test_tabs {
  play(() => {
    School { director, fare, .. } = group_cost_school(100)
    tab = director.open_tab("/plan/{fare}")
    expect tab.is_visible("Fix Fare")
      and tab.is_visible("The current plan pays for these 2 students.")
    expect rows(tab, ".paid-for", 2) == ["Ana | 3222-1000", "Bia | No phone number"]

    set_budget_to(director, 270)
    expect becomes_true(5s, () => tab.texts(css("tbody a[href^='/']")) == ["Ana", "Bia", "Caio"])
    set_budget_to(director, 99.99)
    expect becomes_true(5s, () => tab.is_visible("This change isn't in the current plan."))
    expect tab.count(css("tbody a")) == 0
  })
}

test "a change that's off the survey has an empty list, and an unknown one has none" {
  play(() => {
    School { director, fare, .. } = group_cost_school(720)
    director.send(Server.obstacles.set_asked(fare, false))
    expect names_paid_for(director, fare).is_empty()
    expect names_paid_for(director, "unknown") fails e and e.kind is :not_found
  })
}

test "only the director opens a list, or can tell that there is one" {
  play(() => {
    School { vera, fare, .. } = group_cost_school(100)
    caller = if each(true, false) { joined("ana") } else { copy vera }
    for id in [fare, "unknown"] {
      expect names_paid_for(caller, id) fails e and e.kind is :forbidden
    }
  })
}

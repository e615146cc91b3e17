import test_tabs { css }
import server/scenarios { TestClient, becomes_true }
import ../share/survey { Amount }
import ./account { joined, signed_in }
import ./main { play }
import ./obstacles { per_group }
import ./people { volunteer }
import ./phone_replies { take_call }
import ./plan { rows, set_budget_to }
import ./students { add_student }

with scenarios

pub data School { director: TestClient, fare: Text, care: Text, start: Text }

// Nine students have replied.
pub fn priced_school(budget: Amount) -> School {
  director = signed_in("director")
  fare = director.send(Server.obstacles.add(per_group("Fare", none, 50)))
  care = director.send(Server.obstacles.add(per_group("Child care", 200, 100, 2)))
  start = director.send(Server.obstacles.add(per_group("Start", 120, none)))
  take_call(director, add_student(director, "Ana", "3222-1000"), [copy fare])
  take_call(director, add_student(director, "Bia"), [copy fare])
  take_call(director, add_student(director, "Caio", "3222-3000"), [copy fare, copy start])
  take_call(director, add_student(director, "Davi"), [copy start])
  take_call(director, add_student(director, "Eva"), [copy care])
  take_call(director, add_student(director, "Flor"), [copy care, copy fare])
  take_call(director, add_student(director, "Gil"), [copy care, copy start])
  take_call(director, add_student(director, "Hugo"), [copy fare], "saúde")
  take_call(director, add_student(director, "Iara"), [])
  set_budget_to(director, budget)
  School { director, fare, care, start }
}

pub fn names_paid_for(director: TestClient, id: Str) -> List<Text> {
  director.send(Server.head_counts.get(id)).students.map(it => Text(it.contact.name)).sorted()
}

test "a list has the students' numbers, and follows the plan while it's open" with test_tabs {
  play(() => {
    School { director, fare, .. } = priced_school(100)
    tab = director.open_tab("/plan/{fare}")
    expect tab.is_visible("Fix Fare")
      and tab.is_visible("The current plan pays for these 2 students.")
    expect rows(tab, ".paid-for", 2) == ["Ana | 3222-1000", "Bia | No phone number"]

    set_budget_to(director, 270)
    expect becomes_true(5s, () => tab.texts(css("tbody a[href^='/']")) == ["Ana", "Bia", "Caio"])
    set_budget_to(director, 99.99)
    expect becomes_true(5s, () => tab.is_visible("This change isn't in the current plan."))
    expect tab.count(css("tbody a")) == 0
  })
}

test "a change that's off the survey has an empty list, and an unknown one has none" {
  play(() => {
    School { director, fare, .. } = priced_school(720)
    director.send(Server.obstacles.set_asked(fare, false))
    expect names_paid_for(director, fare).is_empty()
    expect names_paid_for(director, "unknown") fails e and e.kind is :not_found
  })
}

test "only the director opens a list, or can tell that there is one" {
  play(() => {
    fare = priced_school(100).fare
    caller = if each(true, false) { joined("ana") } else { volunteer("vera") }
    for id in [fare, "unknown"] {
      expect names_paid_for(caller, id) fails e and e.kind is :forbidden
    }
  })
}

// The schools that scenes start from.
import server/scenarios { TestClient, wait }
import ../../share/survey { Amount }
import ../account { joined, signed_in }
import ../obstacles { Details }
import ../people { volunteer }
import ../plan
import ../students
import ./actions { add_obstacle, add_student, per_group, priced, reply, set_budget_to, take_call }

// Vera is a volunteer, and `fare` is the id of the obstacle Fare.
pub data School { director: TestClient, vera: TestClient, fare: Text }

fn School.new(fare: Details, others: [Details], budget: Amount) -> School {
  director = signed_in("director")
  id = director.send(Server.obstacles.add(fare))
  for details in others { _ = director.send(Server.obstacles.add(details)) }
  set_budget_to(director, budget)
  School { director, vera: volunteer("vera"), fare: id }
}

// The id of the obstacle that has this name.
pub fn School.obstacle(self, name: Str) -> Text {
  all = @director.send(Server.obstacles.list())
  copy (all.first_where(it => it.details.name == name) else panic("it's been added")).id
}

// The id of the entry that has this name.
pub fn School.entry(self, name: Str) -> Text {
  all = @vera.send(Server.students.list())
  copy (all.first_where(it => it.contact.name == name) else panic("it's been added")).id
}

// Vera pastes this line, and records a call. `ticked` has the obstacles' names.
pub fn School.add_called(self, line: Str, ticked: [Str], other: Str = "") {
  take_call(@vera, add_student(@vera, line), ticked.map(name => @obstacle(name)), other)
}

// Someone joins with this name and number, and ticks Fare.
pub fn School.arrive(self, login: Str, name: Str, phone: Str = "") -> TestClient {
  newcomer = joined(login, phone, name)
  reply(newcomer, [copy @fare])
  newcomer
}

// The plan's obstacles, how many it frees of those who count, and its total.
pub fn School.summary(self) -> Text {
  plan.Report { best, replied, .. } = @director.send(Server.plan.report())
  names = best.changes.map(it => it.obstacle)
  changes: Text = if names.is_empty() { "Nothing" } else { names.join(" + ") }
  "{changes} frees {best.freed} of {replied} for {best.cost}"
}

// ## With no students

// Opens a survey about the fare and child care, with no budget and no volunteer. Returns their ids.
pub fn open_survey() -> (Text, Text) {
  director = signed_in("director")
  (add_obstacle(director, "Fare", 100), add_obstacle(director, "Child care", 200))
}

// Its one obstacle is Fare, at R$50 per student, and its budget is R$220.
pub fn fare_school() -> School { School(per_group("Fare", none, 50), [], budget: 220) }

// ## With replies

// Nine students have replied, and one hasn't. Worked out by hand, the most that a sum can free is
// 1 for nothing, 2 for R$100 (Start), 3 for R$300 (Fare), 5 for R$400 (Fare and Start), 6 for
// R$850 (all but Care), 7 for R$900 (Fare, Care and Start) and 8 for R$1,350 (all five).
pub fn fixed_cost_school() -> School {
  others = [priced("Meal", 250), priced("Care", 500), priced("Start", 100), priced("Books", 200)]
  school = School(priced("Fare", 300), others, budget: 650)
  school.add_called("Ana 3222-1000", ["Fare"])
  school.add_called("Bia", ["Fare"])
  school.add_called("Caio", ["Fare", "Start"])
  school.add_called("Davi", ["Start"])
  school.add_called("Eva", ["Care"])
  school.add_called("Flor", ["Care", "Fare"])
  school.add_called("Gil", ["Meal", "Books"])
  school.add_called("Hugo", ["Fare"], "My health")
  school.add_called("Iara", [])
  _ = add_student(school.vera, "João")
  school
}

// Nine students have replied, and each obstacle has another kind of price.
pub fn group_cost_school(budget: Amount) -> School {
  others = [per_group("Child care", 200, 100, 2), priced("Start", 120)]
  school = School(per_group("Fare", none, 50), others, budget)
  school.add_called("Ana 3222-1000", ["Fare"])
  school.add_called("Bia", ["Fare"])
  school.add_called("Caio 3222-3000", ["Fare", "Start"])
  school.add_called("Davi", ["Start"])
  school.add_called("Eva", ["Child care"])
  school.add_called("Flor", ["Child care", "Fare"])
  school.add_called("Gil", ["Child care", "Start"])
  school.add_called("Hugo", ["Fare"], "saúde")
  school.add_called("Iara", [])
  school
}

// Vera recorded six calls yesterday, four of them with words. The plan is Fare and Start, and frees
// Ana and Eva for R$170.
pub fn polite_school() -> School {
  school = School(per_group("Fare", none, 50), [priced("Start", 120)], budget: 220)
  school.add_called("Ana", ["Fare"])
  school.add_called("Bia", ["Fare"], "nenhum")
  school.add_called("Caio", [], "obrigado!")
  school.add_called("Davi", ["Start"], "saúde")
  school.add_called("Eva", ["Start"])
  school.add_called("Flor", ["Fare"], "nenhum")
  wait(24h)
  school
}

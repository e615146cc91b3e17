// A school whose one obstacle is Fare, at R$50 per student, with a budget of R$220.
import server/scenarios { TestClient }
import ../share/survey { Reais }
import ./account { joined, signed_in }
import ./helpers/actions { per_group, reply, set_budget_to }
import ./obstacles
import ./people { volunteer }
import ./plan

pub data FareSchool { director: TestClient, vera: TestClient, fare: Text }

pub fn fare_school() -> FareSchool {
  director = signed_in("director")
  fare = director.send(Server.obstacles.add(per_group("Fare", none, 50)))
  set_budget_to(director, 220)
  FareSchool { director, vera: volunteer("vera"), fare }
}

// Someone joins with this name and number, and ticks Fare.
pub fn FareSchool.arrive(self, login: Str, name: Str, phone: Str) -> TestClient {
  newcomer = joined(login, phone, name)
  reply(newcomer, [copy @fare])
  newcomer
}

// How many students the plan frees, and what it costs.
pub fn FareSchool.best(self) -> (Int, Reais) {
  best = @director.send(Server.plan.report()).best
  (best.freed, best.cost)
}

import server/scenarios { TestClient, anonymous, kill, start, wait }
import ./account { joined, signed_in }
import ./head_counts { names_paid_for }
import ./main { play }
import ./my_reply { delete_reply, reply, saved_answers }
import ./obstacles { add_obstacle, per_group }
import ./people { volunteer }
import ./phone_replies { recorded_answers, take_call }
import ./plan { set_budget_to }
import ./student_links { linked }
import ./students { add_student }
import ./newcomers

with scenarios

pub fn clearing(student_id: Str, words: Str) -> calls.ExportCall<()> {
  Server.written_in.clear(student_id, Seen.of(Text(words)))
}

pub data School {
  director: TestClient,
  vera: TestClient,
  fare: Text,
  later: Text,
  bia: Text,
  davi: Text,
  flor: Text,
}

// Vera recorded six calls yesterday. The plan is Fare and Start, and frees Ana and Eva for R$170.
pub fn polite_school() -> School {
  (director, vera) = (signed_in("director"), volunteer("vera"))
  fare = director.send(Server.obstacles.add(per_group("Fare", none, 50)))
  later = add_obstacle(director, "Start", 120)
  set_budget_to(director, 220)

  _ = add_caller(vera, "Ana", [fare])
  bia = add_caller(vera, "Bia", [fare], "nenhum")
  _ = add_caller(vera, "Caio", [], "obrigado!")
  davi = add_caller(vera, "Davi", [later], "saúde")
  _ = add_caller(vera, "Eva", [later])
  flor = add_caller(vera, "Flor", [fare], "nenhum")
  wait(24h)
  School { director, vera, fare, later, bia, davi, flor }
}

fn add_caller(staff: TestClient, name: Str, ticked: [Text], other: Str = "") -> Text {
  id = add_student(staff, name)
  take_call(staff, id, ticked, other)
  id
}

// The plan's obstacles, how many it frees, and its total.
fn summary(director: TestClient) -> Text {
  best = director.send(Server.plan.report()).best
  "{best.changes.map(it => it.obstacle).join(" and ")} frees {best.freed} for {best.cost}"
}

const at_first = "Fare and Start frees 2 for 170.00"

test "clearing takes out one student's words, and outlasts a restart" {
  play(() => {
    School { director, vera, fare, bia, flor, .. } = polite_school()
    expect summary(director) == at_first
    director.send(clearing(bia, "nenhum"))
    if each(false, true) {
      kill()
      start([])
    }

    expect summary(director) == "Fare and Start frees 3 for 220.00"
    expect names_paid_for(director, fare) == ["Ana", "Bia"]
    expect recorded_answers(vera, bia) == Answers { ticked: [copy fare] }
    expect recorded_answers(vera, flor) == Answers { ticked: [fare], other: "nenhum" }
  })
}

test "only the director can clear words, and a refusal confirms no guess at them" {
  play(() => {
    School { vera, later, davi, .. } = polite_school()
    request = clearing(davi, each("saúde", "nenhum"))
    for caller in [copy vera, joined("ana"), linked(vera, davi, "davi")] {
      expect caller.send(request) fails e and e.kind is :forbidden
    }

    expect anonymous().post_call(request).status() == 401
    expect recorded_answers(vera, davi) == Answers { ticked: [later], other: "saúde" }
  })
}

test "words that the director wasn't shown aren't cleared" {
  play(() => {
    School { director, vera, fare, bia, .. } = polite_school()
    words = each("minha mãe está doente", "Nenhum", "nenhum.")
    take_call(vera, bia, [copy fare], words)
    expect director.send(clearing(bia, each("nenhum", ""))) fails e
      and e.code == "changed_elsewhere"
    expect recorded_answers(vera, bia) == Answers { ticked: [fare], other: words }
  })
}

test "clearing keeps ticks that were changed since the words were shown" {
  play(() => {
    School { director, vera, later, bia, .. } = polite_school()
    take_call(vera, bia, [copy later], "nenhum")
    director.send(Server.obstacles.set_asked(later, each(true, false)))
    director.send(clearing(bia, "nenhum"))
    expect recorded_answers(vera, bia) == Answers { ticked: [later] }
  })
}

test "clearing doesn't bring back a reply that's gone" {
  play(() => {
    School { director, vera, bia, .. } = polite_school()
    match each("erased", "deleted", "removed") {
      "erased" => vera.send(Server.phone_replies.erase(bia, Seen.of(recorded_answers(vera, bia))))
      "deleted" => delete_reply(linked(vera, bia, "bia"))
      else =>
        director.send(Server.students.remove(Seen.of(director.send(Server.students.one(bia)))))
    }

    expect director.send(clearing(bia, "nenhum")) fails e and e.kind is :not_found
    expect director.send(Server.plan.report()).replied == 5
  })
}

test "a student's own words aren't cleared, and nor are those of the call beneath them" {
  play(() => {
    School { director, vera, fare, bia, .. } = polite_school()
    (student, hers) = (linked(vera, bia, "bia"), Answers { ticked: [fare], other: "nenhum" })
    reply(student, hers.ticked, hers.other)
    expect director.send(clearing(bia, "nenhum")) fails e and e.kind is :forbidden
    expect saved_answers(student) == hers and summary(director) == at_first

    director.send(Server.newcomers.undo_match(people.id_of(director, "bia"), bia))
    expect recorded_answers(vera, bia) == hers
  })
}

import test_tabs { BrowserTab, css, role }
import server/scenarios { TestClient, anonymous, becomes_true, kill, start, wait }
import ./account { joined, signed_in }
import ./helpers/actions {
  add_obstacle, add_student, clearing, delete_reply, erase_call, linked, names_paid_for, per_group,
  recorded_answers, remove_student, reply, saved_answers, set_budget_to, take_call,
}
import ./helpers/screens { rows }
import ./main { play }
import ./newcomers
import ./obstacles
import ./people { volunteer }
import ./plan

with scenarios

pub data School {
  director: TestClient,
  vera: TestClient,
  fare: Text,
  later: Text,
  bia: Text,
  davi: Text,
  flor: Text,
}

// Vera recorded six calls yesterday. The plan is Fare and Start, and frees Ana and Eva for R$170.
pub fn polite_school() -> School {
  (director, vera) = (signed_in("director"), volunteer("vera"))
  fare = director.send(Server.obstacles.add(per_group("Fare", none, 50)))
  later = add_obstacle(director, "Start", 120)
  set_budget_to(director, 220)

  _ = add_caller(vera, "Ana", [fare])
  bia = add_caller(vera, "Bia", [fare], "nenhum")
  _ = add_caller(vera, "Caio", [], "obrigado!")
  davi = add_caller(vera, "Davi", [later], "saúde")
  _ = add_caller(vera, "Eva", [later])
  flor = add_caller(vera, "Flor", [fare], "nenhum")
  wait(24h)
  School { director, vera, fare, later, bia, davi, flor }
}

fn add_caller(staff: TestClient, name: Str, ticked: [Text], other: Str = "") -> Text {
  id = add_student(staff, name)
  take_call(staff, id, ticked, other)
  id
}

// The plan's obstacles, how many it frees, and its total.
fn summary(director: TestClient) -> Text {
  best = director.send(Server.plan.report()).best
  "{best.changes.map(it => it.obstacle).join(" and ")} frees {best.freed} for {best.cost}"
}

const at_first = "Fare and Start frees 2 for 170.00"

test "clearing takes out one student's words, and outlasts a restart" {
  play(() => {
    School { director, vera, fare, bia, flor, .. } = polite_school()
    expect summary(director) == at_first
    director.send(clearing(bia, "nenhum"))
    if each(false, true) {
      kill()
      start([])
    }

    expect summary(director) == "Fare and Start frees 3 for 220.00"
    expect names_paid_for(director, fare) == ["Ana", "Bia"]
    expect recorded_answers(vera, bia) == Answers { ticked: [copy fare] }
    expect recorded_answers(vera, flor) == Answers { ticked: [fare], other: "nenhum" }
  })
}

test "only the director can clear words, and a refusal confirms no guess at them" {
  play(() => {
    School { vera, later, davi, .. } = polite_school()
    request = clearing(davi, each("saúde", "nenhum"))
    for caller in [copy vera, joined("ana"), linked(vera, davi, "davi")] {
      expect caller.send(request) fails e and e.kind is :forbidden
    }

    expect anonymous().post_call(request).status() == 401
    expect recorded_answers(vera, davi) == Answers { ticked: [later], other: "saúde" }
  })
}

test "words that the director wasn't shown aren't cleared" {
  play(() => {
    School { director, vera, fare, bia, .. } = polite_school()
    words = each("minha mãe está doente", "Nenhum", "nenhum.")
    take_call(vera, bia, [copy fare], words)
    expect director.send(clearing(bia, each("nenhum", ""))) fails e
      and e.code == "changed_elsewhere"
    expect recorded_answers(vera, bia) == Answers { ticked: [fare], other: words }
  })
}

test "clearing keeps ticks that were changed since the words were shown" {
  play(() => {
    School { director, vera, later, bia, .. } = polite_school()
    take_call(vera, bia, [copy later], "nenhum")
    director.send(Server.obstacles.set_asked(later, each(true, false)))
    director.send(clearing(bia, "nenhum"))
    expect recorded_answers(vera, bia) == Answers { ticked: [later] }
  })
}

test "clearing doesn't bring back a reply that's gone" {
  play(() => {
    School { director, vera, bia, .. } = polite_school()
    match each("erased", "deleted", "removed") {
      "erased" => erase_call(vera, bia)
      "deleted" => delete_reply(linked(vera, bia, "bia"))
      else => remove_student(director, bia)
    }

    expect director.send(clearing(bia, "nenhum")) fails e and e.kind is :not_found
    expect director.send(Server.plan.report()).replied == 5
  })
}

test "a student's own words aren't cleared, and nor are those of the call beneath them" {
  play(() => {
    School { director, vera, fare, bia, .. } = polite_school()
    (student, hers) = (linked(vera, bia, "bia"), Answers { ticked: [fare], other: "nenhum" })
    reply(student, hers.ticked, hers.other)
    expect director.send(clearing(bia, "nenhum")) fails e and e.kind is :forbidden
    expect saved_answers(student) == hers and summary(director) == at_first

    director.send(Server.newcomers.undo_match(people.id_of(director, "bia"), bia))
    expect recorded_answers(vera, bia) == hers
  })
}

// ## Through the page

fn clear_on(tab: BrowserTab, name: Str) {
  tab.click("Clear what {name} said")
  tab.click("Clear")
}

// What's still in each student's way.
fn remaining_on(tab: BrowserTab) -> List<Text> {
  tab.texts(css(".outcomes tbody tr > :last-child"))
}

// The plan's headline, its changes and its total.
fn plan_on(tab: BrowserTab) -> List<Text> { tab.texts(css(".night h2, .changes strong, .total b")) }

test "the director is asked first, and can go back" with test_tabs {
  play(() => {
    director = polite_school().director
    tab = director.open_tab("/plan")
    expect tab.texts(css(".legend b")) == ["2", "0", "0", "4"]
    tab.click("Replies")
    before: List<Text> = [
      "", "“nenhum” Clear", "“obrigado!” Clear", "“saúde” Clear", "", "“nenhum” Clear",
    ]
    expect remaining_on(tab) == before

    tab.click("Clear what Bia said")
    expect tab.has_text(role(:dialog), "Clear what Bia said?")
    expect tab.has_text(role(:dialog), "“nenhum”") and not tab.has_text(role(:dialog), "every plan")
    tab.click("Go back")
    expect remaining_on(tab) == before and summary(director) == at_first

    clear_on(tab, "Bia")
    if each(false, true) {
      kill()
      start([])
      tab.reload()
    }

    expect rows(tab, ".outcomes", 4) == [
      "Ana |  | Could return | ",
      "Bia |  | Could return | ",
      "Caio |  | Still kept away | “obrigado!” Clear",
      "Davi |  | Still kept away | “saúde” Clear",
      "Eva |  | Could return | ",
      "Flor |  | Still kept away | “nenhum” Clear",
    ]

    tab.click("Plan")
    expect plan_on(tab) == ["3 of 6 students could return", "Fix Fare", "Fix Start", "R$220"]
    expect tab.texts(css(".legend b")) == ["3", "0", "0", "3"]
    tab.click("For 2 students: Fix Fare")
    expect tab.texts(css(".paid-for tbody a[href^='/']")) == ["Ana", "Bia"]
  })
}

test "every figure follows once two students' words are cleared" with test_tabs {
  play(() => {
    tab = polite_school().director.open_tab("/replies")
    clear_on(tab, "Bia")
    clear_on(tab, "Flor")
    expect rows(tab, ".tallies", 3) == ["Fare In the plan | 3 | 3", "Start | 2 | 1"]
    expect remaining_on(tab) == ["", "", "“obrigado!” Clear", "Start · “saúde” Clear", "Start", ""]

    tab.click("Plan")
    expect plan_on(tab) == ["3 of 6 students could return", "Fix Fare", "R$150"]
    expect rows(tab, ".additions", 4) == ["Fix Start | +1 | R$120 | R$50"]
    expect rows(tab, ".other-budgets", 3) == [
      "R$0 | 0 | No change",
      "R$120 | 1 | Fix Start",
      "R$150 | 3 | Your plan Fix Fare",
      "R$270 | 4 | Fix Fare · Fix Start",
    ]
  })
}

test "the question says if a student will count under every plan" with test_tabs {
  play(() => {
    tab = polite_school().director.open_tab("/replies")
    tab.click("Clear what Caio said")
    expect tab.has_text(role(:dialog), "“obrigado!”")
    expect tab.has_text(role(:dialog), "they'll count as able to return under every plan")
    tab.click("Clear")

    tab.click("Plan")
    expect plan_on(tab) == ["3 of 6 students could return", "Fix Fare", "Fix Start", "R$170"]
    expect tab.is_visible("That includes 1 who ticked no obstacle.")
  })
}

test "a cleared reply keeps its ticks, its date, its author and what it was asked" with test_tabs {
  play(() => {
    director = polite_school().director
    _ = add_obstacle(director, "Meals", none)
    tab = director.open_tab("/replies")
    clear_on(tab, "Bia")
    tab.click("Bia")
    expect tab.is_checked("Fare") and tab.value("Something else that isn't listed") == ""
    expect tab.texts(css(".tick:has(.badge) .name")) == ["Meals"]
    expect tab.is_visible("Recorded by vera on March 1, 2027.")
    tab.click("Plan")
    expect tab.has_text(css(".caveats"), "6 students replied before an obstacle was added")
  })
}

test "the director is refused if the reply changes during the question" with test_tabs {
  play(() => {
    School { director, vera, fare, bia, .. } = polite_school()
    tab = director.open_tab("/replies")
    tab.click("Clear what Bia said")
    is_erased = each(false, true)
    if is_erased {
      erase_call(vera, bia)
    } else {
      take_call(vera, bia, [fare], "minha mãe está doente")
    }

    // The screen behind the question may have caught up by then, or not.
    wait(each(0s, 5s))
    expect tab.has_text(role(:dialog), "“nenhum”")
    tab.click("Clear")
    if is_erased {
      expect tab.has_text(css("body"), "That reply is gone, so there's nothing to clear.")
      expect not tab.has_text(css(".outcomes"), "Bia") and recorded_answers(vera, bia) is none
    } else {
      expect tab.has_text(css("body"), "this has changed since you saw it")
      expect remaining_on(tab)[1] == "“minha mãe está doente” Clear"
    }

    expect summary(director) == at_first
  })
}

test "words that are written again keep the student out, even if Clear is resent" with test_tabs {
  play(() => {
    School { director, vera, fare, bia, .. } = polite_school()
    tab = director.open_tab("/replies")
    tab.set_network(each(:ok, :lost_reply(1)))
    clear_on(tab, "Bia")
    expect recorded_answers(vera, bia) == Answers { ticked: [copy fare] }
    take_call(vera, bia, [fare], "nenhum")
    wait(45s)
    expect summary(director) == at_first and tab.is_visible("Clear what Bia said")
  })
}

test "words that a student entered have no Clear button, and Replies says why" with test_tabs {
  play(() => {
    School { director, vera, fare, bia, .. } = polite_school()
    (student, tab) = (linked(vera, bia, "bia"), director.open_tab("/replies"))
    expect remaining_on(tab)[1] == "“nenhum” Clear"
    reply(student, [fare], "nenhum")
    expect becomes_true(5s, () => {
      remaining_on(tab)[1] == "“nenhum” The student entered this, so only they can change it."
    })
  })
}

// ## On a phone

// Adds the longest names, words and prices that the limits allow, with and without spaces.
fn add_longest(school: School) {
  School { director, vera, .. } = school
  for letters in ["mmmm ", "wwwww"] {
    label = Text(letters.repeat(16).trim())
    priced = per_group("x", 999_999_999.99, 999_999_999.99, 1000)
    id = director.send(Server.obstacles.add(obstacles.Details {
      ..priced,
      name: label,
      remedy: label,
    }))

    taken_off =
      director.send(Server.obstacles.add(obstacles.Details { ..priced, name: label[1..] }))
    _ = add_caller(vera, letters.repeat(20).trim(), [id, copy taken_off], letters.repeat(60))
    director.send(Server.obstacles.set_asked(taken_off, false))
  }

  reply(linked(vera, school.flor, "flor"), [], "não")
}

test "in Portuguese, Obstacles and Replies fit a phone that's 360 pixels wide" with test_tabs {
  set_time_limit(2m)
  play(() => {
    school = polite_school()
    if each(false, true) { add_longest(school) }
    tab = school.director.open_tab("/obstacles?lang=pt-BR")
    tab.resize(360, 740)
    expect tab.is_visible("A aula começa antes de eu sair do trabalho")
    expect not tab.overflows_horizontally(css("html, main, main li, .suggestions button"))
    for pair in tab.bounding_boxes(css(".obstacles button")).chunks(2) {
      expect pair[0].y == pair[1].y
    }

    tab.click("Respostas")
    expect not tab.overflows_horizontally(css("html, main, main div:has(> table), .written-in"))
    tab.click(css(".outcomes tr:last-child button"))
    expect not tab.overflows_horizontally(css("html, dialog"))
  })
}

import test_tabs { BrowserTab, css, role }
import server/scenarios { anonymous, becomes_true, kill, start, wait }
import ./account { joined }
import ./helpers/actions {
  add_obstacle, clearing, delete_reply, erase_call, linked, names_paid_for, recorded_answers,
  remove_student, reply, saved_answers, take_call,
}
import ./helpers/schools { School, polite_school }
import ./helpers/screens { names_behind, plan_on, rows }
import ./main { play }
import ./newcomers
import ./obstacles
import ./people
import ./plan

with scenarios

const at_first = "Fare + Start frees 2 of 6 for 170.00"

test "clearing takes out one student's words, and outlasts a restart" {
  play(() => {
    school = polite_school()
    School { director, vera, fare } = school
    (bia, flor) = (school.entry("Bia"), school.entry("Flor"))
    expect school.summary() == at_first
    director.send(clearing(bia, "nenhum"))
    if each(false, true) {
      kill()
      start([])
    }

    expect school.summary() == "Fare + Start frees 3 of 6 for 220.00"
    expect names_paid_for(director, fare) == ["Ana", "Bia"]
    expect recorded_answers(vera, bia) == Answers { ticked: [copy fare] }
    expect recorded_answers(vera, flor) == Answers { ticked: [fare], other: "nenhum" }
  })
}

test "only the director can clear words, and a refusal confirms no guess at them" {
  play(() => {
    school = polite_school()
    School { vera, .. } = school
    (later, davi) = (school.obstacle("Start"), school.entry("Davi"))
    request = clearing(davi, each("saúde", "nenhum"))
    for caller in [copy vera, joined("ana"), linked(vera, davi, "davi")] {
      expect caller.send(request) fails e and e.kind is :forbidden
    }

    expect anonymous().post_call(request).status() == 401
    expect recorded_answers(vera, davi) == Answers { ticked: [later], other: "saúde" }
  })
}

test "words that the director wasn't shown aren't cleared" {
  play(() => {
    school = polite_school()
    School { director, vera, fare } = school
    bia = school.entry("Bia")
    words = each("minha mãe está doente", "Nenhum", "nenhum.")
    take_call(vera, bia, [copy fare], words)
    expect director.send(clearing(bia, each("nenhum", ""))) fails e
      and e.code == "changed_elsewhere"
    expect recorded_answers(vera, bia) == Answers { ticked: [fare], other: words }
  })
}

test "clearing keeps ticks that were changed since the words were shown" {
  play(() => {
    school = polite_school()
    School { director, vera, .. } = school
    (later, bia) = (school.obstacle("Start"), school.entry("Bia"))
    take_call(vera, bia, [copy later], "nenhum")
    director.send(Server.obstacles.set_asked(later, each(true, false)))
    director.send(clearing(bia, "nenhum"))
    expect recorded_answers(vera, bia) == Answers { ticked: [later] }
  })
}

test "clearing doesn't bring back a reply that's gone" {
  play(() => {
    school = polite_school()
    School { director, vera, .. } = school
    bia = school.entry("Bia")
    match each("erased", "deleted", "removed") {
      "erased" => erase_call(vera, bia)
      "deleted" => delete_reply(linked(vera, bia, "bia"))
      else => remove_student(director, bia)
    }

    expect director.send(clearing(bia, "nenhum")) fails e and e.kind is :not_found
    expect director.send(Server.plan.report()).replied == 5
  })
}

test "a student's own words aren't cleared, and nor are those of the call beneath them" {
  play(() => {
    school = polite_school()
    School { director, vera, fare } = school
    bia = school.entry("Bia")
    (student, hers) = (linked(vera, bia, "bia"), Answers { ticked: [fare], other: "nenhum" })
    reply(student, hers.ticked, hers.other)
    expect director.send(clearing(bia, "nenhum")) fails e and e.kind is :forbidden
    expect saved_answers(student) == hers and school.summary() == at_first

    director.send(Server.newcomers.undo_match(people.id_of(director, "bia"), bia))
    expect recorded_answers(vera, bia) == hers
  })
}

// ## Through the page

fn clear_on(tab: BrowserTab, name: Str) {
  tab.click("Clear what {name} said")
  tab.click("Clear")
}

// What's still in each student's way.
fn remaining_on(tab: BrowserTab) -> List<Text> {
  tab.texts(css(".outcomes tbody tr > :last-child"))
}

test "the director is asked first, and can go back" with test_tabs {
  play(() => {
    school = polite_school()
    tab = school.director.open_tab("/plan")
    expect tab.texts(css(".legend b")) == ["2", "0", "0", "4"]
    tab.click("Replies")
    before: List<Text> = [
      "", "“nenhum” Clear", "“obrigado!” Clear", "“saúde” Clear", "", "“nenhum” Clear",
    ]
    expect remaining_on(tab) == before

    tab.click("Clear what Bia said")
    expect tab.has_text(role(:dialog), "Clear what Bia said?")
    expect tab.has_text(role(:dialog), "“nenhum”") and not tab.has_text(role(:dialog), "every plan")
    tab.click("Go back")
    expect remaining_on(tab) == before and school.summary() == at_first

    clear_on(tab, "Bia")
    if each(false, true) {
      kill()
      start([])
      tab.reload()
    }

    expect rows(tab, ".outcomes", 4) == [
      "Ana |  | Could return | ",
      "Bia |  | Could return | ",
      "Caio |  | Still kept away | “obrigado!” Clear",
      "Davi |  | Still kept away | “saúde” Clear",
      "Eva |  | Could return | ",
      "Flor |  | Still kept away | “nenhum” Clear",
    ]

    tab.click("Plan")
    expect plan_on(tab) == [
      "3 of 6 students could return",
      "Fix Fare | For 2 students | 2 × R$50 per student | R$100",
      "Fix Start | For 1 student | R$120 fixed | R$120",
      "R$220",
    ]
    expect tab.texts(css(".legend b")) == ["3", "0", "0", "3"]
    expect names_behind(tab, "For 2 students: Fix Fare") == ["Ana", "Bia"]
  })
}

test "every figure follows once two students' words are cleared" with test_tabs {
  play(() => {
    tab = polite_school().director.open_tab("/replies")
    clear_on(tab, "Bia")
    clear_on(tab, "Flor")
    expect rows(tab, ".tallies", 3) == ["Fare In the plan | 3 | 3", "Start | 2 | 1"]
    expect remaining_on(tab) == ["", "", "“obrigado!” Clear", "Start · “saúde” Clear", "Start", ""]

    tab.click("Plan")
    expect plan_on(tab) == [
      "3 of 6 students could return",
      "Fix Fare | For 3 students | 3 × R$50 per student | R$150",
      "R$150",
    ]
    expect rows(tab, ".additions", 4) == ["Fix Start | +1 | R$120 | R$50"]
    expect rows(tab, ".other-budgets", 3) == [
      "R$0 | 0 | No change",
      "R$120 | 1 | Fix Start",
      "R$150 | 3 | Your plan Fix Fare",
      "R$270 | 4 | Fix Fare · Fix Start",
    ]
  })
}

test "the question says if a student will count under every plan" with test_tabs {
  play(() => {
    tab = polite_school().director.open_tab("/replies")
    tab.click("Clear what Caio said")
    expect tab.has_text(role(:dialog), "“obrigado!”")
    expect tab.has_text(role(:dialog), "they'll count as able to return under every plan")
    tab.click("Clear")

    tab.click("Plan")
    expect plan_on(tab) == [
      "3 of 6 students could return",
      "Fix Fare | For 1 student | 1 × R$50 per student | R$50",
      "Fix Start | For 1 student | R$120 fixed | R$120",
      "R$170",
    ]
    expect tab.is_visible("That includes 1 who ticked no obstacle.")
  })
}

test "a cleared reply keeps its ticks, its date, its author and what it was asked" with test_tabs {
  play(() => {
    director = polite_school().director
    _ = add_obstacle(director, "Meals", none)
    tab = director.open_tab("/replies")
    clear_on(tab, "Bia")
    tab.click("Bia")
    expect tab.is_checked("Fare") and tab.value("Something else that isn't listed") == ""
    expect tab.texts(css(".tick:has(.badge) .name")) == ["Meals"]
    expect tab.is_visible("Recorded by vera on March 1, 2027.")
    tab.click("Plan")
    expect tab.has_text(css(".caveats"), "6 students replied before an obstacle was added")
  })
}

test "the director is refused if the reply changes during the question" with test_tabs {
  play(() => {
    school = polite_school()
    School { director, vera, fare } = school
    bia = school.entry("Bia")
    tab = director.open_tab("/replies")
    tab.click("Clear what Bia said")
    is_erased = each(false, true)
    if is_erased {
      erase_call(vera, bia)
    } else {
      take_call(vera, bia, [fare], "minha mãe está doente")
    }

    // The screen behind the question may have caught up by then, or not.
    wait(each(0s, 5s))
    expect tab.has_text(role(:dialog), "“nenhum”")
    tab.click("Clear")
    if is_erased {
      expect tab.has_text(css("body"), "That reply is gone, so there's nothing to clear.")
      expect not tab.has_text(css(".outcomes"), "Bia") and recorded_answers(vera, bia) is none
    } else {
      expect tab.has_text(css("body"), "this has changed since you saw it")
      expect remaining_on(tab)[1] == "“minha mãe está doente” Clear"
    }

    expect school.summary() == "Fare + Start frees 2 of {if is_erased { 5 } else { 6 }} for 170.00"
  })
}

test "words that are written again keep the student out, even if Clear is resent" with test_tabs {
  play(() => {
    school = polite_school()
    School { director, vera, fare } = school
    bia = school.entry("Bia")
    tab = director.open_tab("/replies")
    tab.set_network(each(:ok, :lost_reply(1)))
    clear_on(tab, "Bia")
    expect recorded_answers(vera, bia) == Answers { ticked: [copy fare] }
    take_call(vera, bia, [fare], "nenhum")
    wait(45s)
    expect school.summary() == at_first and tab.is_visible("Clear what Bia said")
  })
}

test "words that a student entered have no Clear button, and Replies says why" with test_tabs {
  play(() => {
    school = polite_school()
    School { director, vera, fare } = school
    bia = school.entry("Bia")
    (student, tab) = (linked(vera, bia, "bia"), director.open_tab("/replies"))
    expect remaining_on(tab)[1] == "“nenhum” Clear"
    reply(student, [fare], "nenhum")
    expect becomes_true(5s, () => {
      remaining_on(tab)[1] == "“nenhum” The student entered this, so only they can change it."
    })
  })
}

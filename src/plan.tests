import test_tabs { css }
import server/scenarios { becomes_true, kill, start }
import ./account { joined, signed_in }
import ./helpers/actions {
  add_obstacle, add_student, match_newcomer, reply, set_budget_to, take_call,
}
import ./helpers/schools { fare_school, fixed_cost_school }
import ./helpers/screens { rows }
import ./main { play }
import ./obstacles
import ./people { volunteer }

with scenarios

test "the plan follows the budget to the centavo, and outlasts a restart" {
  play(() => {
    school = fixed_cost_school()
    set_budget_to(school.director, 849.99)

    // Fare and Care also free 5, but cost more.
    expect school.summary() == "Fare + Start frees 5 of 9 for 400.00"
    set_budget_to(school.director, 850)
    expect school.summary() == "Fare + Meal + Start + Books frees 6 of 9 for 850.00"
    set_budget_to(school.director, 900)
    kill()
    start([])
    expect school.summary() == "Fare + Care + Start frees 7 of 9 for 900.00"
  })
}

test "a newcomer only counts once they're matched, and then in place of their call" {
  play(() => {
    school = fixed_cost_school()
    reply(joined("eva"), [])
    expect school.summary() == "Fare + Start frees 5 of 9 for 400.00"
    match_newcomer(school.director, school.entry("Eva"))
    expect school.summary() == "Fare + Start frees 6 of 9 for 400.00"
  })
}

test "taking an obstacle off the survey doesn't free those who ticked it" {
  play(() => {
    school = fixed_cost_school()
    school.director.send(Server.obstacles.set_asked(school.fare, false))
    expect school.summary() == "Meal + Start + Books frees 3 of 9 for 550.00"
  })
}

test "an obstacle with no cost yet isn't taken for a free one" {
  play(() => {
    school = fare_school()
    director = school.director
    set_budget_to(director, 0)
    take_call(director, add_student(director, "Ana"), [add_obstacle(director, "Rain", none)])
    take_call(director, add_student(director, "Bia"), [add_obstacle(director, "Start", 0)])
    expect school.summary() == "Start frees 1 of 2 for 0.00"
  })
}

test "only the director sees the plan, or sets the budget" {
  play(() => {
    caller = if each(true, false) { joined("ana") } else { volunteer("vera") }
    expect caller.send(Server.plan.report()) fails e and e.kind is :forbidden
    expect caller.send(Server.plan.set_budget(Edit.of(0, 5))) fails e and e.kind is :forbidden
  })
}

// ## Through the page

test "the page shows the plan, and where everyone stands under it" with test_tabs {
  play(() => {
    tab = fixed_cost_school().director.open_tab("/")
    expect tab.texts(css(".best-plan h2"))
      == ["5 of 9 students could return", "Make these 2 changes"]
    expect tab.is_visible("That includes 1 who ticked no obstacle.")
    expect tab.texts(css(".changes strong")) == ["Fix Fare", "Fix Start"]
    expect tab.texts(css(".changes .number")) == ["R$300", "R$100", "R$400"]
    expect tab.is_visible("That leaves R$250 of the R$650 budget.")
    expect tab.texts(css(".legend b")) == ["5", "2", "1", "1"]
    kinds = ["freed", "close", "further", "out-of-reach"]
    expect kinds.map(kind => tab.count(css(".windows .{kind}"))) == [5, 2, 1, 1]
  })
}

test "the page shows what one more change would add, and follows a new budget" with test_tabs {
  play(() => {
    tab = fixed_cost_school().director.open_tab("/")
    expect rows(tab, ".additions", 4) == [
      "Fix Care | +2 | R$500 | R$250",
      "Fix Books | +0 | R$200 | R$0",
      "Fix Meal | +0 | R$250 | R$0",
    ]

    tab.type("Budget in reais", "150")
    tab.click("Set budget")
    expect tab.texts(css(".legend b")) == ["2", "4", "2", "1"]
    expect rows(tab, ".additions", 4) == [
      "Fix Fare | +3 | R$300 | R$250",
      "Fix Care | +1 | R$500 | R$450",
      "Fix Books | +0 | R$200 | R$150",
      "Fix Meal | +0 | R$250 | R$200",
    ]
    expect tab.attribute(css(".additions tr:nth-child(2) .bar-fill"), "style")?.contains("33%")
      == true
  })
}

test "the page shows what other budgets would do" with test_tabs {
  play(() => {
    expect rows(fixed_cost_school().director.open_tab("/"), ".other-budgets", 3) == [
      "R$0 | 1 | No change",
      "R$100 | 2 | Fix Start",
      "R$300 | 3 | Fix Fare",
      "R$400 | 5 | Your plan Fix Fare · Fix Start",
      "R$850 | 6 | Fix Fare · Fix Meal · Fix Start · Fix Books",
      "R$900 | 7 | Fix Fare · Fix Care · Fix Start",
      "R$1,350 | 8 | Fix Fare · Fix Meal · Fix Care · Fix Start · Fix Books",
    ]
  })
}

test "the page says what the plan leaves out, as it happens" with test_tabs {
  play(() => {
    tab = signed_in("director").open_tab("/")
    expect tab.is_visible("The plan appears with the first reply")
      and tab.count(css(".caveats")) == 0
    _ = add_obstacle(fixed_cost_school().director, "Rain", none)
    reply(joined("ana"), [])
    expect becomes_true(
      5s,
      () => tab.texts(css(".caveats li")) == [
        "These have no cost yet, so no plan removes them: Rain.",
        "1 reply doesn't count yet, since its author hasn't been matched.",
        "9 students replied before an obstacle was added, so the count may be too hopeful.",
      ],
    )
  })
}

test "in Portuguese, amounts are read and written with a decimal comma" with test_tabs {
  play(() => {
    director = fixed_cost_school().director
    tab = director.open_tab("/")
    tab.click("Your menu")
    tab.click("Português")
    expect tab.is_visible("5 de 9 alunos poderiam voltar")
    tab.type("Orçamento em reais", "1350,50")
    tab.click("Aplicar")
    expect director.send(Server.plan.report()).budget == 1350.50
    expect tab.has_text(css(".total"), "1.350")
  })
}

test "in Portuguese, the budget's field keeps its comma, whoever saves it" with test_tabs {
  play(() => {
    (director, field) = (signed_in("director"), "Orçamento em reais")
    set_budget_to(director, 20000.50)
    tab = director.open_tab("/plan?lang=pt-BR")
    expect tab.value(field) == "20000,50"
    tab.click("Aplicar")
    expect tab.value(field) == "20000,50" and director.send(Server.plan.report()).budget == 20000.50

    // The comma isn't taken for an edit, so someone else's change stops nothing.
    set_budget_to(director, 7.25)
    expect becomes_true(5s, () => tab.value(field) == "7,25")
    tab.type(field, "4.5")
    expect tab.value(field) == "4.5"
    tab.click("Aplicar")
    expect tab.value(field) == "4,50" and director.send(Server.plan.report()).budget == 4.50

    tab.type(field, "9,1")
    tab.reload()
    expect tab.value(field) == "9,1"
  })
}

test "an amount with a dot for its thousands is refused, and never taken for a small one"
    with test_tabs {
  play(() => {
    director = fixed_cost_school().director
    tab = director.open_tab("/plan?lang=pt-BR")
    tab.type("Orçamento em reais", each("1.350,50", "1.350", "1.355", "20.000"))
    tab.click("Aplicar")
    expect director.send(Server.plan.report()).budget == 650
    expect tab.has_text(css(".field-error"), "Escreva")
  })
}

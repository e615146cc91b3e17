// What the plan costs when changes are priced by the student or by the group.
import test_tabs { css }
import server/scenarios { becomes_true, kill, start }
import ./account { joined }
import ./helpers/actions {
  add_student, delete_reply, match_newcomer, names_paid_for, per_group, reply, reprice,
  set_budget_to,
}
import ./helpers/schools { School, group_cost_school }
import ./helpers/screens { names_behind, plan_on, rows }
import ./main { play }
import ./obstacles
import ./plan

with scenarios

test "the plan pays by the head, and one more change costs the whole rise" with test_tabs {
  play(() => {
    tab = group_cost_school(100).director.open_tab("/plan")
    expect plan_on(tab) == [
      "3 of 9 students could return",
      "Fix Fare | For 2 students | 2 × R$50 per student | R$100",
      "R$100",
    ]
    expect names_behind(tab, "For 2 students: Fix Fare") == ["Ana", "Bia"]
    expect rows(tab, ".additions", 4)
      == ["Fix Start | +2 | R$170 | R$170", "Fix Child care | +2 | R$350 | R$350"]
    expect tab.has_text(css(".additions"), "the whole rise in the plan's total")
    expect rows(tab, ".other-budgets", 3) == [
      "R$0 | 1 | No change",
      "R$100 | 3 | Your plan Fix Fare",
      "R$270 | 5 | Fix Fare · Fix Start",
      "R$720 | 8 | Fix Fare · Fix Child care · Fix Start",
    ]
  })
}

test "groups are rounded up, and their size outlasts a restart" with test_tabs {
  play(() => {
    director = group_cost_school(719.99).director
    tab = director.open_tab("/plan")
    expect plan_on(tab) == [
      "5 of 9 students could return",
      "Fix Fare | For 3 students | 3 × R$50 per student | R$150",
      "Fix Start | For 2 students | R$120 fixed | R$120",
      "R$270",
    ]
    expect rows(tab, ".additions", 4) == ["Fix Child care | +3 | R$450 | R$0.01"]

    tab.type("Budget in reais", "720")
    tab.click("Set budget")
    expect plan_on(tab) == [
      "8 of 9 students could return",
      "Fix Fare | For 4 students | 4 × R$50 per student | R$200",
      "Fix Child care | For 3 students | R$200 fixed + 2 × R$100 per group of 2 | R$400",
      "Fix Start | For 3 students | R$120 fixed | R$120",
      "R$720",
    ]
    expect names_behind(tab, "For 3 students: Fix Child care") == ["Eva", "Flor", "Gil"]

    tab.click("Obstacles")
    tab.click("Edit Child care")
    tab.type("Students in a group", "3")
    tab.click("Save")
    if each(false, true) {
      kill()
      start([])
    }

    tab.visit("/plan")
    expect plan_on(tab)[2..] == [
      "Fix Child care | For 3 students | R$200 fixed + 1 × R$100 per group of 3 | R$300",
      "Fix Start | For 3 students | R$120 fixed | R$120",
      "R$620",
    ]
  })
}

test "one more reply can put the plan over the budget, and another takes its place" with test_tabs {
  play(() => {
    school = group_cost_school(270)
    School { director, fare, .. } = school
    tab = director.open_tab("/plan")
    before = plan_on(tab)
    expect tab.texts(css(".changes strong")) == ["Fix Fare", "Fix Start"]

    (joao, entry) = (joined("joao"), add_student(director, "João"))
    reply(joao, [copy fare])
    tab.reload()
    expect plan_on(tab) == before

    match_newcomer(director, entry)
    tab.reload()
    expect plan_on(tab) == [
      "4 of 10 students could return",
      "Fix Fare | For 3 students | 3 × R$50 per student | R$150",
      "R$150",
    ]
    expect names_paid_for(director, fare) == ["Ana", "Bia", "João"]
    expect names_paid_for(director, school.obstacle("Start")).is_empty()
    expect rows(tab, ".additions", 4)[0] == "Fix Start | +2 | R$170 | R$50"

    delete_reply(joao)
    expect becomes_true(5s, () => plan_on(tab) == before)
  })
}

test "a free change is left out if the budget can't cover the passes" with test_tabs {
  play(() => {
    director = group_cost_school(100).director
    reprice(director, per_group("Start", 0, none))
    tab = director.open_tab("/plan")
    expect tab.is_visible("3 of 9 students could return")
    expect tab.texts(css(".changes strong")) == ["Fix Fare"]
    expect rows(tab, ".additions", 4)[0] == "Fix Start | +2 | R$50 | R$50"
    expect rows(tab, ".other-budgets", 3) == [
      "R$0 | 2 | Fix Start",
      "R$100 | 3 | Your plan Fix Fare",
      "R$150 | 5 | Fix Fare · Fix Start",
      "R$600 | 8 | Fix Fare · Fix Child care · Fix Start",
    ]
  })
}

test "a cost per student can be blank, a billion or zero" with test_tabs {
  play(() => {
    director = group_cost_school(720).director
    without_fare: List<Text> = [
      "4 of 9 students could return",
      "Fix Child care | For 2 students | R$200 fixed + 1 × R$100 per group of 2 | R$300",
      "Fix Start | For 2 students | R$120 fixed | R$120",
      "R$420",
    ]
    reprice(director, per_group("Fare", none, none))
    tab = director.open_tab("/obstacles")
    expect tab.texts(css(".obstacles .cost"))[0] == "No cost yet"
    tab.click("Plan")
    expect plan_on(tab) == without_fare
    expect tab.is_visible("These have no cost yet, so no plan removes them: Fare.")

    reprice(director, per_group("Fare", none, 1_000_000_000))
    tab.reload()
    expect plan_on(tab) == without_fare and tab.count(css(".caveats")) == 0
    expect rows(tab, ".additions", 4) == ["Fix Fare | +4 | R$4,000,000,100 | R$3,999,999,800"]

    reprice(director, per_group("Fare", 0.01, 999_999_999.99))
    tab.reload()
    expect rows(tab, ".additions", 4) == ["Fix Fare | +4 | R$4,000,000,099.97 | R$3,999,999,799.97"]

    reprice(director, per_group("Fare", none, 0))
    set_budget_to(director, 0)
    tab.reload()
    expect plan_on(tab)
      == ["3 of 9 students could return", "Fix Fare | For 2 students | R$0 fixed | R$0", "R$0"]
  })
}

test "changes that tie on gain and rise are listed oldest first, and nobody needs no group" {
  play(() => {
    director = group_cost_school(720).director
    for details in [per_group("Meal", 9, 1), per_group("Van", 8, 99), per_group("Books", 8, none)] {
      _ = director.send(Server.obstacles.add(details))
    }

    expect director.send(Server.plan.report()).additions.map(it => "{it.remedy} {it.rise}")
      == ["Fix Van 8.00", "Fix Books 8.00", "Fix Meal 9.00"]
  })
}

test "amounts with centavos are saved, and shown in each language's way" with test_tabs {
  play(() => {
    director = group_cost_school(0).director
    tab = director.open_tab("/plan?lang=pt-BR")
    tab.type("Orçamento em reais", "20000,50")
    tab.click("Aplicar")
    tab.click("Obstáculos")
    tab.click("Editar Fare")
    tab.type("Custo por grupo em reais", "20.000")
    tab.click("Salvar")
    expect tab.has_text(css(".field-error"), "Escreva 20000 ou 20.")
    tab.type("Custo por grupo em reais", "4,30")
    tab.click("Salvar")

    tab.reload()
    tab.click("Editar Fare")
    expect tab.value("Custo por grupo em reais") == "4,30"
    tab.click("Salvar")
    tab.click("Plano")
    expect tab.value("Orçamento em reais") == "20000,50"
    tab.click("Aplicar")
    expect director.send(Server.obstacles.list())[0].details == per_group("Fare", none, 4.30)
    expect tab.is_visible("8 de 9 alunos poderiam voltar") and tab.has_text(css(".total"), "537,20")

    tab.visit("/plan?lang=en")
    expect tab.value("Budget in reais") == "20000.50"
    tab.click("Obstacles")
    tab.click("Edit Fare")
    expect tab.value("Cost per group in reais") == "4.30"
  })
}

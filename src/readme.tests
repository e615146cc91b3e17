// The example in README.md, step by step.
import test_tabs { BrowserTab, open_tab }
import server/scenarios
import ./account { sign_in_by_form }
import ./helpers/screens { plan_on, rows }
import ./main { play }

const pasted = """
  Ana Lima, (81) 99876-0001
  Bia Souza, (81) 99876-0002
  Caio Reis, (81) 99876-0003
  Davi Melo, (81) 99876-0004
  """

fn enter_obstacles(tab: BrowserTab) {
  for (name, remedy, fixed, per_group, size) in [
    ("Bus fare", "Bus passes", "", "50", ""),
    ("Child care", "A children's room", "200", "100", "2"),
    ("Starting time", "A later start", "120", "", ""),
  ] {
    tab.click("Add an obstacle")
    tab.type("What keeps students away", name)
    tab.type("The change that removes it", remedy)
    tab.type("Fixed cost in reais", fixed)
    tab.type("Cost per group in reais", per_group)
    tab.type("Students in a group", size)
    tab.click("Save")
  }
}

fn call_next(tab: BrowserTab, name: Str, ticked: [Str]) {
  tab.click("Call the next student")
  expect tab.is_visible(name)
  for obstacle in ticked { tab.click(obstacle) }
  tab.click("Save the answers")
}

test "the example in README.md runs as it's shown" with scenarios, test_tabs {
  play(() => {
    tab = open_tab("/?lang=en")
    sign_in_by_form(tab, "director", "a-password")
    tab.click("Obstacles")
    enter_obstacles(tab)

    tab.click("Students")
    tab.click("Add students")
    tab.type("Names and phone numbers", pasted)
    tab.click("Save")
    call_next(tab, "Ana Lima", ["Bus fare"])
    call_next(tab, "Bia Souza", ["Bus fare", "Starting time"])
    call_next(tab, "Caio Reis", ["Starting time"])
    call_next(tab, "Davi Melo", ["Bus fare", "Child care"])

    tab.click("Plan")
    tab.type("Budget in reais", "250")
    tab.click("Set budget")
    expect plan_on(tab) == [
      "3 of 4 students could return",
      "Bus passes | For 2 students | 2 × R$50 per student | R$100",
      "A later start | For 2 students | R$120 fixed | R$120",
      "R$220",
    ]
    expect rows(tab, ".additions", 4) == ["A children's room | +1 | R$350 | R$320"]
    expect rows(tab, ".other-budgets", 3) == [
      "R$0 | 0 | No change",
      "R$50 | 1 | Bus passes",
      "R$220 | 3 | Your plan Bus passes · A later start",
      "R$570 | 4 | Bus passes · A children's room · A later start",
    ]

    tab.click("See who to call back")
    expect rows(tab, ".outcomes", 4) == [
      "Ana Lima | (81) 99876-0001 | Could return | ",
      "Bia Souza | (81) 99876-0002 | Could return | ",
      "Caio Reis | (81) 99876-0003 | Could return | ",
    ]
  })
}

import sim
import tasks
import test_tabs { css }
import server/scenarios { wait }
import ./account { joined, signed_in }
import ./helpers/actions { add_obstacle, add_student, match_newcomer, per_group, priced, reprice }
import ./helpers/schools { School, fare_school }
import ./main { play }
import ./people { volunteer }

with scenarios

test "the director adds an obstacle, and is told of a mistake" with test_tabs {
  play(() => {
    director = signed_in("director")
    _ = add_obstacle(director, "Rain", none)
    tab = director.open_tab("/obstacles")
    tab.click("Add an obstacle")
    tab.type("What keeps students away", " rain")
    tab.type("The change that removes it", "Bus passes")
    tab.type("Fixed cost in reais", "-5")
    tab.click("Save")
    expect tab.is_visible("Enter an amount from zero to a billion.")

    tab.type("Fixed cost in reais", "1200.50")
    tab.click("Save")
    expect tab.is_visible("There's already an obstacle with that name.")

    tab.type("What keeps students away", "Fare")
    tab.click("Save")
    expect tab.texts(css(".obstacles strong")) == ["Rain", "Fare"]
    expect tab.texts(css(".obstacles .cost")) == ["No cost yet", "R$1,200.50"]
  })
}

test "a price is typed in three parts, and listed in words" with test_tabs {
  play(() => {
    (cost, group_cost, size, words) = each(
      ("200", "100", "2", "R$200 + R$100 for every 2 students"),
      ("200", "4.30", "", "R$200 + R$4.30 per student"),
      ("", "50", "1", "R$50 per student"),
      ("0", "50", "1000", "R$50 for every 1,000 students"),
      ("120", "", "3", "R$120"),
      ("", "0", "", "R$0"),
      ("", "", "3", "No cost yet"),
    )
    tab = signed_in("director").open_tab("/obstacles")
    tab.click("The bus fare")
    tab.type("Fixed cost in reais", cost)
    tab.type("Cost per group in reais", group_cost)
    tab.type("Students in a group", size)
    tab.click("Save")
    expect tab.texts(css(".obstacles .cost")) == [words]
  })
}

test "a group's size or cost that's out of range is refused, and nothing is saved" with test_tabs {
  play(() => {
    (label, field, typed) = each(
      ("Students in a group", "group_size", "0"),
      ("Students in a group", "group_size", "1.5"),
      ("Students in a group", "group_size", "1001"),
      ("Students in a group", "group_size", "1,001"),
      ("Cost per group in reais", "group_cost", "-1"),
      ("Cost per group in reais", "group_cost", "0.001"),
      ("Cost per group in reais", "group_cost", "1000000000.01"),
    )
    director = signed_in("director")
    _ = add_obstacle(director, "Fare", 5)
    tab = director.open_tab("/obstacles")
    tab.click("Edit Fare")
    tab.type(label, typed)
    tab.click("Save")
    expect tab.count(css(".field-error")) == 1

    // The server doesn't rely on the page for that. It takes an amount as text.
    sent = if field == "group_size" { typed } else { "\"{typed}\"" }
    body = `{"details":{"name":"Rain","remedy":"A roof","cost":null,"FIELD":SENT}}`
    expect director.post(
      "/_calls/obstacles/add",
      body.replace("FIELD", field).replace("SENT", sent),
    ).status() == 400
    expect director.send(Server.obstacles.list()).map(it => it.details) == [priced("Fare", 5)]
    expect director.post("/_calls/obstacles/add", body.replace("FIELD", field).replace("SENT", "1"))
        .status()
      == 200
  })
}

test "of twelve obstacles that are added at once, ten get in" (_order: sim.Seed) {
  play(() => {
    director = signed_in("director")
    replies =
      tasks.map_index(12, i => director.post_call(Server.obstacles.add(priced("No. {i}", 1))))
    expect replies.count(reply => reply.contains("already has ten obstacles")) == 2
    expect director.send(Server.obstacles.list()).size == 10
  })
}

test "only the director sees costs, or changes an obstacle" {
  play(() => {
    caller = if each(true, false) { joined("ana") } else { volunteer("vera") }
    expect caller.send(Server.obstacles.list()) fails e and e.kind is :forbidden
    expect add_obstacle(caller, "Rain", 1) fails e and e.kind is :forbidden

    fare = add_obstacle(signed_in("director"), "Fare", 5)
    change = Edit.of(priced("Fare", 5), each(priced("Fare", 1), per_group("Fare", 5, 1)))
    expect caller.send(Server.obstacles.update(fare, change)) fails e and e.kind is :forbidden
    expect caller.send(Server.obstacles.set_asked(fare, false)) fails e and e.kind is :forbidden
  })
}

test "a suggestion fills in the form, and isn't offered again" with test_tabs {
  play(() => {
    tab = signed_in("director").open_tab("/obstacles")
    tab.click("The bus fare")
    expect tab.value("The change that removes it") == "Give out bus passes"
    tab.click("Save")
    expect tab.texts(css(".obstacles strong")) == ["The bus fare"]
    expect not tab.has_text(css(".suggestions"), "The bus fare")
  })
}

test "a cost from a screen that's behind doesn't overwrite a newer one" with test_tabs {
  play(() => {
    director = signed_in("director")
    fare = add_obstacle(director, "Fare", 100)
    tab = director.open_tab("/obstacles")
    tab.click("Edit Fare")
    tab.type("Fixed cost in reais", "300")
    tab.click("Save")
    stale = Edit.of(priced("Fare", 100), priced("Fare", 200))
    expect director.send(Server.obstacles.update(fare, stale)) fails e
      and e.code == "changed_elsewhere"
    expect tab.texts(css(".obstacles .cost")) == ["R$300"]
  })
}

test "in Portuguese, a cost shows a comma, even one that changes during an edit" with test_tabs {
  play(() => {
    director = signed_in("director")
    _ = add_obstacle(director, "Fare", 4.30)
    tab = director.open_tab("/obstacles?lang=pt-BR")
    tab.click("Editar Fare")
    expect tab.value("Custo fixo em reais") == "4,30"
    tab.type("A mudança que resolve", "Passes")
    reprice(director, priced("Fare", 5.10))
    wait(5s)
    expect tab.value("Custo fixo em reais") == "5,10"

    // The first press only points out the other change.
    for _ in 0..2 { tab.click("Salvar") }
    expect director.send(Server.obstacles.list())[0].details
      == Details { ..priced("Fare", 5.10), remedy: "Passes" }
  })
}

test "taking an obstacle off makes room, and it only comes back while there's room" with test_tabs {
  play(() => {
    director = signed_in("director")
    for i in 1..=10 { _ = add_obstacle(director, "No. {i}", 1) }
    tab = director.open_tab("/obstacles")
    expect tab.is_disabled("Add an obstacle")
    for name in ["No. 3", "No. 4"] {
      tab.click("Take {name} off the survey")
      tab.click("Take it off")
    }

    expect tab.count(css(".obstacles li")) == 8
    tab.click("Put No. 3 back")
    _ = add_obstacle(director, "Rain", 1)
    wait(2s)
    tab.click("Put No. 4 back")
    expect tab.has_text(css("body"), "The survey already has ten obstacles.")
    expect tab.count(css(".obstacles li")) == 10
  })
}

test "a renamed obstacle keeps its ticks, and its new name is taken even while it's off"
    with test_tabs {
  play(() => {
    school = fare_school()
    School { director, vera, fare } = school
    gil = school.arrive("gil", "Gil")
    match_newcomer(vera, add_student(vera, "Gil"))
    office = director.open_tab("/obstacles")
    office.click("Edit Fare")
    office.type("What keeps students away", "Bus fare")
    office.click("Save")

    phone = gil.open_tab("/reply")
    expect phone.is_checked("Bus fare") and phone.count(css(".tick .badge")) == 0
    office.click("Plan")
    expect school.summary() == "Bus fare frees 1 of 1 for 50.00"
    expect office.is_visible("1 of 1 student could return") and office.count(css(".caveats")) == 0

    director.send(Server.obstacles.set_asked(fare, false))
    expect add_obstacle(director, "BUS FARE", none) fails e
      and e.message == "There's already an obstacle with that name."
  })
}

import tasks
import test_tabs { css }
import server/scenarios { TestClient }
import ./account { joined, signed_in }
import ./main { play }
import ./people { invited }

with scenarios

pub fn add_obstacle(director: TestClient, name: Str, cost: Amount?) -> Text {
  director.send(Server.obstacles.add(priced(name, cost)))
}

fn priced(name: Str, cost: Amount?) -> Details { Details { name, remedy: "Fix {name}", cost } }

test "the director adds an obstacle, and is told of a mistake" with test_tabs {
  play(() => {
    director = signed_in("director")
    _ = add_obstacle(director, "Rain", none)
    tab = director.open_tab("/obstacles")
    tab.click("Add an obstacle")
    tab.type("What keeps students away", " rain")
    tab.type("The change that removes it", "Bus passes")
    tab.type("Cost in reais", "-5")
    tab.click("Save")
    expect tab.is_visible("Enter an amount from zero to a billion.")

    tab.type("Cost in reais", "1200.50")
    tab.click("Save")
    expect tab.is_visible("There's already an obstacle with that name.")

    tab.type("What keeps students away", "Fare")
    tab.click("Save")
    expect tab.texts(css(".obstacles strong")) == ["Rain", "Fare"]
    expect tab.texts(css(".obstacles .cost")) == ["No cost yet", "R$1,200.50"]
  })
}

test "of twelve obstacles that are added at once, ten get in" {
  play(() => {
    director = signed_in("director")
    replies =
      tasks.map_index(12, i => director.post_call(Server.obstacles.add(priced("No. {i}", 1))))
    expect replies.count(reply => reply.contains("already has ten obstacles")) == 2
    expect director.send(Server.obstacles.list()).size == 10
  })
}

test "only the director sees costs, or changes an obstacle" {
  play(() => {
    caller = if each(true, false) { joined("ana") } else { invited("vera", :volunteer).0 }
    expect caller.send(Server.obstacles.list()) fails e and e.kind is :forbidden
    expect add_obstacle(caller, "Rain", 1) fails e and e.kind is :forbidden
  })
}

import test_tabs
import server/scenarios
import ./account { signed_in }
import ./helpers/actions { add_obstacle, add_student, take_call }
import ./helpers/schools { fixed_cost_school }
import ./helpers/screens { rows }
import ./main { play }
import ./obstacles
import ./people { volunteer }

with scenarios

test "the page counts each obstacle's ticks" with test_tabs {
  play(() => {
    expect rows(fixed_cost_school().director.open_tab("/replies"), ".tallies", 3) == [
      "Fare In the plan | 5 | 2",
      "Care | 2 | 1",
      "Start In the plan | 2 | 1",
      "Meal | 1 | 0",
      "Books | 1 | 0",
    ]
  })
}

test "the page counts every obstacle, however many have been taken off" with test_tabs {
  play(() => {
    director = signed_in("director")
    ana = add_student(director, "Ana")
    var ticked = List<Text>()
    for i in 0..26 {
      ticked.push(add_obstacle(director, "No. {i}", 1))
      take_call(director, ana, ticked)
      director.send(Server.obstacles.set_asked(ticked[i], false))
    }

    tab = director.open_tab("/replies")
    first_page = rows(tab, ".tallies", 3)
    tab.click(test_tabs.css(".tallies [aria-label='Next page']"))
    expect Set.of(first_page + rows(tab, ".tallies", 3)).size == 26
  })
}

test "the page says who could return, and what's left for the others" with test_tabs {
  play(() => {
    expect rows(fixed_cost_school().director.open_tab("/replies"), ".outcomes", 4) == [
      "Ana | 3222-1000 | Could return | ",
      "Bia |  | Could return | ",
      "Caio |  | Could return | ",
      "Davi |  | Could return | ",
      "Eva |  | Still kept away | Care",
      "Flor |  | Still kept away | Care",
      "Gil |  | Still kept away | Meal · Books",
      "Hugo |  | Still kept away | “My health” Clear",
      "Iara |  | Could return | ",
    ]
  })
}

test "the plan links to just the students that it frees" with test_tabs {
  play(() => {
    tab = fixed_cost_school().director.open_tab("/")
    tab.click("See who to call back")
    expect tab.texts(test_tabs.css(".outcomes tbody a")) == ["Ana", "Bia", "Caio", "Davi", "Iara"]
  })
}

test "only the director sees the replies" with test_tabs {
  play(() => {
    expect signed_in("director").open_tab("/replies").is_visible("No replies count yet.")
    expect volunteer("vera").open_tab("/replies").is_visible("Only the director can do that.")
  })
}

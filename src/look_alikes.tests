// The warnings that keep a newcomer from being added to a list that they're already on.
import test_tabs { css }
import server/scenarios { TestClient, becomes_true }
import ./account { joined }
import ./deletions { replies_in_plan }
import ./main { play }
import ./my_reply { open_survey, reply }
import ./newcomers { first_newcomer }
import ./people { volunteer }
import ./students { add_student }

with scenarios

// Someone joins with this name and number, and replies.
fn arrive(login: Str, name: Str, phone: Str = "") -> TestClient {
  newcomer = joined(login, phone, name)
  reply(newcomer, [])
  newcomer
}

fn list_size(staff: TestClient) -> Int { staff.send(Server.students.list()).size }

test "a look-alike that has an account is shown, and adding past it asks first" with test_tabs {
  play(() => {
    (_, vera) = (open_survey(), volunteer("vera"))
    entry = add_student(vera, "Ana Maria Souza", "81 99999-0003")
    _ = arrive("ana", "Ana Maria Souza")
    vera.send(Server.newcomers.match_to(first_newcomer(vera), entry))
    _ = (arrive("ana2", "ANA SOUZA"), arrive("pedro", "Pedro Lima", "99999-0003"))
    _ = arrive("davi", "Davi Reis")

    desk = vera.open_tab("/newcomers")
    for name in ["ANA SOUZA", "Pedro Lima"] {
      expect desk.has_text(css(".newcomer", showing: name), "Ana Maria Souza")
    }

    expect desk.texts(css(".likely .badge")) == List.filled(2, "Already has an account")
    expect desk.count(css(".likely button")) == 0

    desk.click("Add ANA SOUZA to the list")
    expect desk.has_text(css("dialog"), "Ana Maria Souza, 81 99999-0003")
    desk.click("Go back")
    expect replies_in_plan() == 1
    desk.click("Add Pedro Lima to the list")
    desk.click("Add as someone else")
    expect replies_in_plan() == 2
    desk.click("Add Davi Reis to the list")
    expect replies_in_plan() == 3
  })
}

test "an add is refused if a look-alike appeared before the screen caught up" with test_tabs {
  play(() => {
    (_, vera, vito) = (open_survey(), volunteer("vera"), volunteer("vito"))
    _ = arrive("davi", "Davi Reis")
    desk = vera.open_tab("/newcomers")
    desk.set_network(:late_request(2s), only: "add_to_list")
    desk.click("Add Davi Reis to the list")
    _ = add_student(vito, "Davi Alves Reis")
    expect becomes_true(10s, () => desk.has_text(css("body"), "has just appeared on the list"))
    expect list_size(vera) == 1

    desk.set_network(:ok)
    expect becomes_true(10s, () => desk.is_visible("Davi Reis is Davi Alves Reis"))
    desk.click("Add Davi Reis to the list")
    desk.click("Add as someone else")
    expect list_size(vera) == 2
  })
}

// The warnings that keep a newcomer from being added to a list that they're already on.
import test_tabs { css }
import server/scenarios { TestClient, becomes_true }
import ./account { joined, signed_in }
import ./deletions { replies_in_plan }
import ./main { play }
import ./my_reply { delete_reply, open_survey, reply }
import ./newcomers { first_newcomer }
import ./people { id_of, volunteer }
import ./student_links { linked, mail_link }
import ./students { add_student }

with scenarios

// Someone joins with this name and number, and replies.
fn arrive(login: Str, name: Str, phone: Str = "") -> TestClient {
  newcomer = joined(login, phone, name)
  reply(newcomer, [])
  newcomer
}

fn list_size(staff: TestClient) -> Int { staff.send(Server.students.list()).size }

test "a look-alike that has an account is shown, and adding past it asks first" with test_tabs {
  play(() => {
    (_, vera) = (open_survey(), volunteer("vera"))
    entry = add_student(vera, "Ana Maria Souza", "81 99999-0003")
    _ = arrive("ana", "Ana Maria Souza")
    vera.send(Server.newcomers.match_to(first_newcomer(vera), entry))
    _ = (arrive("ana2", "ANA SOUZA"), arrive("pedro", "Pedro Lima", "99999-0003"))
    _ = arrive("davi", "Davi Reis")

    desk = vera.open_tab("/newcomers")
    for name in ["ANA SOUZA", "Pedro Lima"] {
      expect desk.has_text(css(".newcomer", showing: name), "Ana Maria Souza")
    }

    expect desk.texts(css(".likely .badge")) == List.filled(2, "Already has an account")
    expect desk.count(css(".likely button")) == 0

    desk.click("Add ANA SOUZA to the list")
    expect desk.has_text(css("dialog"), "Ana Maria Souza, 81 99999-0003")
    desk.click("Go back")
    expect replies_in_plan() == 1
    desk.click("Add Pedro Lima to the list")
    desk.click("Add as someone else")
    expect replies_in_plan() == 2
    desk.click("Add Davi Reis to the list")
    expect replies_in_plan() == 3
  })
}

test "an add is refused if a look-alike appeared before the screen caught up" with test_tabs {
  play(() => {
    (_, vera, vito) = (open_survey(), volunteer("vera"), volunteer("vito"))
    _ = arrive("davi", "Davi Reis")
    desk = vera.open_tab("/newcomers")
    desk.set_network(:late_request(2s), only: "add_to_list")
    desk.click("Add Davi Reis to the list")
    _ = add_student(vito, "Davi Alves Reis")
    expect becomes_true(10s, () => desk.has_text(css("body"), "has just appeared on the list"))
    expect list_size(vera) == 1

    desk.set_network(:ok)
    expect becomes_true(10s, () => desk.is_visible("Davi Reis is Davi Alves Reis"))
    desk.click("Add Davi Reis to the list")
    desk.click("Add as someone else")
    expect list_size(vera) == 2
  })
}

type Standing = no_account | unused_link | disabled_link | followed_link | replied | deleted

// Puts Ana on the list with that standing. A number for `own_phone` is only on her account.
fn list_ana(staff: TestClient, standing: Standing, listed_phone: Str, own_phone: Str) {
  entry = add_student(staff, "Ana Maria Souza", listed_phone)
  match standing {
    :no_account => {}
    :unused_link => _ = mail_link(staff, entry, "ana")
    :disabled_link => {
      _ = mail_link(staff, entry, "ana")
      director = signed_in("director")
      director.send(Server.people.set_disabled(id_of(director, "ana"), true))
    }
    :followed_link => _ = linked(staff, entry, "ana")
    :replied | :deleted => {
      ana = arrive("ana", "Aninha", own_phone)
      staff.send(Server.newcomers.match_to(first_newcomer(staff), entry))
      if standing is :deleted { delete_reply(ana) }
    }
  }
}

test "whatever an entry's account, it's shown and asked about exactly if it looks alike"
    with test_tabs {
  set_time_limit(2m)
  play(() => {
    (_, vera, standing) = (open_survey(), volunteer("vera"), each(Standing.all))
    (listed_phone, own_phone) = each(("81 99999-0003", "3222-1000"), ("", "81 99999-0003"))
    list_ana(vera, standing, listed_phone, own_phone)
    shows_number = listed_phone != "" or standing is :replied | :deleted
    (name, phone, is_alike) = each(
      ("ANA SOUZA", "3222-2000", true),
      ("Pedro Lima", "9999-0003", shows_number),
      ("Ana Maria", "3222-1000", false),
    )

    _ = arrive("new", name, phone)
    desk = vera.open_tab("/newcomers")
    may_match = standing is :no_account | :unused_link
    expect (desk.count(css(".likely button")) == 1) == (is_alike and may_match)
    expect (desk.count(css(".likely .badge")) == 1) == (is_alike and not may_match)

    desk.click("Add {name} to the list")
    if is_alike {
      expect list_size(vera) == 1 and desk.has_text(css("dialog"), "Ana Maria Souza")
      desk.click("Add as someone else")
    }

    expect list_size(vera) == 2
  })
}

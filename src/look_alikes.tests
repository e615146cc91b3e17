// The warnings that keep a newcomer from being added to a list that they're already on.
import sim
import tasks
import test_tabs { css }
import server/scenarios { TestClient, becomes_true, wait }
import ./helpers/actions {
  add_student, delete_reply, first_newcomer, linked, mail_link, match_newcomer, replies_in_plan,
}
import ./helpers/schools { School, fare_school }
import ./main { play }
import ./newcomers
import ./people { id_of, volunteer }
import ./students

with scenarios

fn list_size(staff: TestClient) -> Int { staff.send(Server.students.list()).size }

test "entries with the same phone, or the same first and last names, look alike" {
  maria = Contact { name: "Maria José da Conceição", phone: "(81) 99876-5432" }
  expect share_a_likeness(maria, Contact { name: "maria conceicao", phone: "" })
  expect share_a_likeness(maria, Contact { name: "Zezé", phone: "998765432" })
  expect not share_a_likeness(maria, Contact { name: "Maria José", phone: "3222-1000" })
  expect not share_a_likeness(
    Contact { name: "Ana", phone: "" },
    Contact { name: "Bia", phone: "" },
  )
}

test "a look-alike that has an account is shown, and adding past it asks first" with test_tabs {
  play(() => {
    school = fare_school()
    vera = school.vera
    entry = add_student(vera, "Ana Maria Souza", "81 99999-0003")
    _ = school.arrive("ana", "Ana Maria Souza")
    match_newcomer(vera, entry)
    _ = (school.arrive("ana2", "ANA SOUZA"), school.arrive("pedro", "Pedro Lima", "99999-0003"))
    _ = school.arrive("davi", "Davi Reis")

    desk = vera.open_tab("/newcomers")
    for name in ["ANA SOUZA", "Pedro Lima"] {
      expect desk.has_text(css(".newcomer", showing: name), "Ana Maria Souza")
    }

    expect desk.texts(css(".likely .badge")) == List.filled(2, "Already has an account")
    expect desk.count(css(".likely button")) == 0

    desk.click("Add ANA SOUZA to the list")
    expect desk.has_text(css("dialog"), "Ana Maria Souza, 81 99999-0003")
    desk.click("Go back")
    expect replies_in_plan() == 1
    desk.click("Add Pedro Lima to the list")
    desk.click("Add as someone else")
    expect replies_in_plan() == 2
    desk.click("Add Davi Reis to the list")
    expect replies_in_plan() == 3
  })
}

test "an add is refused if a look-alike appeared before the screen caught up" with test_tabs {
  play(() => {
    school = fare_school()
    (vera, vito) = (school.vera, volunteer("vito"))
    _ = school.arrive("davi", "Davi Reis")
    desk = vera.open_tab("/newcomers")
    desk.set_network(:late_request(2s), only: "add_to_list")
    desk.click("Add Davi Reis to the list")
    _ = add_student(vito, "Davi Alves Reis")
    expect becomes_true(10s, () => desk.has_text(css("body"), "has just appeared on the list"))
    expect list_size(vera) == 1

    desk.set_network(:ok)
    expect becomes_true(10s, () => desk.is_visible("Davi Reis is Davi Alves Reis"))
    desk.click("Add Davi Reis to the list")
    desk.click("Add as someone else")
    expect list_size(vera) == 2
  })
}

test "confirming doesn't cover a look-alike that appeared behind the question" with test_tabs {
  play(() => {
    school = fare_school()
    vera = school.vera
    _ = (add_student(vera, "Davi Alves Reis"), school.arrive("davi", "Davi Reis"))
    desk = vera.open_tab("/newcomers")
    desk.click("Add Davi Reis to the list")
    _ = add_student(vera, "Davi Lima Reis")
    wait(5s)
    expect desk.count(css(".likely li")) == 2
    desk.click("Add as someone else")
    expect desk.has_text(css("body"), "has just appeared on the list") and list_size(vera) == 2

    desk.click("Add Davi Reis to the list")
    expect desk.has_text(css("dialog"), "Davi Alves Reis; Davi Lima Reis")
    desk.click("Add as someone else")
    expect list_size(vera) == 3
  })
}

test "of two look-alikes who are added at once, one is refused" (_order: sim.Seed) {
  play(() => {
    school = fare_school()
    staff = [copy school.vera, volunteer("vito")]
    _ = (school.arrive("ana", "Ana Maria Souza"), school.arrive("ana2", "ANA SOUZA"))
    waiting = staff[0].send(Server.newcomers.list()).newcomers
    replies = simulate(only: [], () => tasks.map_index(2, i => {
      staff[i].post_call(Server.newcomers.add_to_list(waiting[i].account_id, []))
    }))

    expect replies.count(it => it.contains("has just appeared")) == 1 and replies_in_plan() == 1
  })
}

type AccountKind = no_account | unused_link | disabled_link | followed_link | replied | deleted

// Puts Ana on the list with such an account. A number for `own_phone` is only on her account.
fn list_ana(school: School, kind: AccountKind, listed_phone: Str, own_phone: Str) {
  School { director, vera, .. } = school
  entry = add_student(vera, "Ana Maria Souza", listed_phone)
  match kind {
    :no_account => {}
    :unused_link => _ = mail_link(vera, entry, "ana")
    :disabled_link => {
      _ = mail_link(vera, entry, "ana")
      director.send(Server.people.set_disabled(id_of(director, "ana"), true))
    }
    :followed_link => _ = linked(vera, entry, "ana")
    :replied | :deleted => {
      ana = school.arrive("ana", "Aninha", own_phone)
      match_newcomer(vera, entry)
      if kind is :deleted { delete_reply(ana) }
    }
  }
}

test "whatever an entry's account, it's shown and asked about exactly if it looks alike"
    with test_tabs {
  set_time_limit(2m)
  play(() => {
    school = fare_school()
    (vera, kind) = (school.vera, each(AccountKind.all))
    (listed_phone, own_phone) = each(("81 99999-0003", "3222-1000"), ("", "81 99999-0003"))
    list_ana(school, kind, listed_phone, own_phone)
    shows_number = listed_phone != "" or kind is :replied | :deleted
    (name, phone, is_alike) = each(
      ("ANA SOUZA", "3222-2000", true),
      ("Pedro Lima", "9999-0003", shows_number),
      ("Ana Maria", "3222-1000", false),
    )

    _ = school.arrive("new", name, phone)
    desk = vera.open_tab("/newcomers")
    may_match = kind is :no_account | :unused_link
    expect (desk.count(css(".likely button")) == 1) == (is_alike and may_match)
    expect (desk.count(css(".likely .badge")) == 1) == (is_alike and not may_match)

    desk.click("Add {name} to the list")
    if is_alike {
      expect list_size(vera) == 1 and desk.has_text(css("dialog"), "Ana Maria Souza")
      desk.click("Add as someone else")
    }

    expect list_size(vera) == 2
  })
}

test "the same name with the same number is refused, with no question" with test_tabs {
  play(() => {
    school = fare_school()
    vera = school.vera
    (kind, listed_phone, own_phone, phone) = each(
      (AccountKind.no_account, "81 99999-0003", "", "99999-0003"),
      (:replied, "81 99999-0003", "", "99999-0003"),
      (:replied, "", "81 99999-0003", "99999-0003"),
      (:replied, "", "81 99999-0003", ""),
    )

    list_ana(school, kind, listed_phone, own_phone)
    _ = school.arrive("new", "ANA MARIA SOUZA", phone)
    desk = vera.open_tab("/newcomers")
    desk.click("Add ANA MARIA SOUZA to the list")
    expect desk.has_text(css("body"), "Someone with that name and number is already on the list.")

    shown = vera.send(Server.students.list()).map(it => it.id)
    expect vera.send(Server.newcomers.add_to_list(first_newcomer(vera), shown)) fails e
      and e.message.contains("already on the list")
  })
}

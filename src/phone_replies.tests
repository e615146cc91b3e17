import sim
import tasks
import test_tabs { css }
import server/scenarios { becomes_true, wait }
import ./account { joined }
import ./helpers/actions {
  add_student, linked, recorded_answers, recording, saved_answers, take_call,
}
import ./helpers/schools { fare_school, open_survey }
import ./main { play }
import ./people { id_of, volunteer }

with scenarios

test "a volunteer records a call's answers, and another erases them" with test_tabs {
  play(() => {
    ((_, care), vera) = (open_survey(), volunteer("vera"))
    (caio, _) = (add_student(vera, "Caio"), add_student(vera, "Davi"))
    tab = vera.open_tab("/")
    tab.click("Caio")
    tab.click("Child care")
    tab.click("Save the answers")
    expect recorded_answers(vera, caio) == Answers { ticked: [care] }
    tab.click("All students")
    expect tab.texts(css("td .badge")) == ["Replied by phone", "Not called yet"]
    expect tab.is_visible("1 of 2 have replied.")

    other = volunteer("vito").open_tab("/students/{caio}")
    expect other.is_checked("Child care") and not other.is_checked("Fare")
    expect other.is_visible("Recorded by vera on March 1, 2027.")
    other.click("Erase the answers")
    other.click("Erase")
    expect recorded_answers(vera, caio) is none
  })
}

test "of two volunteers who record the same student at once, one is refused" (_order: sim.Seed) {
  play(() => {
    ((fare, care), staff) = (open_survey(), [volunteer("vera"), volunteer("vito")])
    (caio, heard) = (add_student(staff[0], "Caio"), [fare, care])
    saves = List.filled_by(2, i => recording(staff[i], caio, [copy heard[i]]))
    simulate(only: [], () => {
      replies = tasks.map_index(2, i => staff[i].post_call(saves[i]))
      winner = replies.find_where(reply => reply.status() == 200) else panic("neither was saved")
      expect replies[1 - winner].contains("changed_elsewhere")
      expect recorded_answers(staff[0], caio) == Answers { ticked: [copy heard[winner]] }
    })
  })
}

test "a student can't read, record or erase a call's answers" {
  play(() => {
    ((fare, _), vera, ana) = (open_survey(), volunteer("vera"), joined("ana"))
    caio = add_student(vera, "Caio")
    take_call(vera, caio, [fare])
    expect recorded_answers(ana, caio) fails e and e.kind is :forbidden
    expect ana.send(recording(vera, caio, [])) fails e and e.kind is :forbidden
    erasing = Server.phone_replies.erase(caio, Seen.of(recorded_answers(vera, caio)))
    expect ana.send(erasing) fails e and e.kind is :forbidden
  })
}

test "a call's answers leave the page of a volunteer whose account is disabled" with test_tabs {
  play(() => {
    school = fare_school()
    school.add_called("Bia", ["Fare"], "saúde")
    desk = school.vera.open_tab("/students/{school.entry("Bia")}")
    private = ["Bia", "Fare", "saúde"]
    expect private.all(it => desk.screen().contains(it))

    school.director.send(Server.people.set_disabled(id_of(school.director, "vera"), true))
    expect becomes_true(10s, () => desk.is_visible("Your session has ended."))
    expect desk.is_visible("Sign in") and not private.any(it => desk.screen().contains(it))
  })
}

test "no way off a form loses its answers unasked, and none asks once they're saved"
    with test_tabs {
  play(() => {
    ((fare, _), vera) = (open_survey(), volunteer("vera"))
    (ana, _) = (add_student(vera, "Ana"), add_student(vera, "Bia", "3222-1000"))
    take_call(vera, ana, [fare])
    (is_student, way_out) = each(
      (false, "Call the next student"),
      (false, "All students"),
      (false, "Newcomers"),
      (true, "Your account"),
    )

    start: Text = if is_student { "/reply" } else { "/students/{ana}" }
    tab = if is_student { linked(vera, ana, "ana").open_tab(start) } else { vera.open_tab(start) }
    if each(true, false) {
      tab.click("Child care")
    } else {
      tab.type("Something else that isn't listed", "My health")
    }

    is_saved = each(true, false)
    if is_saved { tab.click(css("form button.primary")) }
    if is_student { tab.click("Your menu") }
    tab.click(way_out)
    expect (tab.address() != start) == is_saved
  })
}

test "either form is blank once its answers are deleted, and keeps them if they aren't"
    with test_tabs {
  play(() => {
    ((fare, care), vera) = (open_survey(), volunteer("vera"))
    ana = add_student(vera, "Ana")
    take_call(vera, ana, [fare], "My job")
    (is_student, other) = (each(false, true), "Something else that isn't listed")
    client = if is_student { linked(vera, ana, "ana") } else { copy vera }
    tab = client.open_tab(if is_student { "/reply" } else { "/students/{ana}" })
    edited = each("Fare", "Child care", other)
    if edited == other { tab.type(other, "My health") } else { tab.click(edited) }

    typed = (tab.is_checked("Fare"), tab.is_checked("Child care"), tab.value(other))
    tab.click(css("form button.end"))
    tab.click("Cancel")
    expect (tab.is_checked("Fare"), tab.is_checked("Child care"), tab.value(other)) == typed

    tab.click(css("form button.end"))
    tab.set_network(each(:ok, :lost_reply(1)))
    tab.click(if is_student { "Delete" } else { "Erase" })
    wait(45s)
    expect (tab.is_checked("Fare"), tab.is_checked("Child care"), tab.value(other))
      == (false, false, "")

    if each(true, false) {
      tab.click("Your menu")
      tab.click("Your account")
      expect tab.address() == "/account"
    } else {
      tab.click("Child care")
      tab.click(css("form button.primary"))
      saved = if is_student { saved_answers(client) } else { recorded_answers(vera, ana) }
      expect saved == Answers { ticked: [care] }
    }
  })
}

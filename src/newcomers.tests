import calls { Seen }
import sim
import tasks
import test_tabs { css, open_tab }
import server/scenarios { TestClient, anonymous, becomes_true }
import ../share/survey { Answers }
import ./account { join_by_form, joined, signed_in }
import ./call_queue
import ./helpers/actions {
  add_student, correct, first_newcomer, mail_link, match_newcomer, recorded_answers, reply,
  saved_answers, take_call,
}
import ./helpers/schools { School, fare_school, open_survey }
import ./main { play }
import ./people { id_of, volunteer }
import ./phone_replies
import ./reset

with scenarios

fn statuses(staff: TestClient) -> List<students.Status> {
  staff.send(Server.students.list()).map(it => it.status)
}

test "a newcomer is told to wait, until a volunteer finds them on the list" with test_tabs {
  play(() => {
    (_, vera) = (open_survey(), volunteer("vera"))
    _ = vera.send(Server.students.add("Bia\nAna Lima, 99876-5432"))
    phone = open_tab("/")
    join_by_form(phone, "ana", "(81) 99876-5432")
    phone.click("Fare")
    phone.click("Send my reply")
    expect phone.has_text(css(".reply-status"), "It will count once")

    desk = vera.open_tab("/newcomers")
    expect desk.texts(css("nav .badge")) == ["1"] and desk.count(css(".likely li")) == 1
    desk.click("ana is Ana Lima")
    expect statuses(vera) == [:not_called, :replied_online] and desk.count(css("nav .badge")) == 0
    expect becomes_true(5s, () => not phone.has_text(css(".reply-status"), "It will count once"))
  })
}

test "a volunteer searches the list for a newcomer, or adds them to it" with test_tabs {
  play(() => {
    (_, vera) = (open_survey(), volunteer("vera"))
    _ = add_student(vera, "Conceição")
    reply(joined("ceca"), [])
    reply(joined("bia"), [])
    desk = vera.open_tab("/newcomers")
    desk.click("Add bia to the list")
    desk.type("Search the list", "conceicao")
    desk.click(test_tabs.role(:option))
    desk.click("Match")
    expect statuses(vera) == [:replied_online, :replied_online]
  })
}

test "a student who joins in place of using their link is matched, and counts once" with test_tabs {
  play(() => {
    ((fare, _), vera) = (open_survey(), volunteer("vera"))
    entry = add_student(vera, "Ana", "3222-1000")
    take_call(vera, entry, [copy fare])
    code = mail_link(vera, entry, "anna")
    reply(joined("ana"), [fare])

    desk = vera.open_tab("/newcomers")
    expect desk.count(css(".likely li")) == 1
    desk.click("ana is Ana")
    expect statuses(vera) == [:replied_online]
    expect anonymous().send(Server.reset.set_password(code, "a-password")) fails e
      and e.code == "bad-link"
  })
}

test "a volunteer can't read, overwrite, erase or get around a student's own reply" with test_tabs {
  play(() => {
    ((fare, care), vera, ana) = (open_survey(), volunteer("vera"), joined("ana"))
    entry = add_student(vera, "Ana")
    reply(ana, [copy fare])

    // Vera presses Save before the match, and her request arrives after it.
    desk = vera.open_tab("/students/{entry}")
    desk.click("Child care")
    desk.set_network(:late_request(2s))
    desk.click("Save the answers")
    match_newcomer(vera, entry)
    expect becomes_true(10s, () => desk.has_text(css("body"), "has replied themselves"))

    expect recorded_answers(vera, entry) is none
    expect take_call(signed_in("director"), entry, [care]) fails e and e.kind is :forbidden
    expect vera.send(Server.phone_replies.erase(entry, Seen.of(none))) fails e
      and e.kind is :forbidden
    expect correct(vera, entry, name: "Eva") fails e and e.kind is :forbidden

    reply(joined("impostor"), [])
    expect match_newcomer(vera, entry) fails e
      and e.message == "That student already has an account."
    expect saved_answers(ana) == Answers { ticked: [fare] }
  })
}

test "a newcomer whom two volunteers match at once gets one entry" (_order: sim.Seed) {
  play(() => {
    (_, staff) = (open_survey(), [volunteer("vera"), volunteer("vito")])
    reply(joined("ana"), [])
    (ana, entry) = (first_newcomer(staff[0]), add_student(staff[0], "Ana Lima"))
    choices = [Server.newcomers.match_to(ana, entry), Server.newcomers.add_to_list(ana, [])]
    simulate(only: [], () => {
      replies = tasks.map_index(2, i => staff[i].post_call(choices[i]))
      expect replies.count(it => it.contains("no longer waiting")) == 1
      expect statuses(staff[0]).count(it => it is :replied_online) == 1
    })
  })
}

test "only the director undoes a wrong match, and turns a stranger away" with test_tabs {
  play(() => {
    ((fare, _), vera) = (open_survey(), volunteer("vera"))
    entry = add_student(vera, "Ana")
    take_call(vera, entry, [copy fare])
    reply(joined("mal"), [])
    mal = first_newcomer(vera)
    vera.send(Server.newcomers.match_to(mal, entry))
    expect vera.send(Server.newcomers.undo_match(mal, entry)) fails e and e.kind is :forbidden

    office = signed_in("director").open_tab("/students/{entry}")
    office.click("Undo the match")
    office.click("Undo it")
    expect recorded_answers(vera, entry) == Answers { ticked: [fare] }

    office.visit("/newcomers")
    office.click("Not a former student")
    office.click("Disable")
    expect vera.send(Server.newcomers.count()) == 0
    expect vera.send(Server.newcomers.add_to_list(mal, [])) fails e
      and e.message.contains("no longer waiting")
  })
}

test "a newcomer's number stands in for a missing one, but only while they're matched"
    with test_tabs {
  play(() => {
    (_, director) = (open_survey(), signed_in("director"))
    entry = add_student(director, "Ana")
    reply(joined("mal", "3222-1000"), [])
    mal = first_newcomer(director)
    director.send(Server.newcomers.match_to(mal, entry))
    for address in ["/replies", "/students", "/students/{entry}"] {
      expect director.open_tab(address).has_text(css("main"), "3222-1000")
    }

    director.send(Server.newcomers.undo_match(mal, entry))
    expect director.send(Server.call_queue.next()) fails e and e.message.contains("nobody to call")
    expect director.send(Server.students.add("Ana")).already_listed == 1
  })
}

test "a disabled account's reply still counts if it's matched, and otherwise stops waiting"
    with test_tabs {
  play(() => {
    school = fare_school()
    School { director, vera, .. } = school
    _ = school.arrive("gil", "Gil")
    match_newcomer(vera, add_student(vera, "Gil"))
    _ = school.arrive("rosa", "Rosa")
    for name in ["gil", "rosa"] {
      director.send(Server.people.set_disabled(id_of(director, name), true))
    }

    expect school.summary() == "Fare frees 1 of 1 for 50.00"
    expect vera.open_tab("/newcomers").is_visible("Nobody is waiting to be matched.")

    director.send(Server.people.set_disabled(id_of(director, "rosa"), false))
    expect vera.open_tab("/newcomers").texts(css(".newcomer h2")) == ["Rosa"]
    expect school.summary() == "Fare frees 1 of 1 for 50.00"
  })
}

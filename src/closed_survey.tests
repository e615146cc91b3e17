// A reply outlasts the obstacles that it was asked about.
import test_tabs { css }
import server/scenarios { becomes_true }
import ../share/survey { Answers }
import ./account { joined, signed_in }
import ./helpers/actions {
  add_student, linked, match_newcomer, recorded_answers, reply, saved_answers, take_call,
}
import ./helpers/schools { fare_school, open_survey }
import ./main { play }
import ./obstacles
import ./people { volunteer }

with scenarios

const words_field = "Something else that isn't listed"
const not_open = "The survey isn't open yet."

test "a student reads, changes and deletes her words after the last obstacle is off"
    with test_tabs {
  play(() => {
    (school, ana) = (fare_school(), joined("ana"))
    entry = add_student(school.vera, "Ana")
    reply(ana, [], "minha mãe está doente")
    match_newcomer(school.vera, entry)
    school.director.send(Server.obstacles.set_asked(school.fare, false))

    phone = ana.open_tab("/")
    expect not phone.has_text(css("main"), not_open)
    expect phone.value(words_field) == "minha mãe está doente" and phone.count(css("legend")) == 0
    phone.type(words_field, "saúde")
    phone.click("Save my reply")
    office = school.director.open_tab("/replies")
    expect office.has_text(css(".outcomes"), "“saúde”")

    phone.click("Delete my reply")
    phone.click("Delete")
    expect becomes_true(5s, () => office.is_visible("No replies count yet."))
    expect school.vera.open_tab("/students").texts(css("td .badge")) == ["Declined"]
    expect phone.has_text(css("main"), not_open)
    expect reply(ana, [], "saúde") fails e and e.message == not_open
  })
}

test "a volunteer reads, corrects and erases a call after the last obstacle is off" with test_tabs {
  play(() => {
    school = fare_school()
    (bia, caio) = (add_student(school.vera, "Bia"), add_student(school.vera, "Caio"))
    take_call(school.vera, bia, [], "saúde")
    school.director.send(Server.obstacles.set_asked(school.fare, false))

    desk = school.vera.open_tab("/students/{bia}")
    expect not desk.has_text(css("main"), not_open)
    expect desk.value(words_field) == "saúde"
    desk.type(words_field, "trabalho")
    desk.click("Save the answers")
    expect recorded_answers(school.vera, bia) == Answers { other: "trabalho" }
    desk.click("Erase the answers")
    desk.click("Erase")
    expect recorded_answers(school.vera, bia) is none

    desk.visit("/students/{caio}")
    expect desk.has_text(css("main"), not_open)
    expect take_call(school.vera, caio, [], "saúde") fails e and e.message == not_open
  })
}

type Holder = newcomer | matched_student | student_who_was_called | volunteer

test "whatever a reply says, and whatever is on the survey, its holder can change and delete it"
    with test_tabs {
  set_time_limit(2m)
  play(() => {
    ((fare, care), director, vera) = (open_survey(), signed_in("director"), volunteer("vera"))
    (holder, entry) = (each(Holder.all), add_student(vera, "Ana"))
    (has_tick, words) = (each(false, true), each("", "saúde"))
    ticked: List<Text> = if has_tick { [copy fare] } else { [] }
    client = match holder {
      :newcomer => joined("ana")
      :matched_student | :student_who_was_called => linked(vera, entry, "ana")
      :volunteer => copy vera
    }

    if holder is :newcomer | :matched_student {
      reply(client, ticked, words)
    } else {
      take_call(vera, entry, ticked, words)
    }

    is_closed = each(false, true)
    director.send(Server.obstacles.set_asked(fare, false))
    director.send(Server.obstacles.set_asked(care, not is_closed))
    tab = client.open_tab(if holder is :volunteer { "/students/{entry}" } else { "/reply" })
    expect not tab.has_text(css("main"), not_open) and tab.value(words_field) == words

    // Taking out the last tick takes its obstacle off the form too.
    if has_tick { tab.click("Fare") }
    tab.type(words_field, "trabalho")
    tab.click(css("form button.primary"))
    saved = if holder is :volunteer { recorded_answers(vera, entry) } else { saved_answers(client) }
    expect saved == Answers { other: "trabalho" }

    tab.type(words_field, "not saved")
    tab.click(css("form button.end"))
    tab.click(if holder is :volunteer { "Erase" } else { "Delete" })
    expect recorded_answers(vera, entry) is none and saved_answers(client) is none
    expect tab.has_text(css("main"), not_open) == is_closed
    tab.click("Your menu")
    tab.click("Your account")
    expect tab.address() == "/account"
  })
}

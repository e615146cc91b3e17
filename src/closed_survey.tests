// A reply outlasts the obstacles that it was asked about.
import test_tabs { css }
import server/scenarios { becomes_true }
import ../share/survey { Answers }
import ./account { joined }
import ./fare_school { fare_school }
import ./main { play }
import ./my_reply { reply }
import ./phone_replies { recorded_answers, take_call }
import ./students { add_student }
import ./obstacles

with scenarios

const words_field = "Something else that isn't listed"
const not_open = "The survey isn't open yet."

test "a student reads, changes and deletes her words after the last obstacle is off"
    with test_tabs {
  play(() => {
    (school, ana) = (fare_school(), joined("ana"))
    entry = add_student(school.vera, "Ana")
    reply(ana, [], "minha mãe está doente")
    school.match_newcomer(entry)
    school.director.send(Server.obstacles.set_asked(school.fare, false))

    phone = ana.open_tab("/")
    expect not phone.has_text(css("main"), not_open)
    expect phone.value(words_field) == "minha mãe está doente"
    phone.type(words_field, "saúde")
    phone.click("Save my reply")
    office = school.director.open_tab("/replies")
    expect office.has_text(css(".outcomes"), "“saúde”")

    phone.click("Delete my reply")
    phone.click("Delete")
    expect becomes_true(5s, () => office.is_visible("No replies count yet."))
    expect school.vera.open_tab("/students").texts(css("td .badge")) == ["Declined"]
    expect phone.has_text(css("main"), not_open)
    expect reply(ana, [], "saúde") fails e and e.message == not_open
  })
}

test "a volunteer reads, corrects and erases a call after the last obstacle is off" with test_tabs {
  play(() => {
    school = fare_school()
    (bia, caio) = (add_student(school.vera, "Bia"), add_student(school.vera, "Caio"))
    take_call(school.vera, bia, [], "saúde")
    school.director.send(Server.obstacles.set_asked(school.fare, false))

    desk = school.vera.open_tab("/students/{bia}")
    expect not desk.has_text(css("main"), not_open)
    expect desk.value(words_field) == "saúde"
    desk.type(words_field, "trabalho")
    desk.click("Save the answers")
    expect recorded_answers(school.vera, bia) == Answers { other: "trabalho" }
    desk.click("Erase the answers")
    desk.click("Erase")
    expect recorded_answers(school.vera, bia) is none

    desk.visit("/students/{caio}")
    expect desk.has_text(css("main"), not_open)
    expect take_call(school.vera, caio, [], "saúde") fails e and e.message == not_open
  })
}

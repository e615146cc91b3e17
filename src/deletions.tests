// What staff can and can't do about a student who has deleted their reply.
import test_tabs { css }
import server/scenarios { TestClient, becomes_true, kill, start, wait }
import ./account { joined, signed_in }
import ./call_queue
import ./helpers/actions {
  add_student, correct, delete_reply, first_newcomer, is_queue_empty, linked, match_newcomer, note,
  noting, recorded_answers, recording, replies_in_plan, reply, take_call,
}
import ./helpers/schools { open_survey }
import ./main { play }
import ./newcomers
import ./people { volunteer }
import ./students { Status }

with scenarios

fn status(staff: TestClient, id: Str) -> Status { staff.send(Server.students.one(id)).status }

test "nobody records or notes anything over a deletion, until the student replies again" {
  play(() => {
    ((fare, care), staff) = (open_survey(), [volunteer("vera"), signed_in("director")])
    entry = add_student(staff[0], "Kátia", "81 99999-0001")
    stale = (recording(staff[0], entry, [copy fare]), noting(staff[0], entry, :no_answer))
    katia = joined("katia")
    reply(katia, [copy fare])
    match_newcomer(staff[0], entry)
    delete_reply(katia)
    if each(false, true) {
      kill()
      start([])
    }

    for caller in staff {
      expect take_call(caller, entry, [copy fare]) fails e and e.kind is :forbidden
      expect note(caller, entry, :no_answer) fails e and e.kind is :forbidden
      expect caller.send(stale.0) fails e and e.kind is :forbidden
      expect caller.send(stale.1) fails e and e.kind is :forbidden
    }

    expect status(staff[0], entry) is :declined and replies_in_plan() == 0
    wait(96h)
    expect is_queue_empty(staff[0])
    reply(katia, [care])
    expect status(staff[0], entry) is :replied_online and replies_in_plan() == 1
  })
}

test "a deletion's page says why it has no form, even to a volunteer who was using it"
    with test_tabs {
  play(() => {
    ((fare, _), vera) = (open_survey(), volunteer("vera"))
    entry = add_student(vera, "Kátia")
    katia = linked(vera, entry, "katia")

    // Vera presses first, and her request arrives after the deletion.
    desk = vera.open_tab("/students/{entry}")
    desk.click("Fare")
    desk.set_network(:late_request(2s))
    desk.click(each("Save the answers", "No answer"))
    reply(katia, [fare])
    delete_reply(katia)
    expect becomes_true(10s, () => desk.has_text(css("body"), "so that can't be changed"))

    for tab in [desk, signed_in("director").open_tab("/students/{entry}")] {
      expect becomes_true(10s, () => tab.has_text(css(".call"), "has deleted their reply"))
      expect tab.texts(css(".last-call .badge")) == ["Declined"]
      expect tab.has_text(css(".last-call"), "Kátia") and tab.count(css(".call form")) == 0
      expect tab.texts(css(".call button")) == ["Call the next student"]
    }

    expect replies_in_plan() == 0
  })
}

test "deleting a call that was recorded is a deletion too" {
  play(() => {
    ((fare, _), vera) = (open_survey(), volunteer("vera"))
    entry = add_student(vera, "Kátia")
    take_call(vera, entry, [copy fare])
    delete_reply(linked(vera, entry, "katia"))
    expect take_call(vera, entry, [fare]) fails e and e.kind is :forbidden
    expect status(vera, entry) is :declined and replies_in_plan() == 0
  })
}

test "a refusal that a volunteer noted can still be corrected" with test_tabs {
  play(() => {
    (_, vera) = (open_survey(), volunteer("vera"))
    desk = vera.open_tab("/students/{add_student(vera, "Lia")}")
    desk.click("Doesn't want to take part")
    desk.click("Fare")
    desk.click("Save the answers")
    expect replies_in_plan() == 1
  })
}

// Someone else is matched to the entry and deletes their reply. Returns their account's id.
fn delete_as_stranger(staff: TestClient, entry: Str, name: Str) -> Text {
  stranger = joined(name)
  reply(stranger, [])
  account_id = first_newcomer(staff)
  staff.send(Server.newcomers.match_to(account_id, entry))
  delete_reply(stranger)
  account_id
}

test "undoing a wrong match lifts the stranger's refusal, but the call stays deleted"
    with test_tabs {
  play(() => {
    ((fare, _), vera) = (open_survey(), volunteer("vera"))
    hugo = add_student(vera, "Hugo", "81 99999-0002")
    take_call(vera, hugo, [fare])
    _ = delete_as_stranger(vera, hugo, "rui")

    office = signed_in("director").open_tab("/students/{hugo}")
    office.click("Undo the match")
    expect office.has_text(css("dialog"), "may then be called again")
    office.click("Undo it")
    expect office.texts(css(".last-call")) == ["Not called yet"] and not office.is_checked("Fare")
    expect recorded_answers(vera, hugo) is none and replies_in_plan() == 0
    expect vera.send(Server.call_queue.next()) == hugo
  })
}

test "undoing a wrong match keeps a refusal or a wrong number that staff noted" {
  play(() => {
    (_, vera, director) = (open_survey(), volunteer("vera"), signed_in("director"))
    (iara, ivo) = (add_student(vera, "Iara", "3222-1000"), add_student(vera, "Ivo", "3222-1001"))
    note(vera, iara, :declined)
    note(vera, ivo, :wrong_number)
    director.send(Server.newcomers.undo_match(delete_as_stranger(vera, iara, "rui"), iara))
    director.send(Server.newcomers.undo_match(delete_as_stranger(vera, ivo, "raul"), ivo))
    expect status(vera, iara) is :declined and status(vera, ivo) is :wrong_number
    wait(96h)
    expect is_queue_empty(vera)

    correct(vera, ivo, phone: "3222-2001")
    expect vera.send(Server.call_queue.next()) == ivo
  })
}

import sim
import tasks
import test_tabs { css }
import server/scenarios { wait }
import ./helpers/actions {
  add_student, correct, delete_reply, is_queue_empty, linked, mail_link, note, reply, take_call,
}
import ./helpers/schools { fare_school, open_survey }
import ./main { play }
import ./people { volunteer }

with scenarios

test "a volunteer works through the list" with test_tabs {
  play(() => {
    (_, vera) = (open_survey(), volunteer("vera"))
    _ = vera.send(
      Server.students.add("Ana 3222-1001\nBia\nCaio 3222-1003\nDavi 3222-1004\nEva 3222-1005")
    )
    tab = vera.open_tab("/")
    for ending in ["No answer", "Wrong number", "Doesn't want to take part"] {
      tab.click("Call the next student")
      tab.click(ending)
    }

    tab.click("Call the next student")
    expect tab.texts(css("h1")) == ["Eva"]
    tab.click("Fare")
    tab.click("Save the answers")
    tab.click("Call the next student")
    expect tab.has_text(css("body"), "There's nobody to call right now.")
    tab.click("All students")
    expect tab.texts(css("td .badge"))
      == ["Try again", "Not called yet", "Wrong number", "Declined", "Replied by phone"]
  })
}

test "volunteers who ask at the same moment get different students" (_order: sim.Seed) {
  play(() => {
    staff = ["vera", "vito", "vini"].map(name => volunteer(name))
    ids = ["Ana", "Bia", "Caio"].map(name => add_student(staff[0], name, "3222-1000"))
    simulate(only: [], () => {
      expect tasks.map_index(3, i => staff[i].send(Server.call_queue.next())).sorted() == ids
    })
  })
}

test "a student is kept for one volunteer for twenty minutes" with test_tabs {
  play(() => {
    (vera, vito) = (volunteer("vera"), volunteer("vito"))
    ana = add_student(vera, "Ana", "3222-1000")
    for _ in 0..2 { expect vera.send(Server.call_queue.next()) == ana }
    wait(19m)
    expect is_queue_empty(vito)
    tab = vito.open_tab("/students/{ana}")
    expect tab.texts(css(".last-call")) == ["On a call vera, 19 minutes ago"]
    tab.close()
    wait(1m)
    expect vito.send(Server.call_queue.next()) == ana
  })
}

test "someone who didn't answer comes round again two hours later, after those not yet called" {
  play(() => {
    vera = volunteer("vera")
    ana = add_student(vera, "Ana", "3222-1000")
    note(vera, ana, :no_answer)
    wait(119m)
    expect is_queue_empty(vera)
    wait(1m)
    bia = add_student(vera, "Bia", "3222-1000")
    expect volunteer("vito").send(Server.call_queue.next()) == bia
    expect vera.send(Server.call_queue.next()) == ana
  })
}

test "of those who are due again, whoever was tried longest ago comes first" {
  play(() => {
    vera = fare_school().vera
    (ana, bia) = (add_student(vera, "Ana", "3222-1000"), add_student(vera, "Bia", "3222-1001"))
    note(vera, bia, :no_answer)
    wait(10m)
    note(vera, ana, :no_answer)
    wait(3h)
    caio = add_student(vera, "Caio", "3222-1002")
    for due in [caio, bia, ana] {
      expect vera.send(Server.call_queue.next()) == due
      note(vera, due, :no_answer)
    }
  })
}

test "a new number brings back a wrong one, but not someone who declined" {
  play(() => {
    (vera, miss) = (volunteer("vera"), each(Miss.wrong_number, Miss.declined))
    ana = add_student(vera, "Ana", "3222-1000")
    note(vera, ana, miss)
    correct(vera, ana, phone: "3222-2000")
    expect is_queue_empty(vera) == (miss is :declined)
  })
}

test "a wrong number that's only spaced differently is still wrong" {
  play(() => {
    vera = volunteer("vera")
    ana = add_student(vera, "Ana", "3222-1000")
    note(vera, ana, :wrong_number)
    correct(vera, ana, phone: "3222 1000")
    expect is_queue_empty(vera)
  })
}

test "a link doesn't bring back a wrong number, or someone who declined" {
  play(() => {
    (vera, miss) = (volunteer("vera"), each(Miss.no_answer, :wrong_number, :declined))
    ana = add_student(vera, "Ana", "3222-1000")
    note(vera, ana, miss)
    _ = mail_link(vera, ana, "anna")
    _ = mail_link(vera, ana, "ana")
    wait(71h)
    expect is_queue_empty(vera)
    wait(1h)
    expect is_queue_empty(vera) == (miss is not :no_answer)
  })
}

test "a screen that's behind can't undo a refusal or a reply" {
  play(() => {
    (_, vera) = (open_survey(), volunteer("vera"))
    ana = add_student(vera, "Ana", "3222-1000")
    stale = Server.call_queue.note_miss(ana, Seen.of(Status.not_called), :no_answer)
    note(vera, ana, :declined)
    expect vera.send(stale) fails e and e.code == "changed_elsewhere"
    take_call(vera, ana, [])
    expect vera.send(stale) fails e and e.message == "This student has already replied."
  })
}

test "someone who is sent a link has three days to reply before they're called" {
  play(() => {
    (_, vera, replies) = (open_survey(), volunteer("vera"), each(true, false))
    ana = linked(vera, add_student(vera, "Ana", "3222-1000"), "ana")
    wait(71h)
    expect is_queue_empty(vera)
    if replies { reply(ana, []) }
    wait(1h)
    expect is_queue_empty(vera) == replies
  })
}

test "someone who deletes their reply isn't called to be asked again" {
  play(() => {
    (_, vera) = (open_survey(), volunteer("vera"))
    ana = linked(vera, add_student(vera, "Ana", "3222-1000"), "ana")
    reply(ana, [])
    delete_reply(ana)
    wait(100h)
    expect is_queue_empty(vera)
  })
}

test "a volunteer is asked before moving on from answers that aren't saved" with test_tabs {
  play(() => {
    (_, vera) = (open_survey(), volunteer("vera"))
    (ana, _) = (add_student(vera, "Ana", "3222-1000"), add_student(vera, "Bia", "3222-1001"))
    note(vera, ana, :no_answer)

    // Ana rings back.
    tab = vera.open_tab("/students/{ana}")
    tab.click("Fare")
    tab.click("Call the next student")
    expect tab.texts(css("h1")) == ["Ana"]
    tab.click("Go back")
    expect tab.is_checked("Fare")
    tab.click("Call the next student")
    tab.click("Discard them")
    expect tab.texts(css("h1")) == ["Bia"]
  })
}

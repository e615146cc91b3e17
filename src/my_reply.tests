import test_tabs { css }
import server/scenarios { becomes_true, kill, start, wait }
import ./account { joined, signed_in }
import ./helpers/actions { add_obstacle, reply, replying, saved_answers }
import ./helpers/schools { open_survey }
import ./main { play }
import ./obstacles

with scenarios

test "a student replies, changes their reply, and deletes it" with test_tabs {
  play(() => {
    ((fare, care), ana) = (open_survey(), joined("ana"))
    tab = ana.open_tab("/")
    tab.click("Child care")
    tab.click("Fare")
    tab.click("Send my reply")
    expect tab.has_text(css(".reply-status"), "Thank you")
    expect saved_answers(ana) == Answers { ticked: [copy fare, copy care] }

    tab.reload()
    tab.click("Fare")
    tab.type("Something else that isn't listed", " My health ")
    tab.click("Save my reply")
    expect saved_answers(ana) == Answers { ticked: [care], other: "My health" }

    tab.click("Delete my reply")
    tab.click("Delete")
    expect saved_answers(ana) is none and not tab.is_checked("Child care")
  })
}

test "deleting a reply clears the form, even of what wasn't saved" with test_tabs {
  play(() => {
    ((fare, _), bia) = (open_survey(), joined("bia"))
    reply(bia, [fare])
    tab = bia.open_tab("/reply")
    tab.click("Child care")
    tab.type("Something else that isn't listed", "saúde")
    tab.click("Delete my reply")
    tab.click("Delete")
    expect not tab.is_checked("Fare") and not tab.is_checked("Child care")
    expect tab.value("Something else that isn't listed") == ""
    tab.click("Your menu")
    tab.click("Your account")
    expect tab.address() == "/account"
  })
}

test "a reply with no ticks is only sent once the student confirms it" with test_tabs {
  play(() => {
    (_, ana) = (open_survey(), joined("ana"))
    tab = ana.open_tab("/")
    tab.click("Send my reply")
    tab.click("Go back")
    expect saved_answers(ana) is none
    tab.click("Send my reply")
    tab.click("Nothing is in the way")
    expect saved_answers(ana) == Answers {}
  })
}

test "there's nothing to fill in until the survey has an obstacle" with test_tabs {
  play(() => {
    ana = joined("ana")
    expect ana.open_tab("/").has_text(css("main"), "The survey isn't open yet.")
    expect reply(ana, []) fails e and e.message.contains("isn't open yet")
  })
}

test "an obstacle that's added after a reply is marked as new" with test_tabs {
  play(() => {
    ((fare, _), ana) = (open_survey(), joined("ana"))
    reply(ana, [fare])
    _ = add_obstacle(signed_in("director"), "Rain", none)
    tab = ana.open_tab("/")
    expect tab.texts(css(".tick:has(.badge) .name")) == ["Rain"]
    tab.click("Save my reply")
    expect tab.count(css(".tick .badge")) == 0
  })
}

test "a reply is refused if the questions have changed, or it ticks one that isn't there" {
  play(() => {
    ((fare, _), ana) = (open_survey(), joined("ana"))
    stale = replying(ana, [fare])
    _ = add_obstacle(signed_in("director"), "Rain", none)
    expect ana.send(stale) fails e and e.code == "changed_elsewhere"
    expect reply(ana, ["made-up"]) fails e and e.message.contains("isn't on the survey")
  })
}

test "an obstacle that's taken off stays only for those who ticked it" {
  play(() => {
    ((fare, _), ana, bia) = (open_survey(), joined("ana"), joined("bia"))
    reply(ana, [copy fare])
    signed_in("director").send(Server.obstacles.set_asked(fare, false))
    expect ana.send(Server.my_reply.get()).sheet.questions.map(it => it.name)
      == ["Fare", "Child care"]
    expect bia.send(Server.my_reply.get()).sheet.questions.map(it => it.name) == ["Child care"]
  })
}

test "a tick isn't lost if its obstacle is taken off while the form is open" with test_tabs {
  play(() => {
    ((fare, _), ana) = (open_survey(), joined("ana"))
    tab = ana.open_tab("/")
    tab.click("Fare")
    signed_in("director").send(Server.obstacles.set_asked(fare, false))
    wait(3s)
    tab.click("Send my reply")
    expect tab.has_text(css("body"), "has changed")
    tab.click("Send my reply")
    expect saved_answers(ana) == Answers { ticked: [fare] } and tab.is_checked("Fare")
  })
}

test "a reply gets through a bad connection, and outlasts a restart" with test_tabs {
  play(() => {
    ((fare, _), ana) = (open_survey(), joined("ana"))
    tab = ana.open_tab("/")
    tab.click("Fare")
    tab.set_network(each(:lost_request(1), :lost_reply(1)))
    tab.click("Send my reply")
    expect becomes_true(45s, () => tab.count(css(".reply-status")) == 1)
    kill()
    start([])
    expect saved_answers(ana) == Answers { ticked: [fare] }
  })
}

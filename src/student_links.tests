import test_tabs { BrowserTab, css, open_tab }
import server/scenarios { anonymous, checkpoint, wait }
import ./account { Me, join_by_form, joined, mailed_code, signed_in }
import ./helpers/actions {
  add_student, linked, mail_link, recorded_answers, remove_student, reply, saved_answers, take_call,
  undo_match,
}
import ./helpers/schools { fare_school, open_survey }
import ./main { play }
import ./my_reply
import ./newcomers
import ./people { id_of, volunteer }
import ./reset
import ./roles { Role }

with scenarios

test "a student sees what was recorded for them, and makes it their own" with test_tabs {
  play(() => {
    ((fare, care), vera) = (open_survey(), volunteer("vera"))
    entry = add_student(vera, "Ana")
    take_call(vera, entry, [copy fare])
    (desk, since) = (vera.open_tab("/students/{entry}"), checkpoint())
    desk.click("Email them a link")
    desk.type("Their email", "ana@example.com")
    desk.click("Send")
    anonymous().send(Server.reset.set_password(mailed_code("ana", since), "a-password"))

    ana = signed_in("ana")
    phone = ana.open_tab("/")
    expect phone.is_checked("Fare") and phone.has_text(css(".reply-status"), "during a call")
    phone.click("Save my reply")
    expect take_call(vera, entry, [care]) fails e and e.kind is :forbidden

    // The call's answers mustn't come back when she deletes her own.
    phone.click("Delete my reply")
    phone.click("Delete")
    expect saved_answers(ana) is none and recorded_answers(vera, entry) is none
  })
}

test "a new link ends the one that went to the wrong address" {
  play(() => {
    vera = volunteer("vera")
    entry = add_student(vera, "Ana")
    wrong = mail_link(vera, entry, "anna")
    expect linked(vera, entry, "ana").send(Server.my_reply.get()).is_matched
    expect anonymous().send(Server.reset.set_password(wrong, "a-password")) fails e
      and e.kind is :invalid
  })
}

fn set_password_at(code: Str) -> BrowserTab {
  tab = open_tab("/reset#{code}")
  tab.type("Password", "a-password")
  tab.click("Set password")
  tab
}

test "a link works after six days" with test_tabs {
  play(() => {
    vera = fare_school().vera
    code = mail_link(vera, add_student(vera, "Ana"), "ana")
    wait(24h * 6)
    expect set_password_at(code).is_visible("Your password has been set.")
    expect signed_in("ana").send(Server.my_reply.get()).is_matched
  })
}

test "after eight days a link has expired, and its address can't join until it gets another"
    with test_tabs {
  play(() => {
    vera = fare_school().vera
    entry = add_student(vera, "Ana")
    code = mail_link(vera, entry, "ana")
    wait(24h * 8)
    expect set_password_at(code).is_visible("This link has been used or has expired.")
    phone = open_tab("/", browser: "phone")
    join_by_form(phone, "ana", "")
    expect phone.has_text(css("form"), "You've already been invited.")

    expect set_password_at(mail_link(vera, entry, "ana")).is_visible("Your password has been set.")
    expect signed_in("ana").send(Server.my_reply.get()).is_matched
    expect vera.send(Server.students.one(entry)).account?.id == id_of(signed_in("director"), "ana")
  })
}

test "a link can't take over an entry or an account that's in use" {
  play(() => {
    (vera, _) = (volunteer("vera"), joined("eva"))
    (ana, bia, caio) =
      (add_student(vera, "Ana"), add_student(vera, "Bia"), add_student(vera, "Caio"))
    _ = (linked(vera, ana, "ana"), mail_link(vera, bia, "bia"))
    expect mail_link(vera, ana, "mal") fails e
      and e.message == "That student already has an account."
    expect mail_link(vera, caio, "bia") fails e and e.message.contains("Another student's link")
    expect mail_link(vera, caio, each("eva", "director")) fails e and e.code == "taken"
  })
}

test "a link takes over the director's invitation of a student, but not of staff" {
  play(() => {
    (director, vera, role) =
      (signed_in("director"), volunteer("vera"), each(Role.student, :volunteer, :director))
    entry = add_student(vera, "Ana")
    director.send(Server.people.invite("Aninha", "ana@example.com", role))
    if role is :student {
      expect linked(vera, entry, "ana").send(Server.account.me()) == Me { name: "Ana", role }
    } else {
      expect mail_link(vera, entry, "ana") fails e and e.code == "outranked"
    }

    expect (vera.send(Server.students.one(entry)).account is not none) == (role is :student)
  })
}

test "a link that's followed after its match was undone, or its entry removed, shows no answers" {
  play(() => {
    ((fare, _), director) = (open_survey(), signed_in("director"))
    entry = add_student(director, "Ana")
    take_call(director, entry, [fare])
    code = mail_link(director, entry, "mal")
    if each(true, false) { undo_match(director, entry) } else { remove_student(director, entry) }
    anonymous().send(Server.reset.set_password(code, "a-password"))
    seen = signed_in("mal").send(Server.my_reply.get())
    expect seen.sheet.answers is none and not seen.is_matched
  })
}

test "deleting an invitation frees its entry" {
  play(() => {
    director = signed_in("director")
    entry = add_student(director, "Ana")
    _ = mail_link(director, entry, "ana")
    invitee = director.send(Server.students.one(entry)).account else panic("she was invited")
    director.send(Server.people.withdraw(invitee.id))
    expect director.send(Server.students.one(entry)).account is none
  })
}

test "a new link doesn't let in an account that the director has disabled" {
  play(() => {
    (director, vera) = (signed_in("director"), volunteer("vera"))
    entry = add_student(vera, "Ana")
    _ = mail_link(vera, entry, "mal")
    director.send(Server.people.set_disabled(id_of(director, "mal"), true))
    expect mail_link(vera, entry, "mal") fails e
      and e.message == "That student already has an account."
  })
}

test "whatever the director has made of a link's account, no link or match replaces it" {
  play(() => {
    (director, vera) = (signed_in("director"), volunteer("vera"))
    (ana, bia) = (add_student(vera, "Ana"), add_student(vera, "Bia"))
    _ = mail_link(vera, ana, "mal")
    mal = id_of(director, "mal")
    (_, eva) = (open_survey(), joined("eva"))
    reply(eva, [])
    director.send(
      each(
        Server.people.set_disabled(mal, true),
        Server.people.set_role(mal, :volunteer),
        Server.people.set_role(mal, :director),
      )
    )

    accounts = director.send(Server.people.list())
    call = each(
      Server.student_links.send(ana, "mal@example.com"),
      Server.student_links.send(ana, "ana@example.com"),
      Server.student_links.send(bia, "mal@example.com"),
      Server.newcomers.match_to(id_of(director, "eva"), ana),
    )
    _ = each(copy vera, copy director).post_call(call)
    expect director.send(Server.people.list()) == accounts
  })
}

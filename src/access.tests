import calls { Edit, Seen }
import server/access_test { Customer }
import server/request_search
import server/scenarios { TestClient, anonymous }
import server/two_worlds
import ../share/survey { Answers }
import ./account { joined, signed_in }
import ./call_queue
import ./helpers/actions {
  add_student, clearing, correct, delete_reply, erase_call, first_newcomer, linked, match_newcomer,
  note, per_group, priced, recording, remove_student, reply, replying, take_call,
}
import ./helpers/schools { open_survey }
import ./main { play }
import ./my_reply
import ./newcomers
import ./obstacles
import ./people { invited, volunteer }
import ./phone_replies
import ./plan
import ./student_links
import ./students

// This fails if a user can see or change what's another's, or use what's only for staff. It finds
// each export by itself.
test "each route keeps users apart" with scenarios {
  set_time_limit(5m)
  access_test.run(play_with_survey, set_up_users, [
    :shared("/_calls/account/join"),
    :shared("/_calls/reset/*"),
  ])
}

test "no request breaks a rule, or panics" (seed: request_search.Seed) with scenarios {
  set_time_limit(10m)

  // The search can't read mail, so it never has a link's code. student_links.tests follows links.
  request_search.run(play_with_survey, seed, set_up_users, except: [
    "POST /_calls/reset/set_password",
  ])
}

// These play a scene twice, changing only a secret, and fail if any route then sends an outsider
// something different.
test "only the director can tell what an account's email address is" with scenarios {
  set_time_limit(5m)

  // Mailing a link does tell a volunteer whether that address has an account (see NOTES.md).
  two_worlds.run(
    play_with_survey,
    worlds => {
      (director, vera, (bo, _)) = (signed_in("director"), volunteer("vera"), invited("bo"))
      _ = worlds.secretly_either(
        owner: director,
        outsiders: [copy bo, copy vera, anonymous()],
        () => director.post_call(Server.people.invite("Ann", "ann@example.com", :student)),
        () => director.post_call(Server.people.invite("Ann", "amy@example.com", :student)),
      )
      go_through_survey(bo, vera)
    },
    except: ["POST /_calls/student_links/send"],
  )
}

test "no other student or volunteer can tell what a student entered" with scenarios {
  set_time_limit(5m)
  two_worlds.run(play, worlds => {
    ((fare, care), vera, bia) = (open_survey(), volunteer("vera"), joined("bia"))
    entry = add_student(vera, "Ana")
    ana = linked(vera, entry, "ana")
    questions = Seen.of(vera.send(Server.phone_replies.get(entry)).sheet.questions)
    (one, another) = (replying(ana, [fare], "My health"), replying(ana, [care]))
    _ = worlds.secretly_either(
      owner: ana,
      outsiders: [copy bia, copy vera, anonymous()],
      () => ana.post_call(one),
      () => ana.post_call(another),
    )

    // This guess is right in one world only.
    guess = some(Answers { ticked: [fare], other: "My health" })
    for outsider in [copy bia, copy vera] {
      _ = outsider.post_call(Server.phone_replies.record(entry, questions, Edit.of(guess, guess)))
      _ = outsider.post_call(Server.phone_replies.erase(entry, Seen.of(guess)))
      _ = outsider.post_call(Server.my_reply.delete(Seen.of(guess)))
      _ = outsider.post_call(clearing(entry, "My health"))
    }

    go_through_survey(bia, vera)
  })
}

test "no other student can tell what was said in a call" with scenarios {
  set_time_limit(5m)
  two_worlds.run(play, worlds => {
    ((fare, care), vera, bia) = (open_survey(), volunteer("vera"), joined("bia"))
    caio = add_student(vera, "Caio")
    (one, another) = (recording(vera, caio, [fare], "My health"), recording(vera, caio, [care]))
    _ = worlds.secretly_either(
      owner: vera,
      outsiders: [copy bia, anonymous()],
      () => vera.post_call(one),
      () => vera.post_call(another),
    )
    _ = bia.post_call(clearing(caio, "My health"))
    go_through_survey(bia, vera)
  })
}

test "only the director can tell what a change costs" with scenarios {
  set_time_limit(5m)
  two_worlds.run(play, worlds => {
    (director, vera, bia) = (signed_in("director"), volunteer("vera"), joined("bia"))
    _ = worlds.secretly_either(
      owner: director,
      outsiders: [copy bia, copy vera],
      () => director.post_call(Server.obstacles.add(per_group("Fare", 100, 50, 2))),
      () => director.post_call(Server.obstacles.add(priced("Fare", none))),
    )
    go_through_survey(bia, vera)
  })
}

test "only the director can tell what the budget is" with scenarios {
  set_time_limit(5m)
  two_worlds.run(play_with_survey, worlds => {
    (director, vera, bia) = (signed_in("director"), volunteer("vera"), joined("bia"))
    _ = worlds.secretly(
      owner: director,
      outsiders: [copy bia, copy vera, anonymous()],
      () => director.post_call(Server.plan.set_budget(Edit.of(0, 150))),
    )
    _ = vera.post_call(Server.plan.set_budget(Edit.of(150, 100)))
    go_through_survey(bia, vera)
  })
}

// Makes the writes whose arguments two_worlds can't find by itself.
fn go_through_survey(student: TestClient, staff: TestClient) {
  reply(student, [])
  match_newcomer(staff, add_student(staff, "Bia"))
  delete_reply(student)
  reply(joined("eva"), [])
  staff.send(Server.newcomers.add_to_list(first_newcomer(staff), []))
  correct(staff, add_student(staff, "David", "3222-1000"), name: "Davi")
  davi = staff.send(Server.call_queue.next())
  take_call(staff, davi, [])
  erase_call(staff, davi)
}

fn play_with_survey(scene: fn()) {
  play(() => {
    _ = open_survey()
    scene()
  })
}

// This lists what a volunteer may use after `except`, so that a new route is tested too.
const only_for_directors = """
  /_calls/* except /_calls/account/* /_calls/reset/* /_calls/session /_calls/sign_out /_calls/live
  /_calls/my_reply/* /_calls/phone_replies/* /_calls/student_links/*
  /_calls/students/list /_calls/students/one /_calls/students/add /_calls/students/correct
  /_calls/newcomers/list /_calls/newcomers/count /_calls/newcomers/match_to
  /_calls/newcomers/add_to_list /_calls/call_queue/*
  """

// This is called for each of two users, on one server. If the test can't make an export work, it
// prints a line to add here, and a release waits for that.
fn set_up_users(name: Str) -> Customer {
  (user, signed_out, director) = (joined(name), joined("old-{name}"), signed_in("director"))
  expect signed_out.post("/_calls/sign_out", "").status() == 204
  ((caller, _), (leaver, leaver_id)) =
    (invited("volunteer-{name}", :volunteer), invited("left-{name}", :volunteer))
  reply(user, [], "The health of {name}")
  take_call(caller, add_student(caller, "Cousin of {name}"), [], "The job of {name}")
  mistaken = add_student(caller, "Neighbor of {name}")
  take_call(caller, mistaken, [])
  erase_call(caller, mistaken)
  polite = add_student(caller, "Aunt of {name}")
  take_call(caller, polite, [], "Thanks from {name}")
  go_through_office_work(name, director, caller)
  director.send(clearing(polite, "Thanks from {name}"))
  Customer {
    people: [user],
    staff: [copy director, copy caller],  // They may see every user's data.
    staff_only: [
      "/_calls/people/*", "/_calls/obstacles/*", "/_calls/students/*", "/_calls/plan/*",
      "/_calls/call_queue/*", "/_calls/results/*", "/_calls/student_links/*", "/_calls/newcomers/*",
      "/_calls/phone_replies/*", "/_calls/head_counts/*", "/_calls/written_in/*",
    ],
    refused: [(signed_out, "/_calls/account/me"), (caller, only_for_directors)],
    leavers: [(leaver, director.new_call(Server.people.set_disabled(leaver_id, true)))],
  }
}

// Makes the writes that the request search can't find by itself.
fn go_through_office_work(name: Str, director: TestClient, caller: TestClient) {
  entry = add_student(caller, "Friend of {name}", "3222-1000")
  note(caller, caller.send(Server.call_queue.next()), :no_answer)
  caller.send(Server.student_links.send(entry, "friend-{name}@example.com"))
  invitee = director.send(Server.students.one(entry)).account else panic("the link opens one")
  director.send(Server.newcomers.undo_match(invitee.id, entry))
  director.send(Server.people.withdraw(invitee.id))
  remove_student(director, entry)
}

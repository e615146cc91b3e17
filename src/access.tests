import calls { Seen }
import server/access_test { Customer }
import server/scenarios { anonymous }
import server/two_worlds
import ./account { joined, signed_in }
import ./main { play }
import ./my_reply { open_survey, reply }
import ./people { invited }
import ./phone_replies { recorded_answers, take_call }
import ./students { add_student }

// This fails if a user can see or change what's another's, or use what's only for staff. It finds
// each export by itself.
test "each route keeps users apart" with scenarios {
  set_time_limit(5m)
  access_test.run(play_with_survey, set_up_users, [
    :shared("/_calls/account/join"),
    :shared("/_calls/reset/*"),
  ])
}

// This plays a scene twice, changing only a secret, and fails if any route then sends an outsider
// something different.
test "only staff can tell what a member's email address is" with scenarios {
  set_time_limit(5m)
  two_worlds.run(play, worlds => {
    (director, (bo, _)) = (signed_in("director"), invited("bo"))
    _ = worlds.secretly_either(
      owner: director,
      outsiders: [bo, anonymous()],
      () => director.post_call(Server.people.invite("Ann", "ann@example.com", :student)),
      () => director.post_call(Server.people.invite("Ann", "amy@example.com", :student)),
    )
  })
}

fn play_with_survey(scene: fn()) {
  play(() => {
    _ = open_survey()
    scene()
  })
}

// This lists what a volunteer may use after `except`, so that a new route is tested too.
const only_for_directors = """
  /_calls/* except /_calls/account/* /_calls/reset/* /_calls/session /_calls/sign_out /_calls/live
  /_calls/my_reply/* /_calls/phone_replies/* /_calls/student_links/*
  /_calls/students/list /_calls/students/one /_calls/students/add /_calls/students/correct
  /_calls/newcomers/list /_calls/newcomers/count /_calls/newcomers/match_to
  /_calls/newcomers/add_to_list /_calls/call_queue/*
  """

// This is called for each of two users, on one server. If the test can't make an export work, it
// prints a line to add here, and a release waits for that.
fn set_up_users(name: Str) -> Customer {
  (user, signed_out, director) = (joined(name), joined("old-{name}"), signed_in("director"))
  expect signed_out.post("/_calls/sign_out", "").status() == 204
  ((volunteer, _), (leaver, leaver_id)) =
    (invited("volunteer-{name}", :volunteer), invited("left-{name}", :volunteer))
  reply(user, [], "The health of {name}")
  take_call(volunteer, add_student(volunteer, "Cousin of {name}"), [], "The job of {name}")
  mistaken = add_student(volunteer, "Neighbor of {name}")
  take_call(volunteer, mistaken, [])
  volunteer.send(
    Server.phone_replies.erase(mistaken, Seen.of(recorded_answers(volunteer, mistaken)))
  )
  Customer {
    people: [user],
    staff: [copy director, copy volunteer],  // They may see every user's data.
    staff_only: [
      "/_calls/people/*", "/_calls/obstacles/*", "/_calls/students/*", "/_calls/plan/*",
      "/_calls/call_queue/*", "/_calls/results/*", "/_calls/student_links/*", "/_calls/newcomers/*",
      "/_calls/phone_replies/*",
    ],
    refused: [(signed_out, "/_calls/account/me"), (volunteer, only_for_directors)],
    leavers: [(leaver, director.new_call(Server.people.set_disabled(leaver_id, true)))],
  }
}

// Races between different kinds of call. A scene is too long for `simulate` to try many orders of
// it, so each test takes a seed, and each seed's run has an order of its own. Every outcome has its
// own `expect`, so `stet test --thorough` would say if one was never reached.
import calls { Seen }
import sim
import tasks
import server/scenarios { anonymous }
import ../share/survey { Answers }
import ./account { joined, signed_in }
import ./helpers/actions {
  add_student, clearing, delete_reply, first_newcomer, linked, mail_link, noting, recorded_answers,
  recording, reply, replying, saved_answers, take_call,
}
import ./helpers/schools { fare_school, open_survey }
import ./main { play }
import ./my_reply
import ./newcomers
import ./people { volunteer }
import ./reset
import ./results
import ./student_links
import ./students

with scenarios

// What's in the way of each student who counts. The budget is zero, so that's all that they ticked.
fn counted_ticks() -> List<Text> {
  signed_in("director").send(Server.results.get()).outcomes.map(it => it.remaining.join(", "))
}

test "a student's reply counts, even if a call is recorded at the same moment" (_order: sim.Seed) {
  play(() => {
    ((fare, care), vera) = (open_survey(), volunteer("vera"))
    entry = add_student(vera, "Ana")
    ana = linked(vera, entry, "ana")
    (hers, theirs) = (replying(ana, [copy fare]), recording(vera, entry, [copy care]))
    (saved, recorded) = simulate(only: [], () => {
      tasks.all(() => ana.post_call(hers), () => vera.post_call(theirs))
    })

    if saved.status() == 200 {
      expect recorded.contains("has replied themselves")
    } else {
      // Her form shows what was recorded, and she saves again.
      expect recorded.status() == 200 and saved.contains("changed_elsewhere")
      reply(ana, [copy fare])
    }

    expect saved_answers(ana) == Answers { ticked: [fare] } and counted_ticks() == ["Fare"]
    expect recorded_answers(vera, entry) is none
  })
}

test "a deletion stands, even if staff act at the same moment" (_order: sim.Seed) {
  play(() => {
    ((fare, care), vera, director) = (open_survey(), volunteer("vera"), signed_in("director"))
    entry = add_student(vera, "Ana", "3222-1000")
    take_call(vera, entry, [fare])
    ana = linked(vera, entry, "ana")
    deletion = Server.my_reply.delete(Seen.of(saved_answers(ana)))
    (theirs, note) = (recording(vera, entry, [care]), noting(director, entry, :no_answer))
    (deleted, recorded, noted) = simulate(only: [], () => {
      tasks.all(
        () => ana.post_call(deletion),
        () => vera.post_call(theirs),
        () => director.post_call(note),
      )
    })

    expect noted.contains("already replied") or noted.contains("has deleted their reply")
    if deleted.status() == 200 {
      expect recorded.contains("has deleted their reply")
    } else {
      // Her form shows what was recorded, and she deletes that.
      expect recorded.status() == 200 and deleted.contains("changed_elsewhere")
      delete_reply(ana)
    }

    expect counted_ticks().is_empty() and vera.send(Server.students.one(entry)).status is :declined
  })
}

test "of two newcomers who are matched to one entry at once, one counts" (_order: sim.Seed) {
  play(() => {
    ((fare, care), staff) = (open_survey(), [volunteer("vera"), volunteer("vito")])
    entry = add_student(staff[0], "Ana")
    reply(joined("ana"), [fare])
    reply(joined("anna"), [care])
    waiting =
      staff[0].send(Server.newcomers.list()).newcomers.sorted_by(it => Text(it.contact.name))
    replies = simulate(only: [], () => tasks.map_index(2, i => {
      staff[i].post_call(Server.newcomers.match_to(waiting[i].account_id, entry))
    }))

    if replies[0].status() == 200 {
      expect replies[1].contains("already has an account") and counted_ticks() == ["Fare"]
    } else {
      expect replies[0].contains("already has an account") and counted_ticks() == ["Child care"]
    }

    expect staff[0].send(Server.newcomers.count()) == 1
  })
}

test "a student who is pasted as they're matched is listed once" (_order: sim.Seed) {
  play(() => {
    school = fare_school()
    entry = add_student(school.vera, "Gil Souza")
    _ = school.arrive("gil", "Gil", "(81) 99876-5432")
    matching = Server.newcomers.match_to(first_newcomer(school.vera), entry)
    (matched, pasted) = simulate(only: [], () => {
      tasks.all(
        () => school.vera.post_call(matching),
        () => school.director.send(Server.students.add("Gil Souza, 99876-5432")),
      )
    })

    if matched.status() == 200 {
      expect pasted.added == 0 and school.summary() == "Fare frees 1 of 1 for 50.00"
    } else {
      expect matched.contains("listed twice")
        and pasted.added == 1
        and school.summary() == "Nothing frees 0 of 0 for 0.00"
    }
  })
}

test "a link that's followed as it's replaced either keeps its entry or doesn't work" (
  _order: sim.Seed,
) {
  play(() => {
    vera = volunteer("vera")
    entry = add_student(vera, "Ana")
    following = Server.reset.set_password(mail_link(vera, entry, "ana"), "a-password")
    (followed, replaced) = simulate(
      only: [],
      () => tasks.all(
        () => anonymous().post_call(following),
        () => vera.post_call(Server.student_links.send(entry, "anna@example.com")),
      ),
    )

    if followed.status() == 200 {
      expect replaced.contains("already has an account")
      expect signed_in("ana").send(Server.my_reply.get()).is_matched
    } else {
      expect replaced.status() == 200
      expect anonymous().send(Server.account.sign_in("ana@example.com", "a-password")) fails _
    }
  })
}

test "a link that's followed as a newcomer takes its entry either keeps that or doesn't work" (
  _order: sim.Seed,
) {
  play(() => {
    ((fare, _), vera) = (open_survey(), volunteer("vera"))
    entry = add_student(vera, "Ana")
    following = Server.reset.set_password(mail_link(vera, entry, "ana"), "a-password")
    reply(joined("anna"), [fare])
    matching = Server.newcomers.match_to(first_newcomer(vera), entry)
    (followed, matched) = simulate(only: [], () => {
      tasks.all(() => anonymous().post_call(following), () => vera.post_call(matching))
    })

    if followed.status() == 200 {
      expect matched.contains("already has an account") and counted_ticks().is_empty()
      expect signed_in("ana").send(Server.my_reply.get()).is_matched
    } else {
      expect matched.status() == 200 and counted_ticks() == ["Fare"]
      expect anonymous().send(Server.account.sign_in("ana@example.com", "a-password")) fails _
    }
  })
}

test "a student isn't removed unseen as their call is recorded" (_order: sim.Seed) {
  play(() => {
    ((fare, _), director, vera) = (open_survey(), signed_in("director"), volunteer("vera"))
    entry = add_student(vera, "Ana")
    removal = Server.students.remove(Seen.of(director.send(Server.students.one(entry))))
    theirs = recording(vera, entry, [fare])
    (removed, recorded) = simulate(only: [], () => {
      tasks.all(() => director.post_call(removal), () => vera.post_call(theirs))
    })

    if removed.status() == 200 {
      expect recorded.contains("no longer on the list") and counted_ticks().is_empty()
    } else {
      expect removed.contains("changed_elsewhere") and counted_ticks() == ["Fare"]
    }
  })
}

test "words aren't cleared unseen as a volunteer changes them" (_order: sim.Seed) {
  play(() => {
    ((fare, care), director, vera) = (open_survey(), signed_in("director"), volunteer("vera"))
    entry = add_student(vera, "Ana")
    take_call(vera, entry, [copy fare], "nenhum")
    theirs = recording(vera, entry, [copy care], "My health")
    (cleared, recorded) = simulate(only: [], () => {
      tasks.all(() => director.post_call(clearing(entry, "nenhum")), () => vera.post_call(theirs))
    })

    if cleared.status() == 200 {
      expect recorded.contains("changed_elsewhere")
      expect recorded_answers(vera, entry) == Answers { ticked: [fare] }
    } else {
      expect cleared.contains("changed_elsewhere") and recorded.status() == 200
      expect recorded_answers(vera, entry) == Answers { ticked: [care], other: "My health" }
    }
  })
}

test "words aren't cleared as a student makes them their own" (_order: sim.Seed) {
  play(() => {
    ((fare, _), director, vera) = (open_survey(), signed_in("director"), volunteer("vera"))
    entry = add_student(vera, "Ana")
    take_call(vera, entry, [copy fare], "nenhum")
    ana = linked(vera, entry, "ana")
    hers = replying(ana, [copy fare], "nenhum")
    (cleared, saved) = simulate(only: [], () => {
      tasks.all(() => director.post_call(clearing(entry, "nenhum")), () => ana.post_call(hers))
    })

    if cleared.status() == 200 {
      // Her form shows that the words are gone, and she writes them again.
      expect saved.contains("changed_elsewhere")
      reply(ana, [copy fare], "nenhum")
    } else {
      expect cleared.contains("has replied themselves") and saved.status() == 200
    }

    expect saved_answers(ana) == Answers { ticked: [fare], other: "nenhum" }
  })
}

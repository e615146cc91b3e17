// No two entries have the same name and number, whether that's an entry's own or its account's.
import calls { Edit }
import test_tabs { css }
import server/scenarios { TestClient }
import ./call_queue { is_queue_empty, note }
import ./fare_school { fare_school }
import ./main { play }
import ./my_reply { delete_reply }
import ./newcomers { first_newcomer }
import ./phone_replies { take_call }
import ./students { Added, Contact, add_student }

with scenarios

const already_listed = "Someone with that name and number is already on the list."

fn correct(staff: TestClient, id: Str, name: Str, phone: Str) {
  was = staff.send(Server.students.one(id)).contact
  _ = staff.send(Server.students.correct(id, Edit.of(was, Contact { name, phone })))
}

test "a pasted list skips a student whose number is their account's, even after a deletion" {
  play(() => {
    school = fare_school()
    entry = add_student(school.vera, "Gil Souza")
    gil = school.arrive("gil", "Gil Souza", "(81) 99876-5432")
    school.match_newcomer(entry)
    lines = "GIL SOUZA, 9876-5432\nGil Souza\nRui Souza, (81) 99876-5432"
    expect school.vera.send(Server.students.add(lines)) == Added { added: 1, already_listed: 2 }
    expect school.best() == (1, 50)

    delete_reply(gil)
    expect school.vera.send(Server.students.add("Gil Souza, (81) 99876-5432")).added == 0
    called = school.vera.send(Server.call_queue.next())
    expect school.vera.send(Server.students.one(called)).contact.name == "Rui Souza"
    note(school.vera, called, :no_answer)
    expect is_queue_empty(school.vera)
  })
}

test "an account's number is taken while it's matched, even if the list shows another" {
  play(() => {
    school = fare_school()
    ivo = add_student(school.vera, "Ivo Lima", "3222-1000")
    other = add_student(school.vera, "Ivo L")
    _ = school.arrive("ivo", "Ivo", "(81) 99876-0002")
    school.match_newcomer(ivo)
    expect school.vera.send(Server.students.add("Ivo Lima, 99876-0002")).added == 0
    expect correct(school.vera, other, "Ivo Lima", "99876-0002") fails e
      and e.message == already_listed

    school.undo_match(ivo)
    correct(school.vera, other, "Ivo Lima", "99876-0002")
  })
}

test "an entry isn't renamed to another's name if its account has that one's number" {
  play(() => {
    school = fare_school()
    _ = add_student(school.vera, "Ivo Lima", "99876-0002")
    other = add_student(school.vera, "Ivo L", "3222-1000")
    _ = school.arrive("ivo", "Ivo", "(81) 99876-0002")
    school.match_newcomer(other)
    expect correct(school.director, other, "Ivo Lima", "3222-1000") fails e
      and e.message == already_listed
  })
}

test "a newcomer isn't matched past the entry that has the same name and their number"
    with test_tabs {
  play(() => {
    school = fare_school()
    _ = add_student(school.vera, "Gil Souza")
    take_call(school.vera, add_student(school.vera, "Gil Souza", "(81) 99876-5432"), [school.fare])
    _ = school.arrive("gil", "Gil Souza", "(81) 99876-5432")
    desk = school.vera.open_tab("/newcomers")
    desk.click(css(".likely li:first-child button"))
    expect desk.has_text(css("body"), "Another entry has that name and this person's number.")
    expect school.vera.send(Server.newcomers.count()) == 1

    desk.click(css(".likely li:last-child button"))
    expect school.vera.send(Server.newcomers.count()) == 0 and school.best() == (1, 50)
  })
}

test "a newcomer isn't added with the name of an entry and the number of its account" {
  play(() => {
    school = fare_school()
    ivo = add_student(school.vera, "Ivo Lima", "3222-1000")
    _ = school.arrive("ivo", "Ivo", "(81) 99876-0002")
    school.match_newcomer(ivo)
    _ = school.arrive("ivo2", "IVO LIMA", "99876-0002")
    adding = Server.newcomers.add_to_list(first_newcomer(school.vera), [ivo])
    expect school.vera.send(adding) fails e and e.message == already_listed
    expect school.vera.send(Server.newcomers.list()).newcomers[0].is_listed
  })
}

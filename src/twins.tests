// No two entries have the same name and number, whether that's an entry's own or its account's.
import test_tabs { css }
import server/scenarios
import ./call_queue
import ./helpers/actions {
  add_student, correct, delete_reply, first_newcomer, is_queue_empty, match_newcomer, note,
  take_call, undo_match,
}
import ./helpers/schools { School, fare_school }
import ./main { play }
import ./newcomers
import ./people { id_of }
import ./students { Added }

with scenarios

const twin_refusal = "Someone with that name and number is already on the list."

test "a pasted list skips a student whose number is their account's, even after a deletion" {
  play(() => {
    school = fare_school()
    entry = add_student(school.vera, "Gil Souza")
    gil = school.arrive("gil", "Gil Souza", "(81) 99876-5432")
    match_newcomer(school.vera, entry)
    lines = "GIL SOUZA, 9876-5432\nGil Souza\nRui Souza, (81) 99876-5432"
    expect school.vera.send(Server.students.add(lines)) == Added { added: 1, already_listed: 2 }
    expect school.summary() == "Fare frees 1 of 1 for 50.00"

    delete_reply(gil)
    expect school.vera.send(Server.students.add("Gil Souza, (81) 99876-5432")).added == 0
    called = school.vera.send(Server.call_queue.next())
    expect school.vera.send(Server.students.one(called)).contact.name == "Rui Souza"
    note(school.vera, called, :no_answer)
    expect is_queue_empty(school.vera)
  })
}

test "an account's number is taken while it's matched, even if the list shows another" {
  play(() => {
    school = fare_school()
    ivo = add_student(school.vera, "Ivo Lima", "3222-1000")
    other = add_student(school.vera, "Ivo L")
    _ = school.arrive("ivo", "Ivo", "(81) 99876-0002")
    match_newcomer(school.vera, ivo)
    expect school.vera.send(Server.students.add("Ivo Lima, 99876-0002")).added == 0
    expect correct(school.vera, other, "Ivo Lima", "99876-0002") fails e
      and e.message == twin_refusal

    undo_match(school.director, ivo)
    correct(school.vera, other, "Ivo Lima", "99876-0002")
  })
}

test "an entry isn't renamed to another's name if its account has that one's number" {
  play(() => {
    school = fare_school()
    _ = add_student(school.vera, "Ivo Lima", "99876-0002")
    other = add_student(school.vera, "Ivo L", "3222-1000")
    _ = school.arrive("ivo", "Ivo", "(81) 99876-0002")
    match_newcomer(school.vera, other)
    expect correct(school.director, other, "Ivo Lima", "3222-1000") fails e
      and e.message == twin_refusal
  })
}

test "a newcomer isn't matched past the entry that has the same name and their number"
    with test_tabs {
  play(() => {
    school = fare_school()
    _ = add_student(school.vera, "Gil Souza")
    take_call(school.vera, add_student(school.vera, "Gil Souza", "(81) 99876-5432"), [school.fare])
    _ = school.arrive("gil", "Gil Souza", "(81) 99876-5432")
    desk = school.vera.open_tab("/newcomers")
    desk.click(css(".likely li:first-child button"))
    expect desk.has_text(css("body"), "Another entry has that name and this person's number.")
    expect school.vera.send(Server.newcomers.count()) == 1

    desk.click(css(".likely li:last-child button"))
    expect school.vera.send(Server.newcomers.count()) == 0
      and school.summary() == "Fare frees 1 of 1 for 50.00"
  })
}

test "a newcomer isn't added with the name of an entry and the number of its account" {
  play(() => {
    school = fare_school()
    ivo = add_student(school.vera, "Ivo Lima", "3222-1000")
    _ = school.arrive("ivo", "Ivo", "(81) 99876-0002")
    match_newcomer(school.vera, ivo)
    _ = school.arrive("ivo2", "IVO LIMA", "99876-0002")
    adding = Server.newcomers.add_to_list(first_newcomer(school.vera), [ivo])
    expect school.vera.send(adding) fails e and e.message == twin_refusal
    expect school.vera.send(Server.newcomers.list()).newcomers[0].is_listed
  })
}

// ## A plain model

// `person` is the same for two ways of writing a name, and `line` for two ways of writing a number.
table Name | text: Str | person: Int {
  gil      | "Gil Sá"  | 1
  shouted  | "GIL  SA" | 1
  rui      | "Rui Sá"  | 2
}

table Number | text: Str         | line: Int {
  blank      | ""                | 0
  mobile     | "(81) 99876-5432" | 1
  short      | "9876-5432"       | 1
  home       | "3222-1000"       | 2
}

// Everyone who joins is called Gil Sá.
table Joiner | number: Number {
  first      | :mobile
  second     | :short
  third      | :home
  silent     | :blank
}

data Entry { name: Name, number: Number, account: Joiner? = none }

fn Entry.lines(self) -> List<Int> {
  if @account is some(it) and it.number is not :blank {
    [@number.line, it.number.line]
  } else {
    [@number.line]
  }
}

fn has_twins(list: [Entry]) -> Bool {
  for at, a in list {
    for b in list[..at] {
      if a.name.person == b.name.person and a.lines().any(it => b.lines().has(it)) { return true }
    }
  }

  false
}

// A place on the list, which wraps around.
type Place = Int where 0 <= it <= 3

type Step =
  | paste(Name, Number)
  | correct(Place, Name, Number)
  | match_to(Joiner, Place)
  | add(Joiner)
  | undo_match(Place)

type Steps = List<Step> where it.size <= 16

// The list as a step would leave it. It's none if the screens wouldn't offer that step.
fn after(list: [Entry], step: Step) -> List<Entry>? {
  if step is :match_to(joiner, _) | :add(joiner) and list.any(it => it.account == joiner) {
    return none
  }

  var next: List<Entry> = copy list
  match step {
    :paste(name, number) => next.push(Entry { name, number })
    :add(joiner) => next.push(Entry { name: :gil, number: joiner.number, account: joiner })
    :correct(at, name, number) => next[at % list.size] = Entry {
      ..list[at % list.size],
      name,
      number,
    }
    :match_to(joiner, at) => {
      if list[at % list.size].account is not none { return none }
      next[at % list.size].account = joiner
    }
    :undo_match(at) => {
      if list[at % list.size].account is none { return none }
      next[at % list.size].account = none
    }
  }

  next
}

// Returns whether the server took the step.
fn take_step(school: School, step: Step) -> Bool {
  director = school.director
  ids = director.send(Server.students.list()).map(it => it.id)
  {
    match step {
      :paste(name, number) =>
        return director.send(Server.students.add("{name.text}, {number.text}")).added == 1
      :add(joiner) => director.send(Server.newcomers.add_to_list(id_of(director, joiner.name), ids))
      :correct(at, name, number) => correct(director, ids[at % ids.size], name.text, number.text)
      :match_to(joiner, at) =>
        director.send(Server.newcomers.match_to(id_of(director, joiner.name), ids[at % ids.size]))
      :undo_match(at) => undo_match(school.director, ids[at % ids.size])
    }
  } catch e {
    expect e.message == twin_refusal or e.message.contains("listed twice")
    return false
  }

  true
}

test "a step is refused exactly if it would make twins" (steps: Steps) {
  set_time_limit(2m)
  play(() => {
    school = fare_school()
    for joiner in Joiner.all { _ = school.arrive(joiner.name, "Gil Sá", joiner.number.text) }
    var list = List<Entry>()
    for step in [Step.paste(:gil, :blank), :paste(:gil, :home)] + steps {
      next = after(list, step) else continue
      expect take_step(school, step) == not has_twins(next)
      if not has_twins(next) { list = next }
    }

    expect school.vera.send(Server.students.list()).size == list.size
  })
}

// Searching the list for a newcomer who has no look-alike.
import test_tabs { BrowserTab, role }
import server/scenarios
import ./helpers/actions { add_student, mail_link, match_newcomer, take_call }
import ./helpers/schools { School, fare_school }
import ./main { play }
import ./newcomers
import ./students

const there_are_more = "There are more. Type more of the name, or the number."

fn offers(desk: BrowserTab, typed: Str) -> List<Text> {
  desk.type("Search the list", typed)
  desk.texts(role(:option))
}

// Adds students whose names have a middle word of their own, such as "Maria Bb Lima".
fn add_namesakes(school: School, count: Int, first: Str, last: Str) {
  lines =
    List.filled_by(count, i => "{first} {Char(u8(66 + i / 20))}{Char(u8(98 + i % 20))} {last}")
  _ = school.vera.send(Server.students.add(lines.join("\n")))
}

test "a student is found by any words of her name and number, and paid for once"
    with scenarios, test_tabs {
  play(() => {
    school = fare_school()
    add_namesakes(school, 29, "Maria", "Lima")
    entry = add_student(school.vera, "Maria da Conceição Souza", "3222-1002")
    take_call(school.vera, entry, [school.fare])
    _ = school.arrive("maria", "Maria Conceição", "(81) 99111-2222")
    desk = school.vera.open_tab("/newcomers")
    expect offers(desk, "Maria Xavier").is_empty()
    typed = each("Maria Conceição", "souza concei", "maria 3222-1002")
    expect offers(desk, typed) == ["Maria da Conceição Souza 3222-1002"]
    desk.click(role(:option))
    desk.click("Match")
    expect school.vera.send(Server.newcomers.count()) == 0
      and school.summary() == "Fare frees 1 of 1 for 50.00"
  })
}

test "a search that offers only some says that there are more" with scenarios, test_tabs {
  play(() => {
    (school, count) = (fare_school(), each(20, 21, 30))
    add_namesakes(school, count, "Maria", "Lima")
    _ = school.arrive("maria", "Mariazinha")
    desk = school.vera.open_tab("/newcomers")
    expect offers(desk, "Maria").size == 20
    expect desk.is_visible(there_are_more) == (count > 20)
  })
}

test "the shortest names come first, and then those with no number" with scenarios, test_tabs {
  play(() => {
    school = fare_school()
    lines = "Maria da Conceição Souza\nMaria Lima, 3222-1000\nMaria Lima\nMaria Sá"
    _ = school.vera.send(Server.students.add(lines))
    _ = school.arrive("maria", "Mariazinha")
    expect offers(school.vera.open_tab("/newcomers"), "maria")
      == ["Maria Sá", "Maria Lima", "Maria Lima 3222-1000", "Maria da Conceição Souza"]
  })
}

test "nobody is matched until an option is chosen" with scenarios, test_tabs {
  play(() => {
    school = fare_school()
    (_, lima) = (add_student(school.vera, "Gil Sá"), add_student(school.vera, "Gil Sá Lima"))
    _ = school.arrive("gil", "Gilberto")
    desk = school.vera.open_tab("/newcomers")
    desk.type("Search the list", each("Gil Sá", "Gil Sá "))
    desk.press("enter")
    expect desk.is_visible("Choose one of the options.")
    expect school.vera.send(Server.newcomers.count()) == 1

    desk.type("Search the list", "gil")
    for key in ["arrowdown", "arrowdown", "enter", "enter"] { desk.press(key) }
    expect school.vera.send(Server.students.one(lima)).status is :replied_online
  })
}

// ## Any search

// `plain` is the line with no capitals or accents, written out by hand.
table Listed | line: Str                            | plain: Str {
  maria      | "Maria da Conceição Souza 3222-1002" | "maria da conceicao souza 3222-1002"
  joao       | "JOÃO SOUZA (81) 99876-1002"         | "joao souza (81) 99876-1002"
  linked     | "Conceição Lima"                     | "conceicao lima"
  short      | "Maria Lima"                         | "maria lima"
}

table Word | typed: Str  | plain: Str {
  maria    | "Maria"     | "maria"
  lima     | "LIMA"      | "lima"
  accented | "CONCEIÇÃO" | "conceicao"
  bare     | "joao"      | "joao"
  stray    | "sóuz"      | "souz"
  middle   | "ceica"     | "ceica"
  number   | "1002"      | "1002"
  area     | "(81)"      | "(81)"
}

table Gap  | text: Str {
  space    | " "
  wide     | "   "
  no_break | "\u{a0}"
}

type Words = List<Word> where 1 <= it.size <= 3
type Searches = List<(Words, Gap)> where it.size <= 10

// Returns the labels of the entries that can be matched, each with its plain form.
fn fill_list(school: School) -> List<(Text, Text)> {
  add_namesakes(school, 22, "Maria", "Lima")
  namesakes = school.vera.send(Server.students.list()).map(it => Text(it.contact.name))
  ids = Listed.all.map(it => add_student(school.vera, it.line))
  _ = mail_link(school.vera, ids[Int(Listed.linked)], "ceica")
  _ = school.arrive("taken", "Maria")
  match_newcomer(school.vera, add_student(school.vera, "Maria João Souza Lima", "3333-1002"))
  _ = school.arrive("new", "Mariazinha")
  namesakes.map(it => (copy it, it.lower_ascii()))
    + Listed.all.map(it => (Text(it.line), Text(it.plain)))
}

test "a search offers every free entry that has all its words, or says that there are more" (
  searches: Searches,
) with scenarios, test_tabs {
  set_time_limit(2m)
  play(() => {
    school = fare_school()
    (entries, desk) = (fill_list(school), school.vera.open_tab("/newcomers"))
    for (words, gap) in searches {
      right = entries.filter(it => words.all(word => it.1.contains(word.plain))).map(it => it.0)
      offered = offers(desk, words.map(it => it.typed).join(gap.text))
      expect offered.all(it => right.has(it)) and Set.of(offered).size == min(20, right.size)
      expect desk.is_visible(there_are_more) == (offered.size < right.size)
    }
  })
}

// Otherwise a short name with no number could be buried for good, under longer ones.
test "every free entry is offered for its own name and number" with scenarios, test_tabs {
  play(() => {
    school = fare_school()
    (entries, desk) = (fill_list(school), school.vera.open_tab("/newcomers"))
    for (label, _) in entries { expect offers(desk, label).has(label) }
  })
}

// Searching the list for a newcomer who has no look-alike.
import test_tabs { BrowserTab, css, role }
import server/scenarios
import ./fare_school { FareSchool, fare_school }
import ./main { play }
import ./phone_replies { take_call }
import ./students { add_student }
import ./newcomers

const there_are_more = "There are more. Type more of the name, or the number."

fn offers(desk: BrowserTab, typed: Str) -> List<Text> {
  desk.type("Search the list", typed)
  desk.texts(role(:option))
}

// Adds students whose names have a middle word of their own, such as "Maria Bb Lima".
fn add_namesakes(school: FareSchool, count: Int, first: Str, last: Str) {
  lines =
    List.filled_by(count, i => "{first} {Char(u8(66 + i / 20))}{Char(u8(98 + i % 20))} {last}")
  _ = school.vera.send(Server.students.add(lines.join("\n")))
}

test "a student is found by any words of her name and number, and paid for once"
    with scenarios, test_tabs {
  play(() => {
    school = fare_school()
    add_namesakes(school, 29, "Maria", "Lima")
    entry = add_student(school.vera, "Maria da Conceição Souza", "3222-1002")
    take_call(school.vera, entry, [school.fare])
    _ = school.arrive("maria", "Maria Conceição", "(81) 99111-2222")
    desk = school.vera.open_tab("/newcomers")
    expect offers(desk, "Maria Xavier").is_empty()
    typed = each("Maria Conceição", "souza concei", "maria 3222-1002")
    expect offers(desk, typed) == ["Maria da Conceição Souza 3222-1002"]
    desk.click(role(:option))
    desk.click("Match")
    expect school.vera.send(Server.newcomers.count()) == 0 and school.best() == (1, 50)
  })
}

test "a search that offers only some says that there are more" with scenarios, test_tabs {
  play(() => {
    (school, count) = (fare_school(), each(20, 21, 30))
    add_namesakes(school, count, "Maria", "Lima")
    _ = school.arrive("maria", "Mariazinha", "")
    desk = school.vera.open_tab("/newcomers")
    expect offers(desk, "Maria").size == 20
    expect desk.is_visible(there_are_more) == (count > 20)
  })
}

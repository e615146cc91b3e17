// Which number staff are given for a student whose listed one is wrong.
import test_tabs { css }
import server/scenarios { kill, start }
import ./helpers/actions { add_student, correct, is_queue_empty, match_newcomer, note, undo_match }
import ./helpers/schools { School, fare_school }
import ./main { play }
import ./students

with scenarios

fn expect_everywhere(school: School, entry: Str, given: Str, hidden: Str) {
  for address in ["/replies", "/plan/{school.fare}", "/students", "/students/{entry}"] {
    tab = school.director.open_tab(address)
    expect tab.has_text(css("main"), given) and not tab.has_text(css("main"), hidden)
    tab.close()
  }
}

// Gil's listed number is marked wrong, and he then joins with another and is matched.
fn find_gil(school: School) -> Text {
  gil = add_student(school.vera, "Gil Souza", "3222-1000")
  note(school.vera, gil, :wrong_number)
  _ = school.arrive("gil", "Gil Souza", "(81) 99876-5432")
  match_newcomer(school.vera, gil)
  gil
}

test "an account's number stands in for a wrong one, until the match is undone" with test_tabs {
  play(() => {
    school = fare_school()
    gil = find_gil(school)
    if each(false, true) {
      kill()
      start([])
    }

    expect_everywhere(school, gil, given: "(81) 99876-5432", hidden: "3222-1000")
    undo_match(school.director, gil)
    desk = school.vera.open_tab("/students/{gil}")
    expect desk.is_visible("3222-1000") and desk.texts(css(".last-call .badge")) == ["Wrong number"]
    expect is_queue_empty(school.vera)
  })
}

test "a wrong number that's corrected is given again" with test_tabs {
  play(() => {
    school = fare_school()
    gil = find_gil(school)
    correct(school.director, gil, phone: "3222-2000")
    expect_everywhere(school, gil, given: "3222-2000", hidden: "99876-5432")
  })
}

test "a number that was never marked wrong is given, and not the account's" with test_tabs {
  play(() => {
    school = fare_school()
    hugo = add_student(school.vera, "Hugo", "3222-1001")
    _ = school.arrive("hugo", "Hugo", "(81) 99876-0001")
    match_newcomer(school.vera, hugo)
    expect_everywhere(school, hugo, given: "3222-1001", hidden: "99876-0001")
  })
}

test "look-alikes go by the number that's given, but the wrong one is still taken" with test_tabs {
  play(() => {
    school = fare_school()
    _ = find_gil(school)
    _ = school.arrive("rosa", "Rosa Dias", "3222-1000")
    _ = school.arrive("pedro", "Pedro Lima", "99876-5432")
    desk = school.vera.open_tab("/newcomers")
    expect desk.count(css(".newcomer")) == 2 and desk.count(css(".likely li")) == 1
    pedro = css(".newcomer", showing: "Pedro Lima")
    expect desk.has_text(pedro, "Gil Souza") and desk.has_text(pedro, "Already has an account")
    expect school.vera.send(Server.students.add("Gil Souza, 3222-1000")).added == 0
  })
}

// How the director's screens fit a phone. These run in Chromium.
import test_tabs { css }
import server/scenarios
import ./helpers/actions { add_student, linked, per_group, reply, take_call }
import ./helpers/schools { School, polite_school }
import ./main { play }
import ./obstacles { Details }

with scenarios

// Adds the longest names, words and prices that the limits allow, with and without spaces.
fn add_longest(school: School) {
  School { director, vera, .. } = school
  for letters in ["mmmm ", "wwwww"] {
    label = Text(letters.repeat(16).trim())
    priced = per_group("x", 999_999_999.99, 999_999_999.99, 1000)
    id = director.send(Server.obstacles.add(Details { ..priced, name: label, remedy: label }))

    taken_off = director.send(Server.obstacles.add(Details { ..priced, name: label[1..] }))
    entry = add_student(vera, letters.repeat(20).trim())
    take_call(vera, entry, [id, copy taken_off], letters.repeat(60))
    director.send(Server.obstacles.set_asked(taken_off, false))
  }

  reply(linked(vera, school.entry("Flor"), "flor"), [], "não")
}

test "in Portuguese, Obstacles and Replies fit a phone that's 360 pixels wide" with test_tabs {
  set_time_limit(2m)
  play(() => {
    school = polite_school()
    if each(false, true) { add_longest(school) }
    tab = school.director.open_tab("/obstacles?lang=pt-BR")
    tab.resize(360, 740)
    expect tab.is_visible("A aula começa antes de eu sair do trabalho")
    expect not tab.overflows_horizontally(css("html, main, main li, .suggestions button"))
    for pair in tab.bounding_boxes(css(".obstacles button")).chunks(2) {
      expect pair[0].y == pair[1].y
    }

    tab.click("Respostas")
    expect not tab.overflows_horizontally(css("html, main, main div:has(> table), .written-in"))
    tab.click(css(".outcomes tr:last-child button"))
    expect not tab.overflows_horizontally(css("html, dialog"))
  })
}

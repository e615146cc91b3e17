import sim
import tasks
import test_tabs { css }
import server/scenarios { anonymous }
import ./account { joined, signed_in }
import ./call_queue
import ./helpers/actions { add_student, take_call }
import ./helpers/schools { open_survey }
import ./main { play }
import ./people { volunteer }

with scenarios

test "a volunteer pastes a list, and nobody is listed twice" with test_tabs {
  play(() => {
    tab = volunteer("vera").open_tab("/students")
    expect tab.has_text(css("main"), "Nobody is on the list yet.")
    tab.click("Add students")
    tab.type(
      "Names and phone numbers",
      "José, 99876-5432\nAna\njose; (81) 99876-5432\nJosé, 3222-1000",
    )
    tab.click("Save")
    expect tab.has_text(css("body"), "3 students were added. 1 was already on the list.")
    expect tab.texts(css(".row-link")) == ["Ana", "José", "José"]
  })
}

test "a list with a bad line adds nobody, and stays in the form" with test_tabs {
  play(() => {
    vera = volunteer("vera")
    tab = vera.open_tab("/students")
    tab.click("Add students")
    tab.type("Names and phone numbers", "Ana\nBia, 123")
    tab.click("Save")
    expect tab.is_visible("Line 2 should have a name, and then a phone number.")
    expect tab.value("Names and phone numbers") == "Ana\nBia, 123"
    expect vera.send(Server.students.list()).is_empty()
  })
}

test "two volunteers who paste the same list at once add it once" (_order: sim.Seed) {
  play(() => {
    staff = [volunteer("vera"), volunteer("vito")]
    counts = tasks.map_index(2, i => staff[i].send(Server.students.add("Ana\nBia")))
    expect counts.map(it => it.added).sorted() == [0, 2]
  })
}

test "a volunteer corrects an entry, but not into someone else's" with test_tabs {
  play(() => {
    vera = volunteer("vera")
    _ = add_student(vera, "Bia")
    tab = vera.open_tab("/students/{add_student(vera, "Ana")}")
    tab.click("Edit name or phone")
    tab.type("Name", "Bia")
    tab.click("Save")
    expect tab.is_visible("Someone with that name and number is already on the list.")
    tab.type("Phone", "+55 (81) 99876-5432")
    tab.click("Save")
    expect tab.texts(css("h1")) == ["Bia"]
    expect tab.attribute("+55 (81) 99876-5432", "href") == "tel:+5581998765432"
  })
}

test "only the director removes a student" with test_tabs {
  play(() => {
    vera = volunteer("vera")
    (_, ana) = (open_survey(), add_student(vera, "Ana", "3222-1000"))
    take_call(vera, vera.send(Server.call_queue.next()), [])
    expect not vera.open_tab("/students/{ana}").is_visible("Remove from the list")
    seen = Seen.of(vera.send(Server.students.one(ana)))
    expect vera.send(Server.students.remove(seen)) fails e and e.kind is :forbidden

    tab = signed_in("director").open_tab("/students/{ana}")
    tab.click("Remove from the list")
    tab.click("Remove")
    expect tab.address() == "/students"
    expect vera.send(Server.students.one(ana)) fails e and e.kind is :not_found
  })
}

test "students and visitors can't see the list" {
  play(() => {
    expect joined("ana").send(Server.students.list()) fails e and e.kind is :forbidden
    expect anonymous().send(Server.students.list()) fails e and e.kind is :signed_out
  })
}

test "a line with a column that isn't a phone number adds nobody" {
  play(() => {
    vera = volunteer("vera")
    lines = each(
      "Eva, eva@example.com, 81 99999-0004",
      "Gil\tTurma B\t3222-1000",
      "Nome;Telefone\nBia;81 99999-0011",
      "Silva, Caio",
    )
    expect vera.send(Server.students.add(lines)) fails e and e.message.starts_with("Line 1 ")
    expect vera.send(Server.students.list()).is_empty()
  })
}

test "a line needs no number, and may end in an empty column" {
  play(() => {
    vera = volunteer("vera")
    _ = vera.send(Server.students.add("Davi\nFlor;\nLia;81 99999-0012;\nAna - 3222-1000"))
    expect vera.send(Server.students.list()).map(it => it.contact) == [
      Contact { name: "Davi", phone: "" },
      Contact { name: "Flor", phone: "" },
      Contact { name: "Lia", phone: "81 99999-0012" },
      Contact { name: "Ana", phone: "3222-1000" },
    ]
  })
}

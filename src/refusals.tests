// What people get when they open a screen, or ask for something, that isn't theirs.
import test_tabs { BrowserTab, css, open_tab }
import server/scenarios { checkpoint }
import ./account { joined, mailed_code, signed_in }
import ./fare_school { fare_school }
import ./main { play }
import ./people
import ./plan
import ./students { add_student }

with scenarios

fn is_on_own_reply(tab: BrowserTab) -> Bool {
  tab.address() == "/reply" and tab.is_visible("Enviar minha resposta")
}

test "a student who joins at the plan's address lands on their reply" with test_tabs {
  play(() => {
    (_, phone) = (fare_school(), open_tab("/plan?lang=pt-BR"))
    phone.click("Criar uma conta")
    phone.type("E-mail", "ana@example.com")
    phone.type("Nome", "Ana")
    phone.type("Senha", "a-password")
    since = checkpoint()
    phone.click("Cadastrar")
    phone.type("Código", mailed_code("ana", since))
    phone.click("Cadastrar")
    expect is_on_own_reply(phone)
  })
}

test "a student who opens the list lands on their reply, and is still refused it" with test_tabs {
  play(() => {
    (_, ana) = (fare_school(), joined("ana"))
    expect is_on_own_reply(ana.open_tab("/students?lang=pt-BR"))
    expect ana.send(Server.plan.report()) fails e and e.kind is :forbidden
    expect ana.send(Server.students.list()) fails e and e.kind is :forbidden
  })
}

test "a volunteer is refused the plan, and a link to invited staff, in Portuguese" with test_tabs {
  play(() => {
    school = fare_school()
    school.director.send(Server.people.invite("Vito", "vito@example.com", :volunteer))
    desk = school.vera.open_tab("/plan?lang=pt-BR")
    expect desk.texts(css("h1")) == ["Só a direção pode fazer isso."]

    desk.visit("/students/{add_student(school.vera, "Ana")}")
    desk.click("Mandar link por e-mail")
    desk.type("E-mail da pessoa", "vito@example.com")
    desk.click("Enviar")
    expect desk.has_text(css("dialog"), "Você não tem permissão para fazer isso.")
  })
}

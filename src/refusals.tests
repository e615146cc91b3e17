// What people get when they open a screen, or ask for something, that isn't theirs.
import calls { CallErrorKind }
import messages
import test_tabs { BrowserTab, css, open_tab }
import server/scenarios { checkpoint }
import ./account { joined, mailed_code }
import ./helpers/actions { add_student }
import ./helpers/schools { fare_school }
import ./main { play }
import ./people { id_of }
import ./plan
import ./student_links
import ./students

with scenarios

fn is_on_own_reply(tab: BrowserTab) -> Bool {
  tab.address() == "/reply" and tab.is_visible("Enviar minha resposta")
}

test "a student who joins at the plan's address lands on their reply" with test_tabs {
  play(() => {
    (_, phone) = (fare_school(), open_tab("/plan?lang=pt-BR"))
    phone.click("Criar uma conta")
    phone.type("E-mail", "ana@example.com")
    phone.type("Nome", "Ana")
    phone.type("Senha", "a-password")
    since = checkpoint()
    phone.click("Cadastrar")
    phone.type("Código", mailed_code("ana", since))
    phone.click("Cadastrar")
    expect is_on_own_reply(phone)
  })
}

test "a student who opens the list lands on their reply, and is still refused it" with test_tabs {
  play(() => {
    (_, ana) = (fare_school(), joined("ana"))
    expect is_on_own_reply(ana.open_tab("/students?lang=pt-BR"))
    expect ana.send(Server.plan.report()) fails e and e.kind is :forbidden
    expect ana.send(Server.students.list()) fails e and e.kind is :forbidden
  })
}

test "a student stays at an address that has nothing, until they go to the start" with test_tabs {
  play(() => {
    (_, phone) = (fare_school(), joined("ana").open_tab("/nada?lang=pt-BR"))
    expect phone.is_visible("Não há nada neste endereço.") and phone.address().starts_with("/nada")
    phone.click("Ir para o início")
    expect is_on_own_reply(phone)
  })
}

test "a volunteer is refused the plan, and a link to invited staff, in Portuguese" with test_tabs {
  play(() => {
    school = fare_school()
    school.director.send(Server.people.invite("Vito", "vito@example.com", :volunteer))
    desk = school.vera.open_tab("/plan?lang=pt-BR")
    expect desk.texts(css("h1")) == ["Só a direção pode fazer isso."]

    desk.visit("/students/{add_student(school.vera, "Ana")}")
    desk.click("Mandar link por e-mail")
    desk.type("E-mail da pessoa", "vito@example.com")
    desk.click("Enviar")
    expect desk.has_text(css("dialog"), "Você não tem permissão para fazer isso.")
  })
}

// ## Every screen and every refusal

test "whichever staff screen a student opens, they get their reply, and can go back"
    with test_tabs {
  play(() => {
    (school, ana) = (fare_school(), joined("ana"))
    entry = add_student(school.vera, "Bia")
    addresses = [
      "/plan", "/plan/{school.fare}", "/plan/made-up", "/replies", "/obstacles", "/students",
      "/students/{entry}", "/students/made-up", "/newcomers", "/people",
    ]

    phone = ana.open_tab("/account?lang=pt-BR")
    for address in addresses {
      phone.visit(address)
      expect is_on_own_reply(phone)
      phone.back()
      expect phone.address().starts_with("/account")
    }
  })
}

test "a volunteer stays on a director's screen, and is told why it's refused" with test_tabs {
  play(() => {
    school = fare_school()
    address: Text = each("/plan", "/plan/{school.fare}", "/replies", "/obstacles", "/people")
    desk = school.vera.open_tab("{address}?lang=pt-BR")
    expect desk.texts(css("h1")) == ["Só a direção pode fazer isso."]
    expect desk.address().starts_with(address)
  })
}

const catalog: Str = embed "../site/catalogs/pt-BR.json"

fn is_translated(sentence: Str) -> Bool {
  messages.read_catalog(catalog).has("{messages.sentence_prefix}{sentence}")
}

// `stet build` lists the sentences that the app's own code refuses with, but not all of Stet's.
test "what Stet says for each kind of refusal is translated" {
  expect is_translated(each(CallErrorKind.all).usual_message())
}

test "whoever tries whatever with an account, a refusal is translated" {
  play(() => {
    (school, ana) = (fare_school(), joined("ana"))
    school.director.send(Server.people.invite("Vito", "vito@example.com", :director))
    (entry, name) = (add_student(school.vera, "Bia"), each("director", "vera", "vito", "ana"))
    id = id_of(school.director, name)
    for caller in [ana, copy school.vera, copy school.director] {
      for call in [
        Server.student_links.send(entry, "{name}@example.com"),
        Server.people.invite("Eva", "{name}@example.com", :student),
        Server.people.set_role(id, :volunteer),
        Server.people.set_disabled(id, true),
        Server.people.withdraw(id),
      ] {
        caller.send(call) catch e {
          if e.kind is :forbidden { expect is_translated(e.message) }
        }
      }
    }
  })
}

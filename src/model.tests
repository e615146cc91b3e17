// Takes generated steps on the real server and on a plain model of NOTES.md, and compares what
// everyone is shown after each one.
import calls
import server/scenarios { TestClient, kill, start, wait }
import ../share/survey { Answers, Reais }
import ./account { joined, signed_in }
import ./call_queue { Miss }
import ./head_counts
import ./helpers/actions {
  add_student, clearing, correct, delete_reply, erase_call, is_queue_empty, mail_link,
  names_paid_for, note, per_group, recorded_answers, remove_student, reply, reprice, saved_answers,
  set_budget_to, take_call, undo_match,
}
import ./main { play }
import ./newcomers
import ./obstacles { Details }
import ./people { volunteer }
import ./plan
import ./results
import ./student_links
import ./students { Contact, Status }

with scenarios

// Each has an account and an entry on the list, which may be matched to someone else's.
table Person | joined_with: Str {
  ana        | "(81) 99876-0001"
  bia        | "(81) 99876-0002"
  caio       | ""
}

type Barrier = fare | care | rain
type Ticks = List<Barrier> where it.size <= 3

table Words | text: Str {
  polite    | "nenhum"
  health    | "My health"
}

type WholeReais = Int where 0 <= it <= 4
type Seats = Int where 1 <= it <= 3
data Costs { fixed: WholeReais?, per_group: WholeReais?, seats: Seats? }

type Step =
  | reply(Person, Ticks)
  | write_in(Person)
  | delete(Person)
  | record(Person, Ticks)
  | record_words(Person, Ticks, Words)
  | clear(Person, Words)
  | erase(Person)
  | note(Person, Miss)
  | new_number(Person)
  | match_to(account: Person, entry: Person)
  | mail_link(Person)  // Nobody follows it.
  | undo_match(Person)
  | remove_and_add(Person)
  | price(Barrier, Costs)
  | toggle(Barrier)
  | take_all_off
  | budget(WholeReais)
  | crash

type Steps = List<Step> where it.size <= 20

// ## The model

data Said { ticked: List<Barrier>, other: Text, was_asked: List<Barrier> }

data Entry {
  number: Text = "3222-1000",
  call: Said? = none,
  account: Person? = none,
  has_link: Bool = false,
  is_deleted: Bool = false,
  noted: Status = :not_called,
}

data Model {
  own: [Said?; 3] = [none; 3],
  entries: List<Entry> = [Entry {}, Entry {}, Entry {}],
  costs: List<Costs> = [
    Costs { fixed: none, per_group: 1, seats: none },
    Costs { fixed: 1, per_group: 1, seats: 2 },
    Costs { fixed: none, per_group: none, seats: none },
  ],
  asks: [Bool; 3] = [true; 3],
  budget: Int = 0,
}

fn Model.entry_of(self, person: Person) -> Int? { @entries.find_where(it => it.account == person) }

fn Model.own_for(self, entry: Person) -> Said? { @own[Int(try @entries[Int(entry)].account)] }

fn Model.shown_to(self, person: Person) -> Said? {
  @own[Int(person)] else @entries[try @entry_of(person)].call
}

fn Model.counted(self, entry: Person) -> Said? { @own_for(entry) else @entries[Int(entry)].call }

fn Model.status(self, person: Person) -> Status {
  entry = @entries[Int(person)]
  if @own_for(person) is not none { return :replied_online }
  if entry.call is not none { return :replied_by_phone }
  if entry.is_deleted { :declined } else { entry.noted }
}

fn Model.number_to_ring(self, person: Person) -> Text {
  Entry { number, account, noted, .. } = @entries[Int(person)]
  if noted is :wrong_number and account is some(it) and it.joined_with != "" {
    it.joined_with
  } else {
    number
  }
}

fn Model.said(self, earlier: Said?, ticks: [Barrier], other: Str = "") -> Said {
  was_asked =
    Barrier.all.filter(it => @is_asked(it) or ticks.has(it) or earlier?.ticked.has(it) == true)
  Said { ticked: Barrier.all.filter(it => ticks.has(it)), other, was_asked }
}

fn Model.may_answer(self, earlier: Said?) -> Bool { earlier is not none or @asks.has(true) }

fn Model.save(edit self, person: Person, ticks: [Barrier], other: Str = "") -> Bool {
  if not @may_answer(@shown_to(person)) { return false }
  @own[Int(person)] = @said(@shown_to(person), ticks, other)
  if @entry_of(person) is some(at) { @entries[at].is_deleted = false }
  true
}

fn Model.record(edit self, entry: Person, ticks: [Barrier], other: Str = "") -> Bool {
  if @own_for(entry) is not none or @entries[Int(entry)].is_deleted { return false }
  if not @may_answer(@entries[Int(entry)].call) { return false }
  @entries[Int(entry)].call = @said(@entries[Int(entry)].call, ticks, other)
  true
}

// Returns whether the step is allowed.
fn Model.take_step(edit self, step: Step) -> Bool {
  match step {
    :reply(person, ticks) => return @save(person, ticks)
    :write_in(person) => return @save(person, [], "My health")
    :delete(person) => {
      @own[Int(person)] = none
      if @entry_of(person) is some(at) {
        @entries[at].call = none
        @entries[at].is_deleted = true
      }
    }
    :record(entry, ticks) => return @record(entry, ticks)
    :record_words(entry, ticks, words) => return @record(entry, ticks, words.text)
    :clear(entry, shown) => {
      said = copy @counted(entry) else return false
      if @own_for(entry) is not none or said.other != shown.text { return false }
      @entries[Int(entry)].call = Said { ..said, other: "" }
    }
    :erase(entry) => {
      if @own_for(entry) is not none { return false }
      @entries[Int(entry)].call = none
    }
    :note(entry, miss) => {
      if @counted(entry) is not none or @entries[Int(entry)].is_deleted { return false }
      @entries[Int(entry)].noted = match miss {
        :no_answer => :try_again
        :wrong_number => :wrong_number
        :declined => :declined
      }
    }
    :new_number(entry) => {
      edit listed = @entries[Int(entry)]
      listed.number = if listed.number == "3222-1000" { "3222-2000" } else { "3222-1000" }
      if listed.noted is :wrong_number { listed.noted = :not_called }
    }
    :match_to(account, entry) => {
      is_waiting = @own[Int(account)] is not none and @entry_of(account) is none
      if not is_waiting or @entries[Int(entry)].account is not none { return false }
      @entries[Int(entry)].account = account
      @entries[Int(entry)].has_link = false
    }
    :mail_link(entry) => {
      if @entries[Int(entry)].account is not none { return false }
      @entries[Int(entry)].has_link = true
      if @entries[Int(entry)].noted is not :declined | :wrong_number {
        @entries[Int(entry)].noted = :link_sent
      }
    }
    :undo_match(entry) => {
      Entry { number, call, account, has_link, noted, .. } = copy @entries[Int(entry)]
      @entries[Int(entry)] = Entry { number, call, noted }
      return account is not none or has_link
    }
    :remove_and_add(entry) => @entries[Int(entry)] = Entry {}
    :price(barrier, costs) => @costs[Int(barrier)] = costs
    :toggle(barrier) => @asks[Int(barrier)] = not @asks[Int(barrier)]
    :take_all_off => @asks = [false; 3]
    :budget(amount) => @budget = amount
    :crash => {}
  }

  true
}

fn Model.freed_by(self, removed: [Barrier]) -> List<Person> {
  Person.all.filter(entry => {
    @counted(entry) is some(said) and said.other == "" and said.ticked.all(it => removed.has(it))
  })
}

fn Model.paid_for(self, removed: [Barrier], barrier: Barrier) -> List<Person> {
  @freed_by(removed).filter(entry => @counted(entry)?.ticked.has(barrier) == true)
}

fn Model.is_priced(self, barrier: Barrier) -> Bool {
  @costs[Int(barrier)].fixed is not none or @costs[Int(barrier)].per_group is not none
}

fn Model.cost(self, removed: [Barrier], barrier: Barrier) -> Int {
  Costs { fixed, per_group, seats } = @costs[Int(barrier)]
  var cost: Int = fixed else 0, places = 0
  while places < @paid_for(removed, barrier).size {
    cost += per_group else 0
    places += seats else 1
  }

  cost
}

fn Model.total(self, removed: [Barrier]) -> Int { removed.sum(it => @cost(removed, it)) }

fn Model.is_asked(self, barrier: Barrier) -> Bool { @asks[Int(barrier)] }

// Fewer changes come first, and then those that do without the later ones.
const choices: List<List<Barrier>> = [
  [],
  [:fare],
  [:care],
  [:rain],
  [:fare, :care],
  [:fare, :rain],
  [:care, :rain],
  [:fare, :care, :rain],
]

fn Model.best(self) -> List<Barrier> {
  var best = List<Barrier>(), best_cost = 0
  for choice in choices {
    if choice.any(it => not @is_priced(it) or not @is_asked(it)) { continue }
    cost = @total(choice)
    if cost <= @budget and (-@freed_by(choice).size, cost) < (-@freed_by(best).size, best_cost) {
      (best, best_cost) = (copy choice, cost)
    }
  }

  best
}

// ## The server

data RealServer {
  director: TestClient,
  vera: TestClient,
  students: List<TestClient>,
  account_ids: List<Text>,
  entry_ids: List<Text>,
  obstacle_ids: List<Text>,
}

fn reais(whole: Int) -> Reais { Reais.units(whole * 100) }

fn details_of(barrier: Barrier, costs: Costs) -> Details {
  (fixed, each_group) = (costs.fixed.map(it => reais(it)), costs.per_group.map(it => reais(it)))
  per_group(barrier.name, fixed, each_group, costs.seats)
}

fn set_up_server(model: Model) -> RealServer {
  (director, students) =
    (signed_in("director"), Person.all.map(it => joined(it.name, it.joined_with)))
  RealServer {
    vera: volunteer("vera"),
    account_ids: Person.all.map(person => people.id_of(director, person.name)),
    entry_ids: Person.all.map(it => add_student(director, it.name, "3222-1000")),
    obstacle_ids: Barrier.all.map(
      it => director.send(Server.obstacles.add(details_of(it, model.costs[Int(it)])))
    ),
    director,
    students,
  }
}

fn RealServer.ids_of(self, ticks: [Barrier]) -> List<Text> {
  ticks.map(it => @obstacle_ids[Int(it)])
}

fn RealServer.take_step(edit self, step: Step) {
  match step {
    :reply(person, ticks) => reply(@students[Int(person)], @ids_of(ticks))
    :write_in(person) => reply(@students[Int(person)], [], "My health")
    :delete(person) => delete_reply(@students[Int(person)])
    :record(entry, ticks) => take_call(@vera, @entry_ids[Int(entry)], @ids_of(ticks))
    :record_words(entry, ticks, words) =>
      take_call(@vera, @entry_ids[Int(entry)], @ids_of(ticks), words.text)
    :clear(entry, shown) => @director.send(clearing(@entry_ids[Int(entry)], shown.text))
    :erase(entry) => erase_call(@vera, @entry_ids[Int(entry)])
    :note(entry, miss) => note(@vera, @entry_ids[Int(entry)], miss)
    :new_number(entry) => {
      listed = @director.send(Server.students.one(@entry_ids[Int(entry)]))
      phone = if listed.contact.phone == "3222-1000" { "3222-2000" } else { "3222-1000" }
      correct(@director, listed.id, phone: phone)
    }
    :match_to(account, entry) => {
      @vera.send(Server.newcomers.match_to(@account_ids[Int(account)], @entry_ids[Int(entry)]))
    }
    :mail_link(entry) => {
      @vera.send(Server.student_links.send(@entry_ids[Int(entry)], "{entry.name}2@example.com"))
    }
    :undo_match(entry) => {
      listed = @director.send(Server.students.one(@entry_ids[Int(entry)]))
      @director.send(Server.newcomers.undo_match(listed.account?.id else "", listed.id))
    }
    :remove_and_add(entry) => {
      remove_student(@director, @entry_ids[Int(entry)])
      @entry_ids[Int(entry)] = add_student(@vera, entry.name, "3222-1000")
    }
    :price(barrier, costs) => reprice(@director, details_of(barrier, costs))
    :toggle(barrier) => {
      listed = copy @director.send(Server.obstacles.list())[Int(barrier)]
      @director.send(Server.obstacles.set_asked(listed.id, not listed.is_asked))
    }
    :take_all_off => for id in @obstacle_ids {
      @director.send(Server.obstacles.set_asked(id, false))
    }
    :budget(amount) => set_budget_to(@director, reais(amount))
    :crash => {
      kill()
      start([])
    }
  }
}

fn RealServer.answers_of(self, said: Said?) -> Answers? {
  said.map(it => Answers { ticked: @ids_of(it.ticked), other: it.other })
}

fn RealServer.expect_to_match(self, model: Model) {
  for at, person in Person.all {
    expect saved_answers(@students[at]) == @answers_of(model.shown_to(person))
    call = if model.own_for(person) is none { model.entries[at].call } else { none }
    expect recorded_answers(@vera, @entry_ids[at]) == @answers_of(call)
    expect @vera.send(Server.students.one(@entry_ids[at])).status == model.status(person)
  }

  waiting = Person.all.count(it => model.own[Int(it)] is not none and model.entry_of(it) is none)
  expect @vera.send(Server.newcomers.count()) == waiting
  expect @vera.send(Server.newcomers.list()).unmatched.map(it => Text(it.contact.name)).sorted()
    == Person.all.filter(it => model.entries[Int(it)].account is none).map(it => Text(it.name))

  (report, best) = (@director.send(Server.plan.report()), model.best())
  counted = Person.all.filter_map(it => model.counted(it))
  expect report.best.changes.map(it => it.id) == @ids_of(best)
  expect report.best.changes.map(it => (it.head_count, it.cost))
    == best.map(it => (model.paid_for(best, it).size, reais(model.cost(best, it))))
  expect report.best.cost == reais(model.total(best))
  expect report.additions.map(it => (it.id, it.gain, it.rise, it.shortfall))
    == Barrier.all
      .filter(it => model.is_priced(it) and model.is_asked(it) and not best.has(it))
      .map(it => {
        larger = best + [it]
        (
          @obstacle_ids[Int(it)],
          model.freed_by(larger).size - model.freed_by(best).size,
          reais(model.total(larger) - model.total(best)),
          reais(max(0, model.total(larger) - model.budget)),
        )
      })
      .sorted_by(((_, gain, rise, _)) => (-gain, rise))

  expect report.replied == counted.size and report.best.freed == model.freed_by(best).size
  expect report.not_asked_all == counted.count(
    said => Barrier.all.any(it => model.is_asked(it) and not said.was_asked.has(it))
  )
  expect report.unpriced
    == Barrier.all
      .filter(it => not model.is_priced(it) and model.is_asked(it))
      .map(it => Text(it.name))

  for barrier in Barrier.all {
    expect names_paid_for(@director, @obstacle_ids[Int(barrier)])
      == model.paid_for(best, barrier).map(it => Text(it.name))
  }

  outcomes = @director.send(Server.results.get()).outcomes
  expect outcomes
      .map(it => (Text(it.contact.name), Text(it.other), it.has_ticks, it.is_own))
      .sorted()
    == Person.all.filter_map(entry => model.counted(entry).map(said => {
      (Text(entry.name), copy said.other, said.ticked.size > 0, model.own_for(entry) is not none)
    }))

  to_call = outcomes.filter(it => it.can_return)
  expect to_call.map(it => Text(it.contact.name)).sorted()
    == model.freed_by(best).map(it => Text(it.name))
}

// Every screen that gives a student's number gives the same one, and the saved one is left alone.
fn RealServer.expect_numbers_to_match(self, model: Model) {
  var given = List<Contact>()
  for at, id in @entry_ids {
    listed = @vera.send(Server.students.one(id))
    expect listed.contact.phone == model.entries[at].number
    given.push(Contact { ..listed.contact, phone: listed.phone })
  }

  matching = @vera.send(Server.newcomers.list())
  given += @vera.send(Server.students.list()).map(it => Contact { ..it.contact, phone: it.phone })
  given += matching.unmatched.map(it => it.contact)
  given += matching.newcomers.flat_map(it => it.likely.map(entry => entry.contact))
  given += @director.send(Server.results.get()).outcomes.map(it => it.contact)
  for id in @obstacle_ids {
    given += @director.send(Server.head_counts.get(id)).students.map(it => it.contact)
  }

  for contact in given {
    expect Person.from_name(contact.name).map(it => model.number_to_ring(it)) == Text(contact.phone)
  }
}

// Once every pause is over, the queue hands out each student who may still be called, and no other.
fn RealServer.expect_queue_to_match(self, model: Model) {
  wait(96h)
  due = Person.all.filter(it => model.status(it) is :not_called | :try_again | :link_sent)
  var called = List<Text>()
  for _ in due {
    id = @vera.send(Server.call_queue.next())
    note(@vera, id, :no_answer)
    called.push(id)
  }

  expect called.sorted() == due.map(it => copy @entry_ids[Int(it)]).sorted()
  expect is_queue_empty(@vera)
}

// Ana begins with a call and a matched reply of her own, Bia with an unused link and a reply that's
// waiting, and Caio with a deletion, since few generated steps would get that far.
const first_steps: List<Step> = [
  :record(:ana, [:care]),
  :reply(:ana, [:fare]),
  :match_to(:ana, :ana),
  :mail_link(:bia),
  :reply(:bia, [:care]),
  :reply(:caio, []),
  :match_to(:caio, :caio),
  :delete(:caio),
  :budget(2),
]

// Few would find words to clear, either. Bia's are cleared, and then written again.
const written_steps: List<Step> = [
  :record_words(:bia, [:fare], :polite),
  :clear(:bia, :polite),
  :record_words(:bia, [:fare], :polite),
]

// Or match an entry whose number is marked wrong.
const wrong_steps: List<Step> = [:note(:bia, :wrong_number), :match_to(:bia, :bia)]

type Opening = plain | with_words | with_wrong_number

table Opening.steps(self) -> List<Step> {
  :plain             => []
  :with_words        => written_steps
  :with_wrong_number => wrong_steps
}

// Whether this is the reason for which an entry's words can't be cleared.
fn Model.explains(self, entry: Person, refusal: calls.CallError) -> Bool {
  if @own_for(entry) is not none { return refusal.kind is :forbidden }
  if @counted(entry) is none {
    refusal.kind is :not_found
  } else {
    refusal.code == "changed_elsewhere"
  }
}

test "the server agrees with a plain model" (steps: Steps, opening: Opening) {
  set_time_limit(2m)
  play(() => {
    var model = Model {}
    var real = set_up_server(model)
    for step in first_steps + opening.steps() + steps {
      if model.take_step(step) {
        real.take_step(step)
      } else if step is :clear(entry, _) {
        expect real.take_step(step) fails e and model.explains(entry, e)
      } else {
        expect real.take_step(step) fails e and e.kind is :invalid | :forbidden
      }

      real.expect_to_match(model)
      real.expect_numbers_to_match(model)
    }

    real.expect_queue_to_match(model)
  })
}

// These tests break each rule in rules.stet on purpose. The mutations never do, so nothing else
// would notice if a rule were weakened or removed.

// Dora is the director and Vera is a volunteer. Everyone else is a student.
table role_of(user_id: Str) -> Role {
  "dora" => :director
  "vera" => :volunteer
  else   => :student
}

fn obstacle(name: Str) -> Obstacle { Obstacle { name, remedy: "Fix it", cost: 100 } }

fn entry(name: Str, account_id: Text?) -> Student {
  Student { contact: Contact { name, phone: "" }, account_id }
}

fn reply_of(owner: Str, ticked: [Text]) -> Private<Reply> {
  Private(owner, Reply {
    answers: Answers { ticked },
    asked: [],
    author_id: owner,
    at: Moment.epoch(),
  })
}

fn attempt_by(caller_id: Str, outcome: CallOutcome) -> Attempt {
  Attempt { outcome, caller_id, at: Moment.epoch() }
}

// Ana has replied herself, after a call. Caio has replied by phone. Bia has an account, and no
// reply. Katia has deleted hers.
fn sample_state() -> State {
  var sample = State {}
  sample.obstacles.insert("fare", obstacle("Fare"))
  sample.students.insert("caio", entry("Caio", none))
  sample.students.insert("ana-entry", entry("Ana", "ana"))
  sample.students.insert("bia-entry", entry("Bia", "bia"))
  sample.names.insert("bia", "Bia")
  sample.own_replies.insert("ana", reply_of("ana", ["fare"]))
  sample.phone_replies.insert("ana-entry", reply_of("ana-entry", ["fare"]))
  sample.phone_replies.insert("caio", reply_of("caio", ["fare"]))
  sample.students.insert("katia-entry", entry("Katia", "katia"))
  sample.deletions.insert("katia-entry", Moment.epoch())
  sample
}

fn tx_of(user_id: Str) -> saved_state.Tx {
  saved_state.fake_tx(user_id, Moment.epoch(), role_of(user_id).rank())
}

// The name of the first rule that an edit of `before` breaks.
fn broken_by(take tx: saved_state.Tx, before: State, make_edit: fn(edit State)) -> Text? {
  var after = copy before
  make_edit(edit after)
  saved_state.run_rules(before, after, edit tx)
  tx.broken_rule.map(error => "{error.text()}")
}

fn is_allowed(user_id: Str, make_edit: fn(edit State)) -> Bool {
  broken_by(tx_of(user_id), sample_state(), make_edit) is none
}

// Rules overlap, so a test says some words of the one that it means. Another could hide its loss.
fn breaks(words: Str, user_id: Str, make_edit: fn(edit State)) -> Bool {
  broken_by(tx_of(user_id), sample_state(), make_edit)?.contains(words) == true
}

// ## Accounts

test "only staff can set someone else's name" {
  expect is_allowed(each("ana", "vera"), db => db.names.put("ana", "Ana"))
  expect breaks("someone else's name", "bia", db => db.names.put("ana", "Ana"))
}

test "only its owner sets an account's phone number" {
  expect is_allowed("ana", db => db.phones.put("ana", "3222-1000"))
  expect breaks("phone number", "vera", db => db.phones.put("ana", "3222-1000"))
}

// ## The survey and its budget

test "only the director changes the obstacles" {
  expect is_allowed("dora", db => db.obstacles.put("fare", obstacle("Rain")))
  id = each("fare", "new")
  expect breaks(
    "changes the obstacles",
    each("ana", "vera"),
    db => db.obstacles.put(id, obstacle("Rain")),
  )
}

test "an obstacle is never deleted" {
  expect breaks("never deleted", "dora", db => db.obstacles.remove("fare"))
}

fn add_obstacles(edit db: State, count: Int) {
  for i in 0..count { db.obstacles.put("{i}", obstacle("No. {i}")) }
}

test "the survey never has more than ten obstacles" {
  expect is_allowed("dora", db => add_obstacles(edit db, 9))
  expect breaks("past ten", "dora", db => add_obstacles(edit db, 10))
}

test "a survey that already has eleven obstacles isn't let through" {
  var db = sample_state()
  add_obstacles(edit db, 10)
  expect broken_by(tx_of("dora"), db, _ => {}) == "the survey has at most ten obstacles"
}

test "only the director sets the budget" {
  expect is_allowed("dora", db => { db.budget = 5 })
  expect breaks("the budget", "vera", db => { db.budget = 5 })
}

// ## The list

fn remove_caio(edit db: State) {
  db.students.remove("caio")
  db.phone_replies.remove("caio")
}

test "only staff keep the list, and only the director removes from it" {
  expect is_allowed("vera", db => db.students.put("new", entry("Eva", none)))
  expect breaks("keep the list", "ana", db => db.students.put("new", entry("Eva", none)))
  expect is_allowed("dora", db => remove_caio(edit db))
  expect breaks("keep the list", "vera", db => remove_caio(edit db))
}

test "only the director changes the entry of a student who replied" {
  expect is_allowed("dora", db => db.students.put("ana-entry", entry("Ana", none)))
  expect not is_allowed("vera", db => db.students.put("ana-entry", entry("Ana", none)))
  expect breaks("who replied", "vera", db => db.students.put("ana-entry", entry("Eva", "ana")))
}

fn gil(phone: Str, account_id: Text? = none) -> Student {
  Student { contact: Contact { name: "Gil", phone }, account_id }
}

test "no entry is given another's name and number, whether that's its own or its account's" {
  var before = sample_state()
  before.phones.put("gil", "(81) 99876-5432")
  before.phones.put("gil2", each("9876-5432", "3222-2000", ""))
  before.students.put("first", each(gil("99876-5432"), gil("", "gil"), gil("3222-1000", "gil")))
  second = gil("3222-3000", "gil2")
  was_listed = each(false, true)
  if was_listed { before.students.put("second", gil("3222-4000", "gil2")) }

  broken = broken_by(tx_of("dora"), before, db => db.students.put("second", second))
  if before.phones.get("gil2") == "9876-5432" and not was_listed {
    expect broken == "no entry is given another's name and number"
  } else {
    expect broken is none
  }
}

test "a removed student's calls are deleted too" {
  expect breaks("calls are deleted", "dora", db => db.students.remove("caio"))
}

// ## Matches

test "only the director undoes a match, even of a student who hasn't replied" {
  account_id: Text? = each(none, some("eva"))
  expect is_allowed("dora", db => db.students.put("bia-entry", entry("Bia", account_id)))
  expect breaks(
    "undoes a match",
    "vera",
    db => db.students.put("bia-entry", entry("Bia", account_id)),
  )
  expect is_allowed("vera", db => db.students.put("bia-entry", entry("Beatriz", "bia")))
}

fn replace_link(edit db: State) {
  db.names.remove("bia")
  db.students.put("bia-entry", entry("Bia", "new"))
}

test "a volunteer only replaces a match with another, and deletes the old account" {
  expect is_allowed("vera", db => replace_link(edit db))
  left_out = each("the new account", "the deletion")
  expect breaks("undoes a match", "vera", db => {
    replace_link(edit db)
    match left_out {
      "the new account" => db.students.put("bia-entry", entry("Bia", none))
      else => db.names.put("bia", "Bia")
    }
  })
}

test "only the director cuts off an account that still exists" {
  var tx = tx_of("vera")
  bia = members.add_account(edit tx, "bia@example.com", members.no_password(), database).to_member()
  var before = sample_state()
  before.students.put("bia-entry", entry("Bia", bia.id))
  expect broken_by(tx, before, db => replace_link(edit db))
    == "only the director cuts off an account that still exists"
}

test "a match leaves an entry's name and number alone" {
  expect is_allowed("vera", db => db.students.put("caio", entry("Caio", "eva")))
  expect breaks("number alone", "vera", db => db.students.put("caio", entry("Eva", "eva")))
}

test "undoing a match leaves what staff noted alone" {
  noted = attempt_by("vera", each(CallOutcome.all))
  next: Attempt? = each(none, some(attempt_by("dora", :no_answer)), some(copy noted))
  var before = sample_state()
  before.attempts.put("bia-entry", copy noted)

  broken = broken_by(tx_of("dora"), before, db => {
    db.students.put("bia-entry", entry("Bia", none))
    if next is none { db.attempts.remove("bia-entry") }
    if next is some(it) and it != noted { db.attempts.put("bia-entry", it) }
  })

  expect (broken is none) == (next == noted)
}

test "an account has at most one entry" {
  expect is_allowed("dora", db => db.students.put("caio", entry("Caio", "eva")))
  expect breaks("one entry", "dora", db => db.students.put("caio", entry("Caio", "ana")))
}

// ## Calls' outcomes

test "only staff note an outcome, in their own name" {
  caller_id = each("vera", "ana")
  attempt = Attempt { outcome: :declined, caller_id, at: Moment.epoch() }
  id = each("caio", "ana-entry")
  expect is_allowed(caller_id, db => db.attempts.put(id, attempt)) == (caller_id == "vera")
  expect breaks("an outcome", "dora", db => db.attempts.put("caio", attempt))
}

test "a refusal or a wrong number stands until a call's outcome or the number is corrected" {
  (outcome, phone) = (each(CallOutcome.declined, :wrong_number), each("3222 1000", "3222-2000"))
  next: CallOutcome? = each(none, some(:calling), some(:link_sent), some(:no_answer))
  var before = sample_state()
  before.students.put("eva", Student { contact: Contact { name: "Eva", phone: "3222-1000" } })
  before.attempts.put("eva", attempt_by("vera", outcome))

  broken = broken_by(tx_of("vera"), before, db => {
    db.students.put("eva", Student { contact: Contact { name: "Eva", phone } })
    db.attempts.remove("eva")
    if next is some(it) { db.attempts.put("eva", attempt_by("vera", it)) }
  })

  has_new_number = next is none and outcome is :wrong_number and phone == "3222-2000"
  expect (broken is none) == (has_new_number or next == :no_answer)
}

// ## Replies

test "only a student can enter, change or delete their own reply" {
  expect is_allowed("ana", db => db.own_replies.put("ana", reply_of("ana", [])))
  other = each("bia", "vera", "dora")
  expect breaks(
    "enter, change or delete",
    other,
    db => db.own_replies.put("ana", reply_of("ana", [])),
  )
  expect breaks(
    "enter, change or delete",
    other,
    db => db.own_replies.put("eva", reply_of("eva", [])),
  )
  expect breaks("enter, change or delete", other, db => db.own_replies.remove("ana"))
}

test "only staff record a call, and never over a student's own reply" {
  expect is_allowed("vera", db => db.phone_replies.put("caio", reply_of("caio", [])))
  expect breaks("record a call", "ana", db => db.phone_replies.put("caio", reply_of("caio", [])))
  expect breaks("record a call", "ana", db => db.phone_replies.remove("caio"))
  id = each("ana-entry", "nobody")
  expect breaks(
    "record a call",
    each("vera", "dora"),
    db => db.phone_replies.put(id, reply_of(id, [])),
  )
}

test "a reply is saved under its owner" {
  expect breaks("its owner", "ana", db => db.own_replies.put("ana", reply_of("bia", [])))
  expect breaks("its owner", "vera", db => db.phone_replies.put("caio", reply_of("vera", [])))
}

// ## Deletions

test "a student's deletion is noted on their entry, and takes their call with it" {
  (erases_call, is_noted) = (each(true, false), each(true, false))
  is_accepted = is_allowed("ana", db => {
    db.own_replies.remove("ana")
    if erases_call { db.phone_replies.remove("ana-entry") }
    if is_noted { db.deletions.put("ana-entry", Moment.epoch()) }
  })

  expect is_accepted == (erases_call and is_noted)
  expect breaks("record a call", "ana", db => db.phone_replies.remove("ana-entry"))
}

test "a deletion is the student's, and stands until they reply or the director undoes the match" {
  staff = each("vera", "dora")
  expect is_allowed("bia", db => db.deletions.put("bia-entry", Moment.epoch()))
  expect breaks("the student's", staff, db => db.deletions.put("bia-entry", Moment.epoch()))
  expect breaks("stands until", each(staff, "katia"), db => db.deletions.remove("katia-entry"))
  expect is_allowed("katia", db => {
    db.own_replies.put("katia", reply_of("katia", []))
    db.deletions.remove("katia-entry")
  })

  is_undone = is_allowed(staff, db => {
    db.students.put("katia-entry", entry("Katia", none))
    db.deletions.remove("katia-entry")
  })

  expect is_undone == (staff == "dora")
}

test "no outcome is noted over a deletion" {
  (staff, outcome) = (each("vera", "dora"), each(CallOutcome.all))
  expect breaks(
    "over a deletion",
    staff,
    db => db.attempts.put("katia-entry", attempt_by(staff, outcome)),
  )
}

test "an entry with a deletion is matched, and has no answers" {
  (id, words) = ("katia-entry", "has no answers")
  expect breaks(words, each("vera", "dora"), db => db.phone_replies.put(id, reply_of(id, [])))
  expect breaks(words, "katia", db => db.own_replies.put("katia", reply_of("katia", [])))
  expect breaks(words, "ana", db => db.deletions.put("ana-entry", Moment.epoch()))
  expect breaks(words, "dora", db => db.students.put(id, entry("Katia", none)))
  expect breaks(words, "dora", db => db.students.remove(id))
}

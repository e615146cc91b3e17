// These tests break each rule in `State.rules` on purpose. The mutations never do, so nothing else
// would notice if a rule were weakened or removed.

// Dora is the director and Vera is a volunteer. Everyone else is a student.
table role_of(user_id: Str) -> Role {
  "dora" => :director
  "vera" => :volunteer
  else   => :student
}

fn obstacle(name: Str) -> Obstacle { Obstacle { name, remedy: "Fix it", cost: 100 } }

fn entry(name: Str, account_id: Text?) -> Student {
  Student { contact: Contact { name, phone: "" }, account_id }
}

fn reply_of(owner: Str, ticked: [Text]) -> Private<Reply> {
  Private(owner, Reply {
    answers: Answers { ticked },
    asked: [],
    author_id: owner,
    at: Moment.epoch(),
  })
}

// Ana has replied herself, and Caio has replied by phone.
fn sample_state() -> State {
  var sample = State {}
  sample.obstacles.insert("fare", obstacle("Fare"))
  sample.students.insert("caio", entry("Caio", none))
  sample.students.insert("ana-entry", entry("Ana", "ana"))
  sample.own_replies.insert("ana", reply_of("ana", ["fare"]))
  sample.phone_replies.insert("caio", reply_of("caio", ["fare"]))
  sample
}

fn is_allowed(user_id: Str, make_edit: fn(edit State)) -> Bool {
  before = sample_state()
  var after = copy before
  var tx = saved_state.fake_tx(user_id, Moment.epoch(), role_of(user_id).rank())
  make_edit(edit after)
  saved_state.run_rules(before, after, edit tx)
  tx.broken_rule is none
}

test "only staff can set someone else's name" {
  expect is_allowed(each("ana", "vera"), db => db.names.put("ana", "Ana"))
  expect not is_allowed("bia", db => db.names.put("ana", "Ana"))
}

test "only its owner sets an account's phone number" {
  expect is_allowed("ana", db => db.phones.put("ana", "3222-1000"))
  expect not is_allowed("vera", db => db.phones.put("ana", "3222-1000"))
}

test "only the director changes the obstacles" {
  expect is_allowed("dora", db => db.obstacles.put("fare", obstacle("Rain")))
  id = each("fare", "new")
  expect not is_allowed(each("ana", "vera"), db => db.obstacles.put(id, obstacle("Rain")))
}

test "only the director sets the budget" {
  expect is_allowed("dora", db => { db.budget = 5 })
  expect not is_allowed("vera", db => { db.budget = 5 })
}

fn add_obstacles(edit db: State, count: Int) {
  for i in 0..count { db.obstacles.put("{i}", obstacle("No. {i}")) }
}

test "the survey never has more than ten obstacles" {
  expect is_allowed("dora", db => add_obstacles(edit db, 9))
  expect not is_allowed("dora", db => add_obstacles(edit db, 10))
}

fn remove_caio(edit db: State) {
  db.students.remove("caio")
  db.phone_replies.remove("caio")
}

test "a removed student's calls are deleted too" {
  expect not is_allowed("dora", db => db.students.remove("caio"))
}

test "only staff keep the list, and only the director removes from it" {
  expect is_allowed("vera", db => db.students.put("new", entry("Eva", none)))
  expect not is_allowed("ana", db => db.students.put("new", entry("Eva", none)))
  expect is_allowed("dora", db => remove_caio(edit db))
  expect not is_allowed("vera", db => remove_caio(edit db))
}

test "only a student can enter, change or delete their own reply" {
  expect is_allowed("ana", db => db.own_replies.put("ana", reply_of("ana", [])))
  other = each("bia", "vera", "dora")
  expect not is_allowed(other, db => db.own_replies.put("ana", reply_of("ana", [])))
  expect not is_allowed(other, db => db.own_replies.put("eva", reply_of("eva", [])))
  expect not is_allowed(other, db => db.own_replies.remove("ana"))
}

test "only the director changes the entry of a student who replied" {
  expect is_allowed("dora", db => db.students.put("ana-entry", entry("Ana", none)))
  expect not is_allowed("vera", db => db.students.put("ana-entry", entry("Ana", none)))
}

test "only staff record a call, and never over a student's own reply" {
  expect is_allowed("vera", db => db.phone_replies.put("caio", reply_of("caio", [])))
  expect not is_allowed("ana", db => db.phone_replies.put("caio", reply_of("caio", [])))
  expect not is_allowed("ana", db => db.phone_replies.remove("caio"))
  id = each("ana-entry", "nobody")
  expect not is_allowed(each("vera", "dora"), db => db.phone_replies.put(id, reply_of(id, [])))
}

test "only staff or the student note an outcome, in their own name" {
  caller_id = each("vera", "ana")
  attempt = Attempt { outcome: :declined, caller_id, at: Moment.epoch() }
  expect is_allowed(caller_id, db => db.attempts.put("caio", attempt)) == (caller_id == "vera")
  expect not is_allowed("dora", db => db.attempts.put("caio", attempt))
}

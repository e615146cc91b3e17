// What people do in a scene, by the calls that the page would make. A name that ends in "ing" gives
// a call without sending it, for a race or for a screen that's behind.
import calls { Edit, ExportCall, Seen }
import server/scenarios { TestClient, anonymous, checkpoint }
import ../../share/survey { Amount, Answers }
import ../account { mailed_code, signed_in }
import ../call_queue { Miss }
import ../head_counts
import ../my_reply
import ../newcomers
import ../obstacles { Details }
import ../phone_replies
import ../plan
import ../prices { GroupSize }
import ../reset
import ../student_links
import ../students { Contact }
import ../written_in

// ## Obstacles and the budget

pub fn priced(name: Str, cost: Amount?) -> Details { Details { name, remedy: "Fix {name}", cost } }

pub fn per_group(
  name: Str,
  cost: Amount?,
  group_cost: Amount?,
  size: GroupSize? = none,
) -> Details {
  Details { ..priced(name, cost), group_cost, group_size: size }
}

pub fn add_obstacle(director: TestClient, name: Str, cost: Amount?) -> Text {
  director.send(Server.obstacles.add(priced(name, cost)))
}

// Replaces the details of the obstacle that has this name.
pub fn reprice(director: TestClient, details: Details) {
  all = director.send(Server.obstacles.list())
  listed = all.first_where(it => it.details.name == details.name) else panic("it's been added")
  _ = director.send(Server.obstacles.update(listed.id, Edit.of(listed.details, details)))
}

pub fn set_budget_to(director: TestClient, budget: Amount) {
  _ = director.send(
    Server.plan.set_budget(Edit.of(director.send(Server.plan.report()).budget, budget))
  )
}

// ## The list

// Adds someone to the list, and returns their id there.
pub fn add_student(staff: TestClient, name: Str, phone: Str = "") -> Text {
  _ = staff.send(Server.students.add("{name} {phone}"))
  copy (staff.send(Server.students.list()).last() else panic("one was just added")).id
}

// Edits an entry's name, its number or both.
pub fn correct(staff: TestClient, id: Str, name: Str? = none, phone: Str? = none) {
  was = staff.send(Server.students.one(id)).contact
  now = Contact { name: name else was.name, phone: phone else was.phone }
  _ = staff.send(Server.students.correct(id, Edit.of(was, now)))
}

pub fn remove_student(director: TestClient, id: Str) {
  director.send(Server.students.remove(Seen.of(director.send(Server.students.one(id)))))
}

pub fn first_newcomer(staff: TestClient) -> Text {
  copy staff.send(Server.newcomers.list()).newcomers[0].account_id
}

pub fn match_newcomer(staff: TestClient, student_id: Str) {
  staff.send(Server.newcomers.match_to(first_newcomer(staff), student_id))
}

pub fn undo_match(director: TestClient, student_id: Str) {
  matched = director.send(Server.students.one(student_id)).account else panic("it's been matched")
  director.send(Server.newcomers.undo_match(matched.id, student_id))
}

// Returns the link's code.
pub fn mail_link(staff: TestClient, student_id: Str, name: Str) -> Text {
  since = checkpoint()
  staff.send(Server.student_links.send(student_id, "{name}@example.com"))
  mailed_code(name, since)
}

// Returns a student who has followed the link for their entry.
pub fn linked(staff: TestClient, student_id: Str, name: Str) -> TestClient {
  anonymous().send(Server.reset.set_password(mail_link(staff, student_id, name), "a-password"))
  signed_in(name)
}

// ## Calls

pub fn recording(
  staff: TestClient,
  student_id: Str,
  ticked: [Text],
  other: Str = "",
) -> ExportCall<Answers?> {
  sheet = staff.send(Server.phone_replies.get(student_id)).sheet
  change = Edit.of(sheet.answers, some(Answers { ticked, other }))
  Server.phone_replies.record(student_id, Seen.of(sheet.questions), change)
}

pub fn take_call(staff: TestClient, student_id: Str, ticked: [Text], other: Str = "") {
  _ = staff.send(recording(staff, student_id, ticked, other))
}

pub fn recorded_answers(staff: TestClient, student_id: Str) -> Answers? {
  staff.send(Server.phone_replies.get(student_id)).sheet.answers
}

pub fn erase_call(staff: TestClient, student_id: Str) {
  staff.send(Server.phone_replies.erase(student_id, Seen.of(recorded_answers(staff, student_id))))
}

pub fn noting(staff: TestClient, id: Str, miss: Miss) -> ExportCall<()> {
  Server.call_queue.note_miss(id, Seen.of(staff.send(Server.students.one(id)).status), miss)
}

pub fn note(staff: TestClient, id: Str, miss: Miss) { staff.send(noting(staff, id, miss)) }

pub fn is_queue_empty(staff: TestClient) -> Bool {
  staff.post_call(Server.call_queue.next()).contains("nobody to call right now")
}

pub fn clearing(student_id: Str, words: Str) -> ExportCall<()> {
  Server.written_in.clear(student_id, Seen.of(Text(words)))
}

// ## A student's own reply

pub fn replying(student: TestClient, ticked: [Text], other: Str = "") -> ExportCall<Answers?> {
  sheet = student.send(Server.my_reply.get()).sheet
  Server.my_reply.save(
    Seen.of(sheet.questions),
    Edit.of(sheet.answers, some(Answers { ticked, other })),
  )
}

pub fn reply(student: TestClient, ticked: [Text], other: Str = "") {
  _ = student.send(replying(student, ticked, other))
}

pub fn saved_answers(student: TestClient) -> Answers? {
  student.send(Server.my_reply.get()).sheet.answers
}

pub fn delete_reply(student: TestClient) {
  student.send(Server.my_reply.delete(Seen.of(saved_answers(student))))
}

// ## The plan

pub fn replies_in_plan() -> Int { signed_in("director").send(Server.plan.report()).replied }

pub fn names_paid_for(director: TestClient, id: Str) -> List<Text> {
  director.send(Server.head_counts.get(id)).students.map(it => Text(it.contact.name)).sorted()
}

// What the server saves. Rows are held in memory, and each change is synced to a log on disk before
// the reply is sent. rules.stet has the rules that every change follows.
part rules

import unicode
import server/members
import server/private_rows { Private }
import server/saved_state { Checks, Tx }
import server/store
import ../share/phones { Phone }
import ../share/survey { Amount, Answers, max_obstacles }
import ./prices { GroupSize, Price }
import ./roles { Role }
import ./twins

// A form shows the message that follows each `where`.
pub type UserName = Text
  where not it.is_blank() and it.char_count() <= 100, "Enter a name of up to 100 characters."

pub type Label = Text
  where not it.is_blank() and it.char_count() <= 80, "Enter a few words, up to 80 characters."

// `remedy` is the change that would remove the obstacle. One that's taken off the survey keeps its
// row, since it still stands in the way of those who ticked it.
pub data Obstacle {
  name: Label,
  remedy: Label,
  cost: Amount?,  // The fixed cost, which is paid whatever the head count.
  group_cost: Amount? = none,
  group_size: GroupSize? = none,
  is_asked: Bool = true,
}

// It's priced once either cost is filled in.
pub fn Obstacle.price(self) -> Price? {
  if @cost is none and @group_cost is none { return none }
  Price { fixed: @cost else 0, per_group: @group_cost else 0, group_size: @group_size else 1 }
}

pub data ObstacleIndexes { name: store.Index<Text>, is_asked: store.Index<Bool> }

pub ObstacleIndexes is store.Indexes<Text, Obstacle> {
  fn add_keys(edit self, _id: Text, obstacle: Obstacle) {
    @name.add_unique(unicode.name_key(obstacle.name))
    @is_asked.add(obstacle.is_asked)
  }
}

pub data Contact { name: UserName, phone: Phone }

pub data PhoneIndexes { local_part: store.Index<Text> }

pub PhoneIndexes is store.Indexes<Text, Phone> {
  fn add_keys(edit self, _account_id: Text, phone: Phone) {
    if not phone.is_blank() { @local_part.add(phones.local_part(phone)) }
  }
}

// An entry on the school's list. Many students never make an account, and reply by phone.
pub data Student { contact: Contact, account_id: Text? = none }

pub data StudentIndexes {
  identity: store.Index<Text>,
  name: store.Index<Text>,
  account: store.Index<Text>,
}

pub StudentIndexes is store.Indexes<Text, Student> {
  fn add_keys(edit self, _id: Text, student: Student) {
    @identity.add_unique(twins.identity(student.contact))
    @name.add(twins.plain_name(student.contact.name))
    if student.account_id is some(account_id) { @account.add_unique(account_id) }
  }
}

// `asked` has the ids of the obstacles that the form showed.
pub data Reply { answers: Answers, asked: List<Text>, author_id: Text, at: Moment }

// Whether a reply says anything about an obstacle, one way or the other.
pub fn Reply.covers(self, obstacle_id: Text) -> Bool {
  @asked.has(obstacle_id) or @answers.ticked.has(obstacle_id)
}

// `pause` is how long the student is then left alone. With none, they aren't called again.
pub table CallOutcome | pause: Duration? {
  calling             | 20m
  no_answer           | 2h
  link_sent           | 72h
  wrong_number        | none
  declined            | none
}

// The latest try that staff made at reaching a student.
pub data Attempt { outcome: CallOutcome, caller_id: Text, at: Moment }

pub fn Attempt.is_due_again(self, now: Moment) -> Bool {
  @outcome.pause is some(pause) and now >= @at + pause
}

pub type State {
  pub names: store.Table<Text, UserName> = store.Table(),  // by account id

  // By account id, as given on joining.
  pub phones: store.Table<Text, Phone, store.InMemory, PhoneIndexes> = store.Table(),

  pub obstacles: store.Table<Text, Obstacle, store.InMemory, ObstacleIndexes> = store.Table(),
  pub students: store.Table<Text, Student, store.InMemory, StudentIndexes> = store.Table(),
  pub attempts: store.Table<Text, Attempt> = store.Table(),  // by student id

  // Only access.stet can look inside a reply. Those that students enter have a table of their own,
  // which nobody else may write to.
  pub own_replies: store.Table<Text, Private<Reply>> = store.Table(),    // by account id
  pub phone_replies: store.Table<Text, Private<Reply>> = store.Table(),  // by student id

  // When the student who is matched to an entry deleted their reply, for as long as that stands.
  pub deletions: store.Table<Text, Moment> = store.Table(),  // by student id

  pub budget: Amount = 0,
}

pub State is store.Tables

pub const database = saved_state.Database<State>.new()

// Users sign in with an email address that they've shown is theirs. Their session is in a cookie.
pub const store_options: saved_state.Options = saved_state.Options {
  members: members.Options {
    token_transport: :cookie,
    names: :confirmed_emails,
    // This lets a director who leaves be removed by another.
    top_role: Role.director.rank(),
  },
}

// How many obstacles the survey asks about.
pub fn State.asked_count(self) -> Int { @obstacles.count_by(it => it.is_asked, true) }

// Whether a student has entered a reply themselves.
pub fn State.has_replied(self, student: Student) -> Bool {
  // The rules and the mutations both call this, so only this claim would notice a mistake in it.
  claim result == (student.account_id is some(id) and @own_replies.row(id) is not none)

  student.account_id is some(account_id) and @own_replies.has(account_id)
}

// The number that an entry's account joined with, if it gave one.
pub fn State.account_phone(self, student: Student) -> Phone? {
  phone = try @phones.get(try student.account_id)
  if phone.is_blank() { none } else { phone }
}

// An entry whose number is missing or marked wrong borrows its account's, for as long as they're
// matched.
pub fn State.how_to_reach(self, id: Str, student: Student) -> Contact {
  spec is_marked = @attempts.row(id)?.outcome == :wrong_number
  claim result.name == student.contact.name
  claim student.contact.phone.is_blank() or is_marked or result == student.contact

  // The harm to avoid is sending staff to a wrong number when the student has given their own.
  claim if is_marked
      and student.account_id is some(account_id)
      and @phones.row(account_id) is some(phone) {
    phone.is_blank() or result.phone == phone
  }

  is_unreachable = student.contact.phone.is_blank() or @attempts.get(id)?.outcome == :wrong_number
  if is_unreachable and @account_phone(student) is some(phone) {
    return Contact { ..student.contact, phone }
  }

  student.contact
}

// The id of the entry that an account has been matched to.
pub fn State.entry_of(self, account_id: Str) -> Text? {
  claim if result is some(id) {
    @students.row(id)?.account_id == account_id
  } else {
    every id: Text { @students.row(id)?.account_id != account_id }
  }

  @students.find(it => it.account, account_id)?.0
}

// What the server saves, and the rules that it follows. Rows are held in memory, and each change is
// synced to a log on disk before the reply is sent.
import text_search
import unicode
import server/members
import server/private_rows { Private }
import server/saved_state
import server/store
import ../share/phones { Phone }
import ../share/survey { Amount, Answers, max_obstacles }
import ./prices { GroupSize, Price }
import ./roles { Role }
import ./twins

// A form shows the message that follows each `where`.
pub type UserName = Text
  where not it.is_blank() and it.char_count() <= 100, "Enter a name of up to 100 characters."

pub type Label = Text
  where not it.is_blank() and it.char_count() <= 80, "Enter a few words, up to 80 characters."

// `remedy` is the change that would remove the obstacle. One that's taken off the survey keeps its
// row, since it still stands in the way of those who ticked it.
pub data Obstacle {
  name: Label,
  remedy: Label,
  cost: Amount?,  // The fixed cost, which is paid whatever the head count.
  group_cost: Amount? = none,
  group_size: GroupSize? = none,
  is_asked: Bool = true,
}

// It's priced once either cost is filled in.
pub fn Obstacle.price(self) -> Price? {
  if @cost is none and @group_cost is none { return none }
  Price { fixed: @cost else 0, per_group: @group_cost else 0, group_size: @group_size else 1 }
}

pub data ObstacleIndexes { name: store.Index<Text>, is_asked: store.Index<Bool> }

pub ObstacleIndexes is store.Indexes<Text, Obstacle> {
  fn add_keys(edit self, _id: Text, obstacle: Obstacle) {
    @name.add_unique(unicode.name_key(obstacle.name))
    @is_asked.add(obstacle.is_asked)
  }
}

pub data Contact { name: UserName, phone: Phone }

// Two entries with the same identity are taken for one person. A family may share a phone, so the
// number isn't enough by itself.
pub fn Contact.identity(self) -> Text { "{phones.local_part(@phone)} {plain_name(@name)}" }

// A name without its capitals, its accents or any extra spaces.
pub fn plain_name(name: Str) -> Text { text_search.fold(name).words().list().join(" ") }

pub data PhoneIndexes { local_part: store.Index<Text> }

pub PhoneIndexes is store.Indexes<Text, Phone> {
  fn add_keys(edit self, _account_id: Text, phone: Phone) {
    if not phone.is_blank() { @local_part.add(phones.local_part(phone)) }
  }
}

// An entry on the school's list. Many students never make an account, and reply by phone.
pub data Student { contact: Contact, account_id: Text? = none }

pub data StudentIndexes {
  identity: store.Index<Text>,
  name: store.Index<Text>,
  account: store.Index<Text>,
}

pub StudentIndexes is store.Indexes<Text, Student> {
  fn add_keys(edit self, _id: Text, student: Student) {
    @identity.add_unique(student.contact.identity())
    @name.add(plain_name(student.contact.name))
    if student.account_id is some(account_id) { @account.add_unique(account_id) }
  }
}

// `asked` has the ids of the obstacles that the form showed.
pub data Reply { answers: Answers, asked: List<Text>, author_id: Text, at: Moment }

// Whether a reply says anything about an obstacle, one way or the other.
pub fn Reply.covers(self, obstacle_id: Text) -> Bool {
  @asked.has(obstacle_id) or @answers.ticked.has(obstacle_id)
}

// `pause` is how long the student is then left alone. With none, they aren't called again.
pub table CallOutcome | pause: Duration? {
  calling             | 20m
  no_answer           | 2h
  link_sent           | 72h
  wrong_number        | none
  declined            | none
}

// The latest try that staff made at reaching a student.
pub data Attempt { outcome: CallOutcome, caller_id: Text, at: Moment }

pub fn Attempt.is_due_again(self, now: Moment) -> Bool {
  @outcome.pause is some(pause) and now >= @at + pause
}

pub type State {
  pub names: store.Table<Text, UserName> = store.Table(),  // by account id

  // By account id, as given on joining.
  pub phones: store.Table<Text, Phone, store.InMemory, PhoneIndexes> = store.Table(),

  pub obstacles: store.Table<Text, Obstacle, store.InMemory, ObstacleIndexes> = store.Table(),
  pub students: store.Table<Text, Student, store.InMemory, StudentIndexes> = store.Table(),
  pub attempts: store.Table<Text, Attempt> = store.Table(),  // by student id

  // Only access.stet can look inside a reply. Those that students enter have a table of their own,
  // which nobody else may write to.
  pub own_replies: store.Table<Text, Private<Reply>> = store.Table(),    // by account id
  pub phone_replies: store.Table<Text, Private<Reply>> = store.Table(),  // by student id

  // When the student who is matched to an entry deleted their reply, for as long as that stands.
  pub deletions: store.Table<Text, Moment> = store.Table(),  // by student id

  pub budget: Amount = 0,
}

pub State is store.Tables

pub const database = saved_state.Database<State>.new()

// Users sign in with an email address that they've shown is theirs. Their session is in a cookie.
pub const store_options: saved_state.Options = saved_state.Options {
  members: members.Options {
    token_transport: :cookie,
    names: :confirmed_emails,
    // This lets a director who leaves be removed by another.
    top_role: Role.director.rank(),
  },
}

pub State is saved_state.Stored {
  keeps_members = true
  keeps_jobs = true
  staff_role = Role.volunteer.rank()  // The lowest rank for an export that takes `Staff`.

  // This runs after every change, whichever mutation, job or sign-up made it. If a rule is broken,
  // nothing is saved.
  fn rules(before: State, after: State, edit tx: saved_state.Tx) {
    State {
      names,
      phones: own_phones,
      obstacles,
      students,
      attempts,
      own_replies,
      phone_replies,
      deletions,
      budget,
    } = after

    is_staff = tx.role >= Role.volunteer.rank()
    is_director = tx.role >= Role.director.rank()

    only_own_name = names.all_changes(before.names, (member_id, _, _) => member_id == tx.user_id)
    kept_names = tx.keeps_rule("only staff can set someone else's name", only_own_name or is_staff)
    proved require kept_names

    only_own_phone = own_phones.all_changes(before.phones, (id, _, _) => id == tx.user_id)
    kept_phones = tx.keeps_rule("only its owner sets an account's phone number", only_own_phone)
    proved require kept_phones

    same_obstacles = obstacles.all_changes(before.obstacles, (_, _, _) => false)
    kept_obstacles =
      tx.keeps_rule("only the director changes the obstacles", is_director or same_obstacles)
    proved require kept_obstacles

    none_deleted = obstacles.all_changes(before.obstacles, (_, _, obstacle) => obstacle is not none)
    kept_none_deleted = tx.keeps_rule("an obstacle is never deleted", none_deleted)
    proved require kept_none_deleted

    kept_budget =
      tx.keeps_rule("only the director sets the budget", is_director or budget == before.budget)
    proved require kept_budget

    within_limit = after.asked_count() <= max(max_obstacles, before.asked_count())
    kept_limit = tx.keeps_rule("the survey never grows past ten obstacles", within_limit)
    proved require kept_limit

    may_change_list = students.all_changes(before.students, (_, _, student) => {
      is_director or (is_staff and student is not none)
    })

    kept_list = tx.keeps_rule(
      "only staff keep the list, and only the director removes from it",
      may_change_list,
    )
    proved require kept_list

    // The one exception is an unused link, whose account is deleted as another takes its place.
    matches_stay = students.all_changes(before.students, (_, earlier, student) => {
      account_id = earlier?.account_id else return true
      is_replaced = student?.account_id is not none and not names.has(account_id)
      is_director or student?.account_id == account_id or is_replaced
    })

    kept_matches = tx.keeps_rule("only the director undoes a match", matches_stay)
    proved require kept_matches

    // A proof can't follow what the library does to accounts, so this half is only guarded.
    none_cut_off = students.all_changes(before.students, (_, earlier, student) => {
      account_id = earlier?.account_id else return true
      is_director or student?.account_id == account_id or tx.members.get(account_id) is none
    })

    tx.guard_rule("only the director cuts off an account that still exists", none_cut_off)

    // Otherwise undoing a wrong match would leave something of the wrong person behind.
    contacts_stay = students.all_changes(before.students, (_, earlier, student) => {
      (was, now) = (earlier else return true, student else return true)
      was.account_id == now.account_id or was.contact == now.contact
    })

    kept_contacts = tx.keeps_rule("a match leaves an entry's name and number alone", contacts_stay)
    proved require kept_contacts

    // An earlier release may have saved twins, so this can't be an invariant.
    no_new_twins = students.all_changes(before.students, (id, _, student) => {
      not twins.has_new_twin(after, before, id, student else return true)
    })

    kept_twins = tx.keeps_rule("no entry is given another's name and number", no_new_twins)
    proved require kept_twins

    outcomes_stay = students.all_changes(before.students, (id, earlier, student) => {
      is_undone =
        earlier?.account_id is not none and student is some(now) and now.account_id is none
      not is_undone or attempts.get(id) == before.attempts.get(id)
    })

    kept_outcomes = tx.keeps_rule("undoing a match leaves what staff noted alone", outcomes_stay)
    proved require kept_outcomes

    // Whatever an account wrote there would outlast its match.
    own_attempts = attempts.all_changes(before.attempts, (_, _, attempt) => {
      is_staff and (attempt is none or attempt?.caller_id == tx.user_id)
    })

    kept_attempts = tx.keeps_rule("only staff note an outcome, in their own name", own_attempts)
    proved require kept_attempts

    // Noting another outcome by hand is how a volunteer corrects a slip.
    stays_skipped = attempts.all_changes(before.attempts, (id, earlier, attempt) => {
      if earlier?.outcome is not some(:declined | :wrong_number) { return true }
      if attempt is some(next) {
        return next.outcome is :no_answer | :wrong_number | :declined
      }

      student = students.get(id) else return true
      earlier?.outcome == :wrong_number
        and before.students.get(id) is some(listed)
        and phones.digits(student.contact.phone) != phones.digits(listed.contact.phone)
    })

    kept_skipped = tx.keeps_rule(
      "a refusal or a wrong number stands until a call's outcome or the number is corrected",
      stays_skipped,
    )
    proved require kept_skipped

    only_own_reply = own_replies.all_changes(before.own_replies, (id, _, _) => id == tx.user_id)
    kept_own_replies =
      tx.keeps_rule("only a student can enter, change or delete their own reply", only_own_reply)
    proved require kept_own_replies

    // Changing the entry could cut it off from the reply, which would be as good as overwriting it.
    spares_own_entries = students.all_old_rows(
      before.students,
      student => is_director or not before.has_replied(student),
    )
    kept_entries = tx.keeps_rule(
      "only the director changes the entry of a student who replied",
      spares_own_entries,
    )
    proved require kept_entries

    may_record = phone_replies.all_changes(before.phone_replies, (id, _, reply) => {
      student = before.students.get(id) else return false
      if reply is none {
        is_staff or (student.account_id == tx.user_id and deletions.has(id))
      } else {
        is_staff and not before.has_replied(student)
      }
    })

    kept_phone_replies =
      tx.keeps_rule("only staff record a call, and never over a student's own reply", may_record)
    proved require kept_phone_replies

    is_withdrawn = own_replies.all_changes(before.own_replies, (account_id, _, reply) => {
      student_id = after.entry_of(account_id) else return true
      reply is not none or deletions.has(student_id)
    })

    kept_withdrawn = tx.keeps_rule("a student's deletion is noted on their entry", is_withdrawn)
    proved require kept_withdrawn

    deletions_stand = deletions.all_changes(before.deletions, (id, _, deletion) => {
      if deletion is not none { return before.entry_of(tx.user_id) == id }
      student = students.get(id) else return is_director
      after.has_replied(student) or (is_director and student.account_id is none)
    })

    kept_deletions = tx.keeps_rule(
      "a deletion is the student's, and stands until they reply or the director undoes the match",
      deletions_stand,
    )
    proved require kept_deletions

    // Handing a student out notes an outcome too, so this also covers the queue.
    left_alone = attempts.all_changes(before.attempts, (id, _, attempt) => {
      attempt is none or not deletions.has(id)
    })

    kept_left_alone = tx.keeps_rule("no outcome is noted over a deletion", left_alone)
    proved require kept_left_alone

    nothing_left = students.all_changes(before.students, (id, _, student) => {
      student is not none or not (phone_replies.has(id) or attempts.has(id))
    })

    kept_nothing_left = tx.keeps_rule("a removed student's calls are deleted too", nothing_left)
    proved require kept_nothing_left

    // `invariants` guards this. Here it's proved that no mutation ever runs into that guard.
    if not tx.skips_proof {
      proved require if before.is_valid() { after.is_valid() }
    }
  }

  // These run after every change too, and a new release tests them on the rows that it starts with.
  fn invariants(before: State, after: State, edit checks: saved_state.Checks) {
    State { students, own_replies, phone_replies, deletions, .. } = after

    // Otherwise one reply would count for two entries.
    one_entry_each = students.all_changes(before.students, (_, earlier, student) => {
      account_id = student?.account_id else return true
      earlier?.account_id == account_id or students.count_by(it => it.account, account_id) <= 1
    })

    kept_one_entry_each = checks.keeps_rule("an account has at most one entry", one_entry_each)
    proved require kept_one_entry_each

    // A reply that was saved under another id would be hidden from its student.
    are_owned = own_replies.all_changes(
      before.own_replies,
      (id, _, reply) => reply is none or reply?.owner == id,
    )
      and phone_replies.all_changes(
        before.phone_replies,
        (id, _, reply) => reply is none or reply?.owner == id,
      )
    kept_owners = checks.keeps_rule("a reply is saved under its owner", are_owned)
    proved require kept_owners

    checks.guard_rule("the survey has at most ten obstacles", after.asked_count() <= max_obstacles)

    are_respected = deletions.all_changes(
      before.deletions,
      (id, _, _) => after.respects_deletion(id),
    )
      and students.all_changes(before.students, (id, _, _) => after.respects_deletion(id))
      and phone_replies.all_changes(before.phone_replies, (id, _, _) => after.respects_deletion(id))
      and own_replies.all_changes(before.own_replies, (account_id, _, _) => {
        after.respects_deletion(after.entry_of(account_id) else return true)
      })

    checks.guard_rule("an entry with a deletion is matched, and has no answers", are_respected)
    proved require if before.is_valid() and checks.have_passed() { after.is_valid() }
  }
}

fn State.respects_deletion(self, student_id: Str) -> Bool {
  if not @deletions.has(student_id) { return true }
  student = @students.get(student_id) else return false
  student.account_id is not none
    and not @has_replied(student)
    and not @phone_replies.has(student_id)
}

// What's true of the saved rows at all times.
pub spec fn State.is_valid(self) -> Bool {
  every id: Text { @respects_deletion(id) }
}

pub proof fn new_state_is_valid() { claim State {}.is_valid() }

// How many obstacles the survey asks about.
pub fn State.asked_count(self) -> Int { @obstacles.count_by(it => it.is_asked, true) }

// Whether a student has entered a reply themselves.
pub fn State.has_replied(self, student: Student) -> Bool {
  // The rules and the mutations both call this, so only this claim would notice a mistake in it.
  claim result == (student.account_id is some(id) and @own_replies.row(id) is not none)

  student.account_id is some(account_id) and @own_replies.has(account_id)
}

// The number that an entry's account joined with, if it gave one.
pub fn State.account_phone(self, student: Student) -> Phone? {
  phone = try @phones.get(try student.account_id)
  if phone.is_blank() { none } else { phone }
}

// An entry whose number is missing or marked wrong borrows its account's, for as long as they're
// matched.
pub fn State.how_to_reach(self, id: Str, student: Student) -> Contact {
  spec is_marked = @attempts.row(id)?.outcome == :wrong_number
  claim result.name == student.contact.name
  claim student.contact.phone.is_blank() or is_marked or result == student.contact

  // The harm to avoid is sending staff to a wrong number when the student has given their own.
  claim if is_marked
      and student.account_id is some(account_id)
      and @phones.row(account_id) is some(phone) {
    phone.is_blank() or result.phone == phone
  }

  is_unreachable = student.contact.phone.is_blank() or @attempts.get(id)?.outcome == :wrong_number
  if is_unreachable and @account_phone(student) is some(phone) {
    return Contact { ..student.contact, phone }
  }

  student.contact
}

// The id of the entry that an account has been matched to.
pub fn State.entry_of(self, account_id: Str) -> Text? {
  claim if result is some(id) {
    @students.row(id)?.account_id == account_id
  } else {
    every id: Text { @students.row(id)?.account_id != account_id }
  }

  @students.find(it => it.account, account_id)?.0
}

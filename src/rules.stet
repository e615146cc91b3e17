// The rules that the saved rows follow, by subject. A subject's `rules` say how its rows may
// change, and its `invariants` say what's always true of them.
part of state

pub State is saved_state.Stored {
  keeps_members = true
  keeps_jobs = true
  staff_role = Role.volunteer.rank()  // The lowest rank for an export that takes `Staff`.

  // This runs after every change, whichever mutation, job or sign-up made it. If a rule is broken,
  // nothing is saved.
  fn rules(before: State, after: State, edit tx: Tx) {
    // A new table won't compile until it's listed here, as a reminder to give it rules.
    State {
      names: _,
      phones: _,
      obstacles: _,
      students: _,
      attempts: _,
      own_replies: _,
      phone_replies: _,
      deletions: _,
      budget: _,
    } = after

    account_rules(before, after, edit tx)
    survey_rules(before, after, edit tx)
    list_rules(before, after, edit tx)
    match_rules(before, after, edit tx)
    outcome_rules(before, after, edit tx)
    reply_rules(before, after, edit tx)
    deletion_rules(before, after, edit tx)

    // `invariants` guards this. Here it's proved that no mutation ever runs into that guard.
    if not tx.skips_proof {
      proved require if before.is_valid() { after.is_valid() }
    }
  }

  // These run after every change too, and a new release tests them on the rows that it starts with.
  fn invariants(before: State, after: State, edit checks: Checks) {
    match_invariants(before, after, edit checks)
    reply_invariants(before, after, edit checks)
    survey_invariants(after, edit checks)
    deletion_invariants(before, after, edit checks)
    proved require if before.is_valid() and checks.have_passed() { after.is_valid() }
  }
}

fn is_staff(tx: Tx) -> Bool { tx.role >= Role.volunteer.rank() }
fn is_director(tx: Tx) -> Bool { tx.role >= Role.director.rank() }

// ## Accounts

fn account_rules(before: State, after: State, edit tx: Tx) {
  only_own_name =
    after.names.all_changes(before.names, (member_id, _, _) => member_id == tx.user_id)
  kept_names =
    tx.keeps_rule("only staff can set someone else's name", only_own_name or is_staff(tx))
  proved require kept_names

  only_own_phone = after.phones.all_changes(before.phones, (id, _, _) => id == tx.user_id)
  kept_phones = tx.keeps_rule("only its owner sets an account's phone number", only_own_phone)
  proved require kept_phones
}

// ## The survey and its budget

fn survey_rules(before: State, after: State, edit tx: Tx) {
  same_obstacles = after.obstacles.all_changes(before.obstacles, (_, _, _) => false)
  kept_obstacles =
    tx.keeps_rule("only the director changes the obstacles", is_director(tx) or same_obstacles)
  proved require kept_obstacles

  none_deleted =
    after.obstacles.all_changes(before.obstacles, (_, _, obstacle) => obstacle is not none)
  kept_none_deleted = tx.keeps_rule("an obstacle is never deleted", none_deleted)
  proved require kept_none_deleted

  within_limit = after.asked_count() <= max(max_obstacles, before.asked_count())
  kept_limit = tx.keeps_rule("the survey never grows past ten obstacles", within_limit)
  proved require kept_limit

  kept_budget = tx.keeps_rule(
    "only the director sets the budget",
    is_director(tx) or after.budget == before.budget,
  )
  proved require kept_budget
}

fn survey_invariants(after: State, edit checks: Checks) {
  checks.guard_rule("the survey has at most ten obstacles", after.asked_count() <= max_obstacles)
}

// ## The list

fn list_rules(before: State, after: State, edit tx: Tx) {
  may_change_list = after.students.all_changes(before.students, (_, _, student) => {
    is_director(tx) or (is_staff(tx) and student is not none)
  })

  kept_list = tx.keeps_rule(
    "only staff keep the list, and only the director removes from it",
    may_change_list,
  )
  proved require kept_list

  // Changing the entry could cut it off from the reply, which would be as good as overwriting it.
  spares_own_entries = after.students.all_old_rows(
    before.students,
    student => is_director(tx) or not before.has_replied(student),
  )
  kept_entries = tx.keeps_rule(
    "only the director changes the entry of a student who replied",
    spares_own_entries,
  )
  proved require kept_entries

  // An earlier release may have saved twins, so this can't be an invariant.
  no_new_twins = after.students.all_changes(before.students, (id, _, student) => {
    not twins.has_new_twin(after, before, id, student else return true)
  })

  kept_twins = tx.keeps_rule("no entry is given another's name and number", no_new_twins)
  proved require kept_twins

  nothing_left = after.students.all_changes(before.students, (id, _, student) => {
    student is not none or not (after.phone_replies.has(id) or after.attempts.has(id))
  })

  kept_nothing_left = tx.keeps_rule("a removed student's calls are deleted too", nothing_left)
  proved require kept_nothing_left
}

// ## Matches

fn match_rules(before: State, after: State, edit tx: Tx) {
  // The one exception is an unused link, whose account is deleted as another takes its place.
  matches_stay = after.students.all_changes(before.students, (_, earlier, student) => {
    account_id = earlier?.account_id else return true
    is_replaced = student?.account_id is not none and not after.names.has(account_id)
    is_director(tx) or student?.account_id == account_id or is_replaced
  })

  kept_matches = tx.keeps_rule("only the director undoes a match", matches_stay)
  proved require kept_matches

  // A proof can't follow what the library does to accounts, so this half is only guarded.
  none_cut_off = after.students.all_changes(before.students, (_, earlier, student) => {
    account_id = earlier?.account_id else return true
    is_director(tx) or student?.account_id == account_id or tx.members.get(account_id) is none
  })

  tx.guard_rule("only the director cuts off an account that still exists", none_cut_off)

  // Otherwise undoing a wrong match would leave something of the wrong person behind.
  contacts_stay = after.students.all_changes(before.students, (_, earlier, student) => {
    (was, now) = (earlier else return true, student else return true)
    was.account_id == now.account_id or was.contact == now.contact
  })

  kept_contacts = tx.keeps_rule("a match leaves an entry's name and number alone", contacts_stay)
  proved require kept_contacts

  outcomes_stay = after.students.all_changes(before.students, (id, earlier, student) => {
    is_undone = earlier?.account_id is not none and student is some(now) and now.account_id is none
    not is_undone or after.attempts.get(id) == before.attempts.get(id)
  })

  kept_outcomes = tx.keeps_rule("undoing a match leaves what staff noted alone", outcomes_stay)
  proved require kept_outcomes
}

fn match_invariants(before: State, after: State, edit checks: Checks) {
  // Otherwise one reply would count for two entries.
  one_entry_each = after.students.all_changes(before.students, (_, earlier, student) => {
    account_id = student?.account_id else return true
    earlier?.account_id == account_id or after.students.count_by(it => it.account, account_id) <= 1
  })

  kept_one_entry_each = checks.keeps_rule("an account has at most one entry", one_entry_each)
  proved require kept_one_entry_each
}

// ## Calls' outcomes

fn outcome_rules(before: State, after: State, edit tx: Tx) {
  // Whatever an account wrote there would outlast its match.
  own_attempts = after.attempts.all_changes(before.attempts, (_, _, attempt) => {
    is_staff(tx) and (attempt is none or attempt?.caller_id == tx.user_id)
  })

  kept_attempts = tx.keeps_rule("only staff note an outcome, in their own name", own_attempts)
  proved require kept_attempts

  // Noting another outcome by hand is how a volunteer corrects a slip.
  stays_skipped = after.attempts.all_changes(before.attempts, (id, earlier, attempt) => {
    if earlier?.outcome is not some(:declined | :wrong_number) { return true }
    if attempt is some(next) {
      return next.outcome is :no_answer | :wrong_number | :declined
    }

    student = after.students.get(id) else return true
    earlier?.outcome == :wrong_number
      and before.students.get(id) is some(listed)
      and phones.digits(student.contact.phone) != phones.digits(listed.contact.phone)
  })

  kept_skipped = tx.keeps_rule(
    "a refusal or a wrong number stands until a call's outcome or the number is corrected",
    stays_skipped,
  )
  proved require kept_skipped
}

// ## Replies

fn reply_rules(before: State, after: State, edit tx: Tx) {
  only_own_reply = after.own_replies.all_changes(before.own_replies, (id, _, _) => id == tx.user_id)
  kept_own_replies =
    tx.keeps_rule("only a student can enter, change or delete their own reply", only_own_reply)
  proved require kept_own_replies

  may_record = after.phone_replies.all_changes(before.phone_replies, (id, _, reply) => {
    student = before.students.get(id) else return false
    if reply is none {
      is_staff(tx) or goes_with_deletion(after, tx, id, student)
    } else {
      is_staff(tx) and not before.has_replied(student)
    }
  })

  kept_phone_replies =
    tx.keeps_rule("only staff record a call, and never over a student's own reply", may_record)
  proved require kept_phone_replies
}

fn reply_invariants(before: State, after: State, edit checks: Checks) {
  // A reply that was saved under another id would be hidden from its student.
  are_owned = are_under_owners(before.own_replies, after.own_replies)
    and are_under_owners(before.phone_replies, after.phone_replies)
  kept_owners = checks.keeps_rule("a reply is saved under its owner", are_owned)
  proved require kept_owners
}

fn are_under_owners(
  before: store.Table<Text, Private<Reply>>,
  after: store.Table<Text, Private<Reply>>,
) -> Bool {
  after.all_changes(before, (id, _, reply) => reply is none or reply?.owner == id)
}

// ## Deletions

fn deletion_rules(before: State, after: State, edit tx: Tx) {
  is_withdrawn = after.own_replies.all_changes(before.own_replies, (account_id, _, reply) => {
    student_id = after.entry_of(account_id) else return true
    reply is not none or after.deletions.has(student_id)
  })

  kept_withdrawn = tx.keeps_rule("a student's deletion is noted on their entry", is_withdrawn)
  proved require kept_withdrawn

  deletions_stand = after.deletions.all_changes(before.deletions, (id, _, deletion) => {
    if deletion is not none { return before.entry_of(tx.user_id) == id }
    student = after.students.get(id) else return is_director(tx)
    after.has_replied(student) or (is_director(tx) and student.account_id is none)
  })

  kept_deletions = tx.keeps_rule(
    "a deletion is the student's, and stands until they reply or the director undoes the match",
    deletions_stand,
  )
  proved require kept_deletions

  // Handing a student out notes an outcome too, so this also covers the queue.
  left_alone = after.attempts.all_changes(before.attempts, (id, _, attempt) => {
    attempt is none or not after.deletions.has(id)
  })

  kept_left_alone = tx.keeps_rule("no outcome is noted over a deletion", left_alone)
  proved require kept_left_alone
}

// The one change that a student may make to a call is to delete their own, as part of a deletion.
fn goes_with_deletion(after: State, tx: Tx, student_id: Str, student: Student) -> Bool {
  student.account_id == tx.user_id and after.deletions.has(student_id)
}

// It's inline so that a proof can get from this guard to `is_valid`, for the rows at a start.
inline fn deletion_invariants(before: State, after: State, edit checks: Checks) {
  State { students, own_replies, phone_replies, deletions, .. } = after
  are_respected = deletions.all_changes(before.deletions, (id, _, _) => after.respects_deletion(id))
    and students.all_changes(before.students, (id, _, _) => after.respects_deletion(id))
    and phone_replies.all_changes(before.phone_replies, (id, _, _) => after.respects_deletion(id))
    and own_replies.all_changes(before.own_replies, (account_id, _, _) => {
      after.respects_deletion(after.entry_of(account_id) else return true)
    })

  checks.guard_rule("an entry with a deletion is matched, and has no answers", are_respected)
}

fn State.respects_deletion(self, student_id: Str) -> Bool {
  if not @deletions.has(student_id) { return true }
  student = @students.get(student_id) else return false
  student.account_id is not none
    and not @has_replied(student)
    and not @phone_replies.has(student_id)
}

// What's true of the saved rows at all times.
pub spec fn State.is_valid(self) -> Bool {
  every id: Text { @respects_deletion(id) }
}

pub proof fn new_state_is_valid() { claim State {}.is_valid() }

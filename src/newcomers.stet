// A newcomer has made an account and replied, but isn't yet matched to an entry on the school's
// list. Until they are, their reply doesn't count.
import calls
import server/backend { Staff, Tx }
import server/members
import ./access
import ./look_alikes { Entry, are_alike }
import ./state { database, Contact, State, Student }
import ./student_links
import ./students
import ./twins

// An entry that has no account yet, or only an unused link.
pub data Unmatched { key id: Text, contact: Contact }

// `likely` has their look-alikes. `is_listed` says that they'd have a twin, so they can't be added.
pub data Newcomer { key account_id: Text, contact: Contact, likely: List<Entry>, is_listed: Bool }

pub data Matching { newcomers: List<Newcomer>, unmatched: List<Unmatched> }

export query count(_: Staff) -> Int { waiting_ids(database.state(), database.members()).size }

export query list(_: Staff) -> Matching {
  (db, accounts) = (database.state(), database.members())
  entries = db.students.all().to_list().map(((id, student)) => Entry {
    id,
    contact: db.how_to_reach(id, student),
    has_account: not student_links.is_unclaimed(accounts, student),
  })

  index = look_alikes.Index(entries)
  newcomers = waiting_ids(db, accounts).map(account_id => {
    contact = contact_of(db, account_id)
    Newcomer {
      account_id,
      likely: index.look_alikes_of(contact),
      is_listed: twins.is_listed(db, Student { contact, account_id }),
      contact,
    }
  })

  unmatched =
    entries.filter(it => not it.has_account).map(it => Unmatched { id: it.id, contact: it.contact })
  Matching { newcomers, unmatched }
}

export mutation match_to(
  staff: Staff,
  edit db: State,
  edit tx: Tx,
  account_id: Text,
  student_id: Text,
) {
  check_waiting(db, tx, account_id)
  student = students.find(db, student_id)
  student_links.make_room(edit db, edit tx, staff, student_id, student)
  student_links.give_account(edit db, student_id, student, account_id)
}

// `shown` has the ids of the entries that the volunteer was asked about, and took for other people.
export mutation add_to_list(
  _: Staff,
  edit db: State,
  edit tx: Tx,
  account_id: Text,
  shown: List<Text>,
) {
  // Nobody is added past a look-alike that wasn't shown.
  claim if succeeds {
    every id: Text {
      if (old db).students.row(id) is some(student)
          and are_alike((old db).how_to_reach(id, student), contact_of(old db, account_id)) {
        shown.has(id)
      }
    }
  }

  check_waiting(db, tx, account_id)
  student = Student { contact: contact_of(db, account_id), account_id }
  twins.check_addition(db, student)
  look_alikes.check_all_shown(db, student.contact, shown)
  db.students.insert(tx.new_id(), student)
}

// The entry goes back to what staff noted for it, and to its call unless the account deleted that.
export mutation undo_match(
  _: Staff,
  edit db: State,
  edit tx: Tx,
  account_id: Text,
  student_id: Text,
) {
  access.check_director(tx.role)
  student = students.find(db, student_id)
  if student.account_id != account_id { fail calls.invalid("That match has already been undone.") }
  db.students.put(student_id, Student { ..student, account_id: none })
  db.deletions.remove(student_id)
}

fn is_waiting(db: State, accounts: members.Members, account_id: Str) -> Bool {
  db.own_replies.has(account_id)
    and db.entry_of(account_id) is none
    and accounts.get(account_id)?.disabled == false
}

fn waiting_ids(db: State, accounts: members.Members) -> List<Text> {
  db.own_replies.all().keys().filter(id => is_waiting(db, accounts, id))
}

fn check_waiting(db: State, tx: Tx, account_id: Str) {
  if not is_waiting(db, tx.members, account_id) {
    fail calls.invalid("That person is no longer waiting to be matched.")
  }
}

fn contact_of(db: State, account_id: Str) -> Contact {
  name = db.names.get(account_id) else panic("every account has a name")
  Contact { name, phone: db.phones.get(account_id) else "" }
}

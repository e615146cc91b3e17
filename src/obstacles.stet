// The obstacles that the survey asks about, and what it would cost to remove each. All of this is
// the director's.
import calls { Edit }
import unicode
import server/backend { Staff, Tx }
import ../share/survey { Amount, max_obstacles }
import ./access
import ./prices { GroupSize, Price }
import ./roles { Role }
import ./state { Label, Obstacle, State }

pub data Details {
  name: Label,
  remedy: Label,
  cost: Amount?,  // The fixed cost.
  group_cost: Amount? = none,
  group_size: GroupSize? = none,
}

pub data Listed { key id: Text, details: Details, price: Price?, is_asked: Bool }

fn Details.new(saved: Obstacle) -> Details {
  Obstacle { name, remedy, cost, group_cost, group_size, .. } = saved
  Details { name, remedy, cost, group_cost, group_size }
}

fn Details.to_obstacle(self, is_asked: Bool) -> Obstacle {
  Details { name, remedy, cost, group_cost, group_size } = self
  Obstacle { name, remedy, cost, group_cost, group_size, is_asked }
}

spec fn is_saved_as(sent: Details, saved: Obstacle) -> Bool {
  saved.name == sent.name
    and saved.remedy == sent.remedy
    and saved.cost == sent.cost
    and saved.group_cost == sent.group_cost
    and saved.group_size == sent.group_size
}

export query list(staff: Staff, db: State) -> List<Listed> {
  claim succeeds == (staff.role >= Role.director.rank())

  access.check_director(staff.role)
  db.obstacles.all().map(row => Listed {
    id: row.key(),
    details: Details(row.value()),
    price: row.value().price(),
    is_asked: row.value().is_asked,
  })
}

export mutation add(_: Staff, edit db: State, edit tx: Tx, details: Details) -> Text {
  claim if succeeds {
    db.obstacles.row(result) is some(saved) and saved.is_asked and is_saved_as(details, saved)
  }

  access.check_director(tx.role)
  id = tx.new_id()
  check_room(db)
  check_name_is_free(db, id, details.name)
  db.obstacles.insert(id, details.to_obstacle(is_asked: true))
  id
}

export mutation update(
  _: Staff,
  edit db: State,
  edit tx: Tx,
  id: Text,
  change: Edit<Details>,
) -> Details {
  claim if succeeds {
    (old db).obstacles.row(id) is some(earlier)
      and db.obstacles.row(id) is some(saved)
      and is_saved_as(change.over(Details(earlier)), saved)
      and saved.is_asked == earlier.is_asked
      and db.obstacles.differs_only_at((old db).obstacles, id)
  }

  access.check_director(tx.role)
  saved = find(db, id)
  details = change.over(Details(saved))
  check_name_is_free(db, id, details.name)
  db.obstacles.put(id, details.to_obstacle(saved.is_asked))
  details
}

// Takes an obstacle off the survey, or puts it back.
export mutation set_asked(_: Staff, edit db: State, edit tx: Tx, id: Text, is_asked: Bool) {
  // It keeps its price meanwhile.
  claim if succeeds {
    (old db).obstacles.row(id) is some(earlier)
      and db.obstacles.row(id) == Obstacle { ..earlier, is_asked }
      and db.obstacles.differs_only_at((old db).obstacles, id)
  }

  access.check_director(tx.role)
  saved = find(db, id)
  if is_asked and not saved.is_asked { check_room(db) }
  db.obstacles.put(id, Obstacle { ..saved, is_asked })
}

fn find(db: State, id: Str) -> Obstacle {
  db.obstacles.get(id) else fail calls.not_found("There's no such obstacle.")
}

fn check_room(db: State) {
  if db.asked_count() >= max_obstacles {
    fail calls.invalid("The survey already has ten obstacles. Take one off first.")
  }
}

fn check_name_is_free(db: State, id: Str, name: Str) {
  if db.obstacles.find(it => it.name, unicode.name_key(name)) is some((holder, _))
      and holder != id {
    fail calls.invalid("There's already an obstacle with that name.", field: "name")
  }
}

// Common obstacles, so that a new survey doesn't start from a blank page.
import icons { Icon }
import messages
import ../../src/obstacles { Details, Listed }

table Say         | text: Literal? {
  heading         | `Common obstacles`
  fare            | `The bus fare`
  fare_remedy     | `Give out bus passes`
  children        | `Nobody to look after my children`
  children_remedy | `Open a children's room`
  start           | `Classes start before I leave work`
  start_remedy    | `Start classes later`
  safety          | `The way home isn't safe`
  safety_remedy   | `Run a van home after class`
  meal            | `No time to eat before class`
  meal_remedy     | `Serve dinner at school`
  behind          | `I've fallen too far behind`
  behind_remedy   | `Offer catch-up lessons`
  books           | `The cost of books and supplies`
  books_remedy    | `Give out school kits`
}

Say is translated

fn common_obstacles() -> List<Details> {
  [
    suggestion(:fare, :fare_remedy),
    suggestion(:children, :children_remedy),
    suggestion(:start, :start_remedy),
    suggestion(:safety, :safety_remedy),
    suggestion(:meal, :meal_remedy),
    suggestion(:behind, :behind_remedy),
    suggestion(:books, :books_remedy),
  ]
}

fn suggestion(name: Say, remedy: Say) -> Details {
  Details { name: say(name), remedy: say(remedy), cost: none }
}

pub view Suggestions(used: [Listed], on.pick: Details) {
  live unused =
    common_obstacles().filter(common => not used.any(it => it.details.name == common.name))

  if not @unused.is_empty() {
    <section class="suggestions">
      <h2>{say(:heading)}</h2>
      <div class="row">
        for details in @unused key details.name {
          <button on.click={on.pick(details)}><Icon name={icons.plus}/>{details.name}</button>
        }
      </div>
    </section>
  }
}

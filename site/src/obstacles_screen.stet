// Where the director lists the obstacles, and puts a cost on removing each.
import icons { Icon }
import messages
import widgets/dialog
import ../../share/survey { max_obstacles }
import ../../src/obstacles { Details, Listed }
import ./layout { Shell }
import ./obstacle_forms { EditObstacleDialog, NewObstacleDialog }
import ./price_words { price_in_words }
import ./suggestions { Suggestions }

table Say                        | text: Literal? {
  title                          | `Obstacles`
  summary(count: Int, most: Int) | `{count} of {most} on the survey. Students and volunteers never see the costs.`
  add                            | `Add an obstacle`
  no_obstacles                   | `The survey opens as soon as it has an obstacle. Add them all before you start calling.`
  no_cost                        | `No cost yet`
  edit_one(name: Text)           | `Edit {name}`
  take_off(name: Text)           | `Take {name} off the survey`
  take_off_detail                | `Anyone who has ticked it still won't count as able to return. If the school has already solved it, set its costs to zero instead.`
  take_it_off                    | `Take it off`
  taken_off                      | `Taken off the survey`
  put_one_back(name: Text)       | `Put {name} back`
  put_back                       | `Put back`
}

Say is translated

view ObstaclesScreen() at "/obstacles" in Shell {
  live all = await Server.obstacles.list()
  live asked = @all.filter(it => it.is_asked)
  live taken_off = @all.filter(it => not it.is_asked)
  live has_room = @asked.size < max_obstacles
  var is_adding = false
  var suggestion: Details? = none

  fn start_adding(details: Details?) {
    @suggestion = details
    @is_adding = true
  }

  <title>{say(:title)}</title>
  <main class="flow">
    <header>
      <hgroup>
        <h1>{say(:title)}</h1>
        <p>{say(:summary(@asked.size, max_obstacles))}</p>
      </hgroup>
      <button class="primary" disabled={not @has_room} on.click={start_adding(none)}>
        <Icon name={icons.plus}/>{say(:add)}
      </button>
    </header>
    if @asked.is_empty() { <p class="empty">{say(:no_obstacles)}</p> }
    <ul class="list obstacles">
      for obstacle in @asked { <ObstacleRow obstacle={obstacle}/> }
    </ul>
    if @has_room { <Suggestions used={@all} on.pick={start_adding(value)}/> }
    if not @taken_off.is_empty() { <TakenOff taken_off={@taken_off}/> }
    if @is_adding {
      <NewObstacleDialog suggestion={@suggestion} on.close={@is_adding = false}/>
    }
  </main>
}

view ObstacleRow(obstacle: Listed) {
  live details = obstacle.details
  var is_editing = false

  <li tabindex="-1">
    <div><strong>{@details.name}</strong><small>{@details.remedy}</small></div>
    if obstacle.price is some(price) {
      <span class="cost number">{price_in_words(price)}</span>
    } else {
      <span class="cost badge warning">{say(:no_cost)}</span>
    }
    <span class="buttons">
      <button
        class="ghost icon"
        aria-label={say(:edit_one(@details.name))}
        on.click={@is_editing = true}
      >
        <Icon name={icons.pencil}/>
      </button>
      <button
        class="ghost icon"
        aria-label={say(:take_off(@details.name))}
        on.click={
          question = "{say(:take_off(@details.name))}?"
          if await dialog.confirm(
            question,
            detail: say(:take_off_detail),
            accept: say(:take_it_off),
          ) {
            await Server.obstacles.set_asked(obstacle.id, false)
          }
        }
      >
        <Icon name={icons.archive}/>
      </button>
    </span>
    if @is_editing {
      <EditObstacleDialog obstacle={obstacle} on.close={@is_editing = false}/>
    }
  </li>
}

view TakenOff(taken_off: [Listed]) {
  <section>
    <h2>{say(:taken_off)}</h2>
    <ul class="list">
      for obstacle in taken_off {
        <li>
          <div class="muted">{obstacle.details.name}</div>
          <button
            class="small"
            aria-label={say(:put_one_back(obstacle.details.name))}
            on.click={await Server.obstacles.set_asked(obstacle.id, true)}
          >
            {say(:put_back)}
          </button>
        </li>
      }
    </ul>
  </section>
}

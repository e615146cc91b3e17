// Where the director lists the obstacles, and puts a cost on removing each.
import icons { Icon }
import messages
import ../../share/survey { max_obstacles }
import ../../src/obstacles { Listed }
import ./layout { Shell }
import ./obstacle_forms { NewObstacleDialog }
import ./parts { reais }

table Say                        | text: Literal? {
  title                          | `Obstacles`
  summary(count: Int, most: Int) | `{count} of {most} on the survey. Students and volunteers never see the costs.`
  add                            | `Add an obstacle`
  no_obstacles                   | `The survey opens as soon as it has an obstacle. Add them all before you start calling.`
  no_cost                        | `No cost yet`
}

Say is translated

view ObstaclesScreen() at "/obstacles" in Shell {
  live asked = await Server.obstacles.list()
  var is_adding = false

  <title>{say(:title)}</title>
  <main class="flow">
    <header>
      <hgroup>
        <h1>{say(:title)}</h1>
        <p>{say(:summary(@asked.size, max_obstacles))}</p>
      </hgroup>
      <button class="primary" disabled={@asked.size >= max_obstacles} on.click={@is_adding = true}>
        <Icon name={icons.plus}/>{say(:add)}
      </button>
    </header>
    if @asked.is_empty() { <p class="empty">{say(:no_obstacles)}</p> }
    <ul class="list obstacles">
      for obstacle in @asked { <ObstacleRow obstacle={obstacle}/> }
    </ul>
    if @is_adding { <NewObstacleDialog on.close={@is_adding = false}/> }
  </main>
}

view ObstacleRow(obstacle: Listed) {
  live details = obstacle.details

  <li tabindex="-1">
    <div><strong>{@details.name}</strong><small>{@details.remedy}</small></div>
    if @details.cost is some(cost) {
      <span class="cost number">{reais(cost)}</span>
    } else {
      <span class="cost badge warning">{say(:no_cost)}</span>
    }
  </li>
}

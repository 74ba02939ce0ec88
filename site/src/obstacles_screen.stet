// Where a coordinator keeps the list of obstacles that workers choose from.
import icons { Icon }
import extra/sortable { Sortable }
import ../../share/obstacle { Obstacle }
import ../../src/obstacles
import ./obstacle_dialogs { EditObstacle, NewObstacle }
import ./shell { Shell }
import ./symbols { SymbolBadge }

view ObstaclesScreen() at "/obstacles" in Shell {
  live checklist = await Server.obstacles.checklist()
  live edited = (@checklist.offered + @checklist.retired).first_where(it => it.id == @edited_id)
  var edited_id: Int? = none
  var is_adding = false

  <title>"Obstacles"</title>
  <header>
    <hgroup>
      <h1>"Obstacles"</h1>
      <p>
        "Workers tick these when a placement fails. Drag them into the order that the form should have."
      </p>
    </hgroup>
    <button class="primary" on.click={@is_adding = true}>
      <Icon name={icons.plus}/>"Add an obstacle"
    </button>
  </header>
  if @is_adding { <NewObstacle on.close={@is_adding = false}/> }
  if @edited is some(obstacle) {
    <EditObstacle obstacle={obstacle} on.close={@edited_id = none}/>
  }

  if @checklist.offered.is_empty() and @checklist.retired.is_empty() {
    <div class="empty">
      <h2>"What keeps people from a bed?"</h2>
      <p>"Start with pets, curfews, stairs and a few more, and then make the list your own."</p>
      <button on.click={await Server.obstacles.add_usual()}>"Start with the usual ones"</button>
    </div>
  } else {
    <OfferedObstacles saved={@checklist.offered} on.edit={@edited_id = value}/>
  }

  if not @checklist.retired.is_empty() {
    <section class="retired">
      <h2>"Retired"</h2>
      <p class="muted">"These are off the form, but still count in the reports that have them."</p>
      <ul class="list">
        for obstacle in @checklist.retired {
          <li><ObstacleRow obstacle={obstacle} on.edit={@edited_id = obstacle.id}/></li>
        }
      </ul>
    </section>
  }
}

view OfferedObstacles(saved: List<Obstacle>, on.edit: Int) {
  // A row stays where it was dropped while its move is being saved.
  live shown = {
    var rows = copy saved
    for call in Server.obstacles.move.pending {
      move_row(edit rows, call.args.id, call.args.before)
    }

    rows
  }

  <div class="offered">
    <Sortable
      items={@shown}
      id={obstacle => obstacle.id}
      name={obstacle => obstacle.wording.name}
      label="Obstacles on the form"
      on.move={Server.obstacles.move(value.id, value.before)}
    >
      view row(obstacle) {
        <ObstacleRow obstacle={obstacle} on.edit={on.edit(obstacle.id)}/>
      }
    </Sortable>
  </div>
}

fn move_row(edit rows: List<Obstacle>, id: Int, before: Int?) {
  moved = rows.remove(rows.find_where(row => row.id == id) else return)
  rows.insert(rows.find_where(row => row.id == before) else rows.size, moved)
}

view ObstacleRow(obstacle: Obstacle, on.edit) {
  live name = obstacle.wording.name
  live verb = if obstacle.is_retired { "Bring back" } else { "Retire" }

  <div class="obstacle">
    <SymbolBadge symbol={obstacle.wording.symbol}/>
    <div class="words"><b>{@name}</b><small class="muted">{obstacle.wording.hint}</small></div>
    <button class="ghost small" aria-label="Edit {@name}" on.click={on.edit()}>"Edit"</button>
    <button
      class="ghost small"
      aria-label="{@verb} {@name}"
      on.click={await Server.obstacles.set_retired(obstacle.id, not obstacle.is_retired)}
    >
      {@verb}
    </button>
  </div>
}

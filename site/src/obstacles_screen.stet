// The list of obstacles that workers choose from.
import ../../src/obstacles
import ./layout { Field }
import ./shell { Shell }
import ./symbols { SymbolIcon }

view ObstaclesScreen() at "/" in Shell {
  live all = await Server.obstacles.list()

  <title>"Obstacles"</title>
  <h1>"Obstacles"</h1>
  <ul class="list">
    for obstacle in @all {
      <li><SymbolIcon symbol={obstacle.wording.symbol}/> <b>{obstacle.wording.name}</b></li>
    }
  </ul>
  <form
    on.submit={
      await Server.obstacles.add(form)
      form.reset()
    }
  >
    <Field label="Name" name="name" required/>
    <button class="primary">"Add"</button>
  </form>
}

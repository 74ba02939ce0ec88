// The dialogs that add an obstacle and reword one.
import editing { Draft }
import widgets/dialog
import ../../share/obstacle { Obstacle, Symbol, Wording }
import ../../src/obstacles
import ./layout { Field }
import ./symbols { SymbolIcon }

pub view NewObstacle(on.close) {
  var draft = Draft<Wording>.blank()

  <dialog.Dialog aria-label="Add an obstacle" on.close={on.close()}>
    <h2>"Add an obstacle"</h2>
    <form
      edits={edit @draft}
      key={0}
      on.submit={
        await Server.obstacles.add(form)
        on.close()
      }
    >
      <WordingFields wording={edit @draft}/>
      <footer>
        <button type="button" on.click={on.close()}>"Cancel"</button>
        <button class="primary">"Add"</button>
      </footer>
    </form>
  </dialog.Dialog>
}

pub view EditObstacle(obstacle: Obstacle, on.close) {
  var draft = Draft.of(obstacle.wording)

  <dialog.Dialog aria-label="Edit an obstacle" on.close={on.close()}>
    <h2>"Edit an obstacle"</h2>
    <form
      edits={edit @draft}
      key={obstacle.id}
      on.submit={
        await Server.obstacles.reword(obstacle.id, form)
        on.close()
      }
    >
      <p class="muted">
        "Earlier reports will show the new name too. If its meaning has changed, retire it and add another."
      </p>
      <WordingFields wording={edit @draft}/>
      <footer>
        <button type="button" on.click={on.close()}>"Cancel"</button>
        <button class="primary">"Save"</button>
      </footer>
    </form>
  </dialog.Dialog>
}

view WordingFields(edit wording: Draft<Wording>) {
  <Field label="Name" value={edit @wording.name} required autofocus autocomplete="off"/>
  <Field
    label="When to tick it"
    value={edit @wording.hint}
    placeholder="Optional"
    autocomplete="off"
  />
  <fieldset>
    <legend>"Picture"</legend>
    <div class="pictures">
      for symbol in Symbol.all key symbol {
        <label>
          <input
            type="radio"
            value={symbol.name}
            aria-label={symbol.name.replace("_", " ")}
            checked={edit @wording.symbol}
          />
          <SymbolIcon symbol={symbol}/>
        </label>
      }
    </div>
  </fieldset>
}

// The dialogs that add an obstacle and reword one.
import editing { Draft }
import ../../share/obstacle { Obstacle, Symbol, Wording }
import ../../src/obstacles
import ./form_dialog { DialogFooter, FormDialog }
import ./layout { Field }
import ./symbols { SymbolIcon }

pub view NewObstacle(on.close) {
  var draft = Draft<Wording>.blank()

  <FormDialog title="Add an obstacle" on.close={on.close()}>
    <form
      edits={edit @draft}
      key={0}
      on.submit={
        await Server.obstacles.add(form)
        on.close()
      }
    >
      <WordingFields wording={edit @draft}/>
      <DialogFooter submit="Add" on.cancel={on.close()}/>
    </form>
  </FormDialog>
}

pub view EditObstacle(obstacle: Obstacle, on.close) {
  var draft = Draft.of(obstacle.wording)

  <FormDialog title="Edit an obstacle" on.close={on.close()}>
    <form
      edits={edit @draft}
      key={obstacle.id}
      on.submit={
        await Server.obstacles.reword(obstacle.id, form)
        on.close()
      }
    >
      <p class="muted">
        "Earlier reports will show the new name too. If its meaning has changed, retire it and add another."
      </p>
      <WordingFields wording={edit @draft}/>
      <DialogFooter submit="Save" on.cancel={on.close()}/>
    </form>
  </FormDialog>
}

view WordingFields(edit wording: Draft<Wording>) {
  <Field label="Name" value={edit @wording.name} required autofocus autocomplete="off"/>
  <Field
    label="When to tick it"
    value={edit @wording.hint}
    placeholder="Optional"
    autocomplete="off"
  />
  <fieldset>
    <legend>"Picture"</legend>
    <div class="pictures">
      for symbol in Symbol.all key symbol {
        <label>
          <input
            type="radio"
            value={symbol.name}
            aria-label={symbol.name.replace("_", " ")}
            checked={edit @wording.symbol}
          />
          <SymbolIcon symbol={symbol}/>
        </label>
      }
    </div>
  </fieldset>
}

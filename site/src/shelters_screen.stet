// Where a coordinator keeps the list of shelters.
import editing { Draft }
import icons { Icon }
import ../../share/shelter { Shelter }
import ../../src/shelters
import ./form_dialog { DialogFooter, FormDialog }
import ./layout { Field }
import ./shell { Shell }

view SheltersScreen() at "/shelters" in Shell {
  live listed = await Server.shelters.to_keep()
  live renamed = @listed.first_where(it => it.id == @renamed_id)
  var renamed_id: Int? = none
  var is_adding = false

  <title>"Shelters"</title>
  <header>
    <hgroup>
      <h1>"Shelters"</h1>
      <p>"A closed shelter takes no new reports, and keeps its totals and its managers."</p>
    </hgroup>
    <button class="primary" on.click={@is_adding = true}>
      <Icon name={icons.plus}/>"Add a shelter"
    </button>
  </header>
  if @is_adding { <NewShelter on.close={@is_adding = false}/> }
  if @renamed is some(shown) {
    <RenameShelter shown={shown} on.close={@renamed_id = none}/>
  }
  if @listed.is_empty() {
    <div class="empty">
      <h2>"No shelters yet"</h2>
      <p>
        "Once you list one, workers say where each placement failed. Give each manager their shelter under People."
      </p>
    </div>
  } else {
    <ul class="list shelters">
      for shown in @listed {
        <ShelterRow shown={shown} on.rename={@renamed_id = shown.id}/>
      }
    </ul>
  }
}

view ShelterRow(shown: Shelter, on.rename) {
  live verb = if shown.is_closed { "Reopen" } else { "Close" }

  <li>
    <div class="words">
      <b>{shown.name}</b>
      if shown.is_closed { " " <span class="badge">"Closed"</span> }
    </div>
    <button class="ghost small" aria-label="Rename {shown.name}" on.click={on.rename()}>
      "Rename"
    </button>
    <button
      class="ghost small"
      aria-label="{@verb} {shown.name}"
      on.click={await Server.shelters.set_closed(shown.id, not shown.is_closed)}
    >
      {@verb}
    </button>
  </li>
}

view NewShelter(on.close) {
  <FormDialog title="Add a shelter" on.close={on.close()}>
    <form
      on.submit={
        await Server.shelters.add(form)
        on.close()
      }
    >
      <Field label="Name" name="name" required autofocus autocomplete="off"/>
      <DialogFooter submit="Add" on.cancel={on.close()}/>
    </form>
  </FormDialog>
}

view RenameShelter(shown: Shelter, on.close) {
  var draft = Draft.of(shown.name)

  <FormDialog title="Rename a shelter" on.close={on.close()}>
    <form
      edits={edit @draft}
      key={shown.id}
      on.submit={
        await Server.shelters.rename(shown.id, form)
        on.close()
      }
    >
      <p class="muted">"Earlier reports will show the new name too."</p>
      <Field label="Name" value={edit @draft} required autofocus autocomplete="off"/>
      <DialogFooter submit="Save" on.cancel={on.close()}/>
    </form>
  </FormDialog>
}

// Giving a manager their shelter.
import editing { Draft }
import ../../share/shelter { Shelter }
import ../../src/people { Assignment, Person }
import ./form_dialog { DialogFooter, FormDialog }
import ./shelter_views { ShelterOptions }

pub view AssignmentDialog(manager: Person, shelters: List<Shelter>, on.close) {
  var draft = Draft.of(Assignment { shelter: manager.shelter })

  <FormDialog title="Choose their shelter" on.close={on.close()}>
    <form
      edits={edit @draft}
      key={manager.id}
      on.submit={
        await Server.people.set_shelter(manager.id, form)
        on.close()
      }
    >
      <p class="muted">"{manager.email} will see its totals, as well as the whole network's."</p>
      <label>
        "Their shelter"
        <select value={edit @draft.shelter}>
          <option value="">"None"</option>
          <ShelterOptions shelters={shelters}/>
        </select>
      </label>
      <DialogFooter submit="Save" on.cancel={on.close()}/>
    </form>
  </FormDialog>
}

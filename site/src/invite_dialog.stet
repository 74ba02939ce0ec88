// Inviting someone to the network.
import widgets/toasts
import ../../share/shelter { Shelter }
import ../../src/people
import ../../src/roles { Role }
import ./form_dialog { DialogFooter, FormDialog }
import ./layout { Field }
import ./role_words { role_summary, role_title }
import ./shelter_views { ShelterOptions }

pub view InviteDialog(shelters: List<Shelter>, on.close) {
  var is_manager = false

  <FormDialog title="Invite someone" on.close={on.close()}>
    // allow(unchecked-edit): The form only suggests a role, and shows nothing that's saved.
    <form
      on.submit={
        await Server.people.invite(form)
        toasts.show("They'll get an email with a link to choose a password.", kind: :success)
        on.close()
      }
    >
      <Field label="Their name" name="name" required autocomplete="off" autofocus/>
      <Field label="Their email" name="email" type="email" required autocomplete="off"/>
      <fieldset>
        <legend>"Their role"</legend>
        for role in Role.all key role {
          <label>
            <input
              type="radio"
              name="role"
              value={role.name}
              aria-label={role_title(role)}
              checked={role is :worker}
              on.change={@is_manager = role is :manager}
            />
            {role_title(role)}
            <small>{role_summary(role)}</small>
          </label>
        }
      </fieldset>
      <input type="hidden" name="shelter"/>
      if @is_manager and not shelters.is_empty() {
        <label>
          "Their shelter"
          <select name="shelter">
            <option value="">"None"</option>
            <ShelterOptions shelters={shelters}/>
          </select>
        </label>
      }
      <DialogFooter submit="Invite" on.cancel={on.close()}/>
    </form>
  </FormDialog>
}

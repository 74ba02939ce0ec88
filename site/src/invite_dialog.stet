// Inviting someone to the network.
import widgets/dialog
import widgets/toasts
import ../../src/people
import ../../src/roles { Role }
import ./layout { Field }
import ./role_words { role_summary, role_title }

pub view InviteDialog(on.close) {
  <dialog.Dialog aria-label="Invite someone" on.close={on.close()}>
    <h2>"Invite someone"</h2>
    // allow(unchecked-edit): The form only suggests a role, and shows nothing that's saved.
    <form
      on.submit={
        await Server.people.invite(form)
        toasts.show("They'll get an email with a link to choose a password.", kind: :success)
        on.close()
      }
    >
      <Field label="Their name" name="name" required autocomplete="off" autofocus/>
      <Field label="Their email" name="email" type="email" required autocomplete="off"/>
      <fieldset>
        <legend>"Their role"</legend>
        for role in Role.all key role {
          <label>
            <input
              type="radio"
              name="role"
              value={role.name}
              aria-label={role_title(role)}
              checked={role is :worker}
            />
            {role_title(role)}
            <small>{role_summary(role)}</small>
          </label>
        }
      </fieldset>
      <footer>
        <button type="button" on.click={on.close()}>"Cancel"</button>
        <button class="primary">"Invite"</button>
      </footer>
    </form>
  </dialog.Dialog>
}

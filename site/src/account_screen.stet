// A user's own account.
import editing { Draft }
import widgets/toasts
import ../../src/account
import ./layout { Field }
import ./role_words { role_summary, role_title }
import ./shell { Shell }

view AccountScreen() at "/account" in Shell {
  live me = await Server.account.me()

  <title>"Your account"</title>
  <hgroup>
    <h1>"Your account"</h1>
    <p>"{role_title(@me.role)}. {role_summary(@me.role)}"</p>
  </hgroup>
  <div class="columns">
    <NameForm name={@me.name}/>
    <PasswordForm/>
  </div>
}

view NameForm(name: account.UserName) {
  var draft = Draft.of(name)

  <form
    class="card"
    edits={edit @draft}
    key={0}
    on.submit={
      await Server.account.rename(form)
      toasts.show("Your name has been changed.", kind: :success)
    }
  >
    <Field label="Your name" value={edit @draft} required autocomplete="name"/>
    <button>"Change name"</button>
  </form>
}

view PasswordForm() {
  var is_changed = false

  <form
    class="card"
    on.submit={
      @is_changed = false
      await Server.account.change_password(form)
      form.reset()
      @is_changed = true
    }
  >
    <Field
      label="Current password"
      name="old_password"
      type="password"
      required
      autocomplete="current-password"
    />
    <Field
      label="New password"
      name="new_password"
      type="password"
      required
      autocomplete="new-password"
    />
    <button>"Change password"</button>
    <p role="status">
      if @is_changed { "Your password has been changed." }
    </p>
  </form>
}

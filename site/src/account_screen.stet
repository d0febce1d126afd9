// A user's own account.
import ../../src/account
import ./layout { Field, Heading, Layout }

view AccountScreen() at "/account" in Layout {
  live me = await Server.account.signed_in_as()
  var is_changed = false

  <Heading title="Your account">"{@me.name} · {@me.role.label}"</Heading>
  <form
    class="card short-form"
    on.submit={
      @is_changed = false
      await Server.account.change_password(form)
      form.reset()
      @is_changed = true
    }
  >
    <Field
      label="Current password"
      name="old_password"
      type="password"
      required
      autocomplete="current-password"
    />
    <Field
      label="New password"
      name="new_password"
      type="password"
      required
      autocomplete="new-password"
    />
    <button class="primary">"Change password"</button>
    <p role="status">
      if @is_changed { "Your password has been changed." }
    </p>
  </form>
}

// A user's own account.
import editing { Draft }
import ../../src/account
import ./layout { Field, Shell }

view AccountScreen() at "/account" in Shell {
  live me = await Server.account.me()
  var is_changed = false

  <title>"Your account"</title>
  <h1>"Your account"</h1>
  <div class="card stack form-card own-areas">
    <h2>"Your work areas"</h2>
    if @me.areas.is_empty() {
      <p>"You have no area, so you get every lesson."</p>
    } else {
      <p>{@me.areas.join(", ")}</p>
    }
    <small class="muted">"The safety officers set these."</small>
  </div>
  <NameForm name={@me.name}/>
  <form
    class="card form-card"
    on.submit={
      @is_changed = false
      await Server.account.change_password(form)
      form.reset()
      @is_changed = true
    }
  >
    <Field
      label="Current password"
      name="old_password"
      type="password"
      required
      autocomplete="current-password"
    />
    <Field
      label="New password"
      name="new_password"
      type="password"
      required
      autocomplete="new-password"
    />
    <button class="primary">"Change password"</button>
    <p role="status">
      if @is_changed { "Your password has been changed." }
    </p>
  </form>
}

view NameForm(name: account.UserName) {
  var draft = Draft.of(name)

  <form
    class="card form-card"
    edits={edit @draft}
    key={1}
    on.submit={await Server.account.rename(form)}
  >
    <Field label="Your name" value={edit @draft} autocomplete="name"/>
    <button>"Change name"</button>
  </form>
}

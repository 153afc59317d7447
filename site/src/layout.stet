// The frames that the screens are drawn in.
import avatar { Avatar }
import icons { Icon }
import router
import widgets/dialog
import widgets/toasts
import ../../src/account
import ./sign_in { SignInAgain }

// Goes around every screen.
pub view Layout(children: view()) {
  <title>"Lamp Room"</title>
  if Server.session_ended { <SignInAgain/> }

  // An invisible screen keeps its typing and its scroll position.
  <div class.signed-out={Server.session_ended}>
    children()
    <dialog.ConfirmDialog/>
    <toasts.ToastList/>
  </div>

  // The last title wins, and the screen's may be private.
  if Server.session_ended { <title>"Sign in again"</title> }
}

// Goes around the screens that need no account.
pub view Outside(children: view()) in Layout { <Gate>children()</Gate> }

pub view Gate(children: view()) {
  <div class="gate">
    <aside class="dark">
      <Brand/>
      <p class="motto">"Safety lessons that come back."</p>
      <p class="muted">
        "A few minutes before each shift. What you know returns less and less often, and what you miss is back tomorrow."
      </p>
    </aside>
    <main class="flow">children()</main>
  </div>
}

// Goes around the screens of someone who is signed in.
pub view Shell(children: view()) in Layout {
  live me = await Server.account.me()

  task live { await Server.follow_changes() }

  <div class="shell side">
    <header class="dark">
      <Brand/>
      <nav>
        if @me.is_officer {
          <NavLink to="/overview" icon={icons.gauge} label="Overview"/>
          <NavLink to="/lessons" icon={icons.clipboard_list} label="Lessons"/>
          <NavLink to="/people" icon={icons.users} label="People"/>
          <NavLink to="/settings" icon={icons.settings} label="Settings"/>
        }
        <NavLink to="/today" icon={icons.sunrise} label="Today"/>
        <NavLink to="/library" icon={icons.book_open} label="Library"/>
      </nav>
      <div class="row who">
        <a href="/account" aria-label="Your account">
          <Avatar name={@me.name}/>
          <span class="wide-only">{@me.name}</span>
        </a>
        <button class="ghost small" on.click={Server.sign_out("/")}>"Sign out"</button>
      </div>
    </header>
    <main class="flow">children()</main>
  </div>
}

view Brand() {
  <a class="brand" href="/"><Icon name={icons.hard_hat}/>"Lamp Room"</a>
}

view NavLink(to: Href, icon: icons.Drawing, label: Str) {
  live is_current = "/{router.segments().first() else ""}" == "{to}"

  <a href={to} aria-current={if @is_current { "page" }}>
    <Icon name={icon}/>{label}
  </a>
}

pub view BackLink(to: Href, label: Str) {
  <a class="back" href={to}><Icon name={icons.arrow_left}/>{label}</a>
}

// An input and its label. If what's typed is refused, Stet puts the reason after the label, inside
// the div.
pub view Field(label: Str, ...input) {<div><label>{label} <input .../></label></div>}

// What the screens share.
import avatar { Avatar }
import icons { Icon }
import router
import widgets/dialog
import widgets/toasts
import ../../src/account
import ../../src/to_do
import ./sign_in { SignInAgain }

// Goes around every screen.
view Layout(children: view()) {
  <title>"Offers That Await an Exam"</title>
  if Server.session_ended { <SignInAgain/> }

  // An invisible screen keeps its typing and its scroll position.
  <div class.signed-out={Server.session_ended}>children()</div>
  <dialog.ConfirmDialog/>
  <toasts.ToastList/>

  // The last title wins, and the screen's may be private.
  if Server.session_ended { <title>"Sign in again"</title> }
}

// Goes around the screens that a visitor may see.
pub view PlainPage(children: view()) in Layout { <main class="flow narrow">children()</main> }

// Goes around the screens that need an account.
pub view Shell(children: view()) in Layout {
  live me = await Server.account.me()

  task live { await Server.follow_changes() }

  <div class="shell">
    <header>
      <a class="brand" href="/" aria-label="Placement book">
        <Seal/>
        <span class="brand-name">"Placement book"</span>
      </a>
      <nav>
        <NavLink to="/"><Icon name={icons.briefcase_medical}/>"Offers"</NavLink>
        if @me.is_coordinator {
          <CoordinatorLinks/>
        } else {
          <NavLink to="/exams"><Icon name={icons.calendar_days}/>"My exams"</NavLink>
        }
      </nav>
      <div class="row">
        <a href="/account" aria-label="Your account"><Avatar name={@me.name}/></a>
        <button class="ghost small" on.click={Server.sign_out("/")}>"Sign out"</button>
      </div>
    </header>
    <main class="flow">children()</main>
  </div>
}

pub view Seal() { <span class="seal"><Icon name={icons.hourglass}/></span> }

view CoordinatorLinks() {
  live counts = Server.to_do.counts()

  <NavLink to="/registrations">
    <Icon name={icons.clipboard_pen}/>
    "Registrations"
    <Tally count={@counts?.nurses else 0}/>
  </NavLink>
  <NavLink to="/more-time">
    <Icon name={icons.calendar_clock}/>
    "More time"
    <Tally count={@counts?.employers else 0}/>
  </NavLink>
  <NavLink to="/reports">
    <Icon name={icons.inbox}/>
    "Reports"
    <Tally count={@counts?.reports else 0}/>
  </NavLink>
  <NavLink to="/sittings"><Icon name={icons.calendar_days}/>"Sittings"</NavLink>
  <NavLink to="/employers"><Icon name={icons.hospital}/>"Employers"</NavLink>
  <NavLink to="/people"><Icon name={icons.users}/>"People"</NavLink>
}

view Tally(count: Int) {
  if count > 0 { <span class="badge danger tally">"{count}"</span> }
}

view NavLink(to: Href, children: view()) {
  live here: Text = "/{router.segments().first() else ""}"

  <a href={to} aria-current={if @here == to.text() { "page" }}>
    children()
  </a>
}

// An input and its label. If what's typed is refused, Stet puts the reason after the label, inside
// the div.
pub view Field(label: Str, ...input) {<div><label>{label} <input .../></label></div>}

// What the screens share.
import avatar { Avatar }
import icons { Icon }
import router
import widgets/dialog
import widgets/menus
import widgets/toasts
import ../../src/account
import ../../src/calling
import ../../src/desk
import ./duty { DutyNotice }
import ./sign_in { SignInAgain }

// Goes around every screen, including those for visitors.
pub view Layout(children: view()) {
  live me = Server.account.me()

  // This is none for a visitor, and for anyone who hasn't been let in.
  live duty = Server.calling.duty()

  // Every screen shows other people's votes and admissions as they happen, and any call.
  task live {
    run while @me is not none

    await Server.follow_changes()
  }

  <title>"Strongest Illusion Contest"</title>
  if Server.session_ended { <SignInAgain/> }

  // An invisible screen keeps its typing and its scroll position.
  <div class.signed-out={Server.session_ended}>
    if @me?.role == :student { <DutyNotice duty={@duty else :off}/> }
    children()
  </div>
  <dialog.ConfirmDialog/>
  <toasts.ToastList/>

  // The last title wins, and the screen's may be private.
  if @duty is some(:called(_)) { <title>"You're called to judge"</title> }
  if Server.session_ended { <title>"Sign in again"</title> }
}

// Goes around the screens that need an account.
pub view Shell(children: view()) in Layout {
  live me = await Server.account.me()

  <div class="shell">
    <header>
      <a class="brand" href="/"><span class="logo"></span>"Strongest Illusion"</a>
      <nav>
        <a href="/" aria-current={current("")}><Icon name={icons.trophy}/>"Contest"</a>
        <a href="/verdicts" aria-current={current("verdicts")}>
          <Icon name={icons.scale}/>"Verdicts"
        </a>
        if @me.role is :student {
          <a href="/my-entries" aria-current={current("my-entries")}>
            <Icon name={icons.shapes}/>"My entries"
          </a>
        }
        if @me.role is :instructor { <InstructorLinks/> }
      </nav>
      <AccountMenu name={@me.name}/>
    </header>
    children()
  </div>
}

view InstructorLinks() {
  live status = Server.desk.status()

  <a href="/desk" aria-current={current("desk")}>
    <Icon name={icons.inbox}/>"Desk"<Count count={@status?.to_admit else 0}/>
  </a>
  <a href="/class" aria-current={current("class")}>
    <Icon name={icons.users}/>"Class"<Count count={@status?.at_the_door else 0}/>
  </a>
}

// How many things on a screen are waiting for the instructor.
view Count(count: Int) {
  if count > 0 { <span class="count">"{count}"</span> }
}

// The `aria-current` of a link to the screen whose address begins with this segment.
fn current(segment: Str) -> Literal? {
  if (router.segments().first() else "") == segment { "page" } else { none }
}

view AccountMenu(name: Str) {
  <menus.Menu class="ghost account-menu" aria-label="Account menu">
    view label() {
      <Avatar name={name}/>
      <span class="wide-only">{name}</span>
    }
    <menus.MenuLink href="/account"><Icon name={icons.user}/>"Your account"</menus.MenuLink>
    <menus.MenuItem on.click={Server.sign_out("/")}>
      <Icon name={icons.log_out}/>
      "Sign out"
    </menus.MenuItem>
  </menus.Menu>
}

// An input and its label. If what's typed is refused, Stet puts the reason after the label, inside
// the div.
pub view Field(label: Str, ...input) {<div><label>{label} <input .../></label></div>}

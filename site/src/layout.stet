// What the screens share.
import avatar { Avatar }
import icons { Icon }
import router
import widgets/dialog
import widgets/toasts
import widgets/tooltips
import ../../src/account
import ../../src/approvals
import ./sign_in { SignInAgain }

// Goes around every screen.
pub view Layout(children: view()) {
  <title>"All Around"</title>
  if Server.session_ended { <SignInAgain/> }

  // An invisible screen keeps its typing and its scroll position.
  <div class.signed-out={Server.session_ended}>children()</div>

  // The last title wins, and the screen's may be private.
  if Server.session_ended { <title>"Sign in again"</title> }
}

// Goes around the screens that a visitor can open.
pub view Lobby(children: view()) in Layout { <main class="flow narrow">children()</main> }

// Goes around the screens that need an account.
pub view Shell(children: view()) in Layout {
  live name = await Server.account.my_name()
  live is_organizer = await Server.account.is_staff()
  live waiting = await Server.approvals.waiting()
  live section = router.segments().first() else ""

  task live { await Server.follow_changes() }

  <div class="shell">
    <header>
      <a class="brand" href="/"><Icon name={icons.orbit}/>"All Around"</a>
      <nav>
        <a href="/" aria-current={if @section == "" { "page" }}>
          <Icon name={icons.house}/>"My review"
        </a>
        <a href="/reports" aria-current={if @section == "reports" { "page" }}>
          <Icon name={icons.chart_no_axes_gantt}/>"Reports"
        </a>
        if @waiting is some(count) {
          <a
            href="/team"
            data-tip="{count.with_noun("name", "names")} to decide on"
            aria-current={if @section == "team" { "page" }}
          >
            <Icon name={icons.users}/>"Team"
            if count > 0 {
              <span class="badge primary">"{count}"</span>
            }
          </a>
        }
        if @is_organizer {
          <a href="/manage" aria-current={if @section == "manage" { "page" }}>
            <Icon name={icons.sliders_horizontal}/>"Manage"
          </a>
          <a href="/people" aria-current={if @section == "people" { "page" }}>
            <Icon name={icons.contact}/>"People"
          </a>
        }
      </nav>
      <div class="row own-account">
        <a class="row" href="/account" aria-label="Your account">
          <Avatar name={@name}/>
          <span class="wide-only">{@name}</span>
        </a>
        <button class="ghost small" on.click={Server.sign_out("/")}>"Sign out"</button>
      </div>
    </header>
    <main class="flow">children()</main>
  </div>
  <dialog.ConfirmDialog/>
  <toasts.ToastList/>
  <tooltips.Tooltips/>
}

// An input and its label. If what's typed is refused, Stet puts the reason after the label, inside
// the div.
pub view Field(label: Str, ...input) {<div><label>{label} <input .../></label></div>}

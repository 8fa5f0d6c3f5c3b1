// What the screens share.
import avatar { Avatar }
import icons { Icon }
import router
import widgets/dialog
import widgets/toasts
import widgets/tooltips
import ../../src/account
import ./sign_in { SignInAgain }

// Goes around every screen.
pub view Layout(children: view()) {
  <title>"Days with the Bridge Truck"</title>
  if Server.session_ended { <SignInAgain/> }

  // An invisible screen keeps its typing and its scroll position.
  <div class.signed-out={Server.session_ended}>children()</div>
  <dialog.ConfirmDialog/>
  <toasts.ToastList/>
  <tooltips.Tooltips/>

  // The last title wins, and the screen's may be private.
  if Server.session_ended { <title>"Sign in again"</title> }
}

// Goes around the screens that need an account.
pub view Shell(children: view()) in Layout {
  live me = await Server.account.me()

  task live { await Server.follow_changes() }

  <div class="shell">
    <header>
      <a class="brand" href="/"><Icon name={icons.truck}/>"Bridge Truck"</a>
      <nav>
        <a href="/" aria-current={if_in_section("")}>
          <Icon name={icons.calendar_days}/>"Calendar"
        </a>
        <a href="/outings" aria-current={if_in_section("outings")}>
          <Icon name={icons.route}/>"Outings"
        </a>
        if @me.is_manager {
          <a href="/districts" aria-current={if_in_section("districts")}>
            <Icon name={icons.map}/>"Districts"
          </a>
          <a href="/people" aria-current={if_in_section("people")}>
            <Icon name={icons.users}/>"People"
          </a>
        } else if @me.district is some(district) {
          <a href="/districts/{district.id}" aria-current={if_in_section("districts")}>
            <Icon name={icons.gauge}/>"Allowance"
          </a>
        }
      </nav>
      <div class="row">
        <a class="row own-account" href="/account" aria-label="Your account">
          <Avatar name={@me.name}/>
          <span class="wide-only">{@me.name}</span>
        </a>
        // This waits for unfinished saves itself, and holds even if the tab is closed meanwhile.
        <button class="ghost small" on.click={Server.sign_out("/")}>"Sign out"</button>
      </div>
    </header>
    <main class="flow">children()</main>
  </div>
}

fn if_in_section(section: Str) -> Literal? {
  if (router.segments().first() else "") == section { "page" } else { none }
}

// An input and its label. If what's typed is refused, Stet puts the reason after the label, inside
// the div.
pub view Field(label: Str, ...input) {<div><label>{label} <input .../></label></div>}

// A click outside doesn't close this, so that it can't lose what has been typed.
pub view FormDialog(title: Str, on.close, children: view()) {
  <dialog.AlertDialog class="form-dialog" role="dialog" aria-label={title} on.close={on.close()}>
    <h2>{title}</h2>
    children()
  </dialog.AlertDialog>
}

pub view FormButtons(submit: Str, on.cancel) {
  <footer>
    <button type="button" on.click={on.cancel()}>"Cancel"</button>
    <button class="primary">{submit}</button>
  </footer>
}

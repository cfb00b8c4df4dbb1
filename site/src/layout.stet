// What the screens share.
import avatar { Avatar }
import icons { Icon }
import notices { Notices }
import router
import widgets/dialog
import widgets/toasts
import ../../src/account
import ../../src/seasons
import ./activity { CutOffWatch }
import ./sign_in { SignInAgain }
import ./typed_text { with_quote_isolated }

// Goes around every screen, including the sign-in form.
pub view Layout(children: view()) {
  live has_ended = Server.session_ended or activity.is_cut_off

  <title>"Heating Help"</title>
  if @has_ended { <SignInAgain/> }

  // Many applicants use a library's computer, so what they type isn't kept on the device.
  <div class.signed-out={@has_ended} data-never-store="">
    children()
    <dialog.ConfirmDialog/>
    <toasts.ToastList/>
  </div>

  // The last title wins, and the screen's may be private.
  if @has_ended { <title>"Sign in again"</title> }
}

// Goes around the short forms that need no account.
pub view Lobby(children: view()) in Layout { <main class="flow narrow">children()</main> }

// Goes around the screens that need an account.
pub view Shell(children: view()) in Layout {
  live name = await Server.account.my_name()
  live is_staff = await Server.account.is_staff()
  live is_admin = await Server.account.is_admin()
  live calendar = await Server.seasons.calendar()

  task live { await Server.follow_changes() }

  <CutOffWatch/>
  <div
    class="shell"
    on.pointerdown={activity.report_use()}
    on.click={activity.report_use()}
    on.input={activity.report_use()}
    on.wheel={activity.report_use()}
  >
    <header>
      <a class="brand" href="/"><Icon name={icons.flame}/>"Heating Help"</a>
      <nav>
        if @is_staff {
          <NavLink section="caseload"><Icon name={icons.inbox}/>"Households"</NavLink>
          <NavLink section="people"><Icon name={icons.users}/>"People"</NavLink>
        }
        <NavLink section="household"><Icon name={icons.house}/>"My household"</NavLink>
        <NavLink section="bands"><Icon name={icons.layers}/>"Income bands"</NavLink>
        if @is_admin or not @calendar.is_empty() {
          <NavLink section="seasons"><Icon name={icons.calendar_range}/>"Seasons"</NavLink>
        }
      </nav>
      <div class="row">
        <a class="account" href="/account" aria-label="Your account">
          <Avatar name={@name}/>
          <span class="wide-only">{@name}</span>
        </a>
        <button class="ghost" on.click={Server.sign_out("/")}>"Sign out"</button>
      </div>
    </header>
    <main class="flow">children()</main>
  </div>
}

view NavLink(section: Str, children: view()) {
  <a href="/{section}" aria-current={if router.segments().first() == section { "page" }}>
    children()
  </a>
}

// An input and its label. If what's typed is refused, Stet puts the reason after the label, inside
// the div.
pub view Field(label: Str, hint: Str = "", ...input) {
  <div class="field">
    <label>{label} <input .../></label>
    if not hint.is_empty() { <small class="muted">{hint}</small> }
  </div>
}

// The messages for a text that others can change too. Stet's own would quote their change as it is.
pub view TextNotices(field: Literal) {
  <Notices field={field} id="{field}-notices" class="text-notices">
    view show(notice) {
      <small class="field-error">
        "{with_quote_isolated(notice.text)} "
        <notices.Buttons notice={notice}/>
      </small>
    }
  </Notices>
}

pub view MoneyField(label: Str, ...input) {
  <div class="field">
    <label>
      {label}
      <span class="input">
        <span aria-hidden="true">"$"</span><input inputmode="decimal" autocomplete="off" .../>
      </span>
    </label>
  </div>
}

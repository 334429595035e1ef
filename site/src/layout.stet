// The frames that go around the screens.
import avatar { Avatar }
import icons { Icon }
import router
import widgets/dialog
import widgets/toasts
import widgets/tooltips
import ../../src/account
import ../../src/planner
import ./discounts_screen { waiting_count }
import ./sign_in { SignInAgain }

// Goes around every screen.
pub view Layout(children: view()) {
  <title>"Royalty Planner"</title>
  if Server.session_ended { <SignInAgain/> }

  // An invisible screen keeps its typing and its scroll position.
  <div class.signed-out={Server.session_ended}>children()</div>

  // The last title wins, and the screen's may be private.
  if Server.session_ended { <title>"Sign in again"</title> }
}

// Goes around the screens that need no account.
pub view VisitorLayout(children: view()) in Layout { <Porch>children()</Porch> }

pub view Porch(children: view()) {
  <div class="porch">
    <aside>
      <p class="porch-brand"><Icon name={icons.book_heart}/>"Royalty Planner"</p>
      <p class="porch-motto">
        "Know what every copy earns, once the stores have matched your sale."
      </p>
    </aside>
    <main class="stack">children()</main>
  </div>
}

// Goes around the screens of someone who is signed in.
pub view Shell(children: view()) in Layout {
  live me = await Server.account.me()
  live overview = await Server.planner.overview()
  live waiting = waiting_count(@overview)

  // Shows what other people have done meanwhile.
  task live { await Server.follow_changes() }

  <div class="shell side">
    <header>
      <a class="brand" href="/"><Icon name={icons.book_heart}/>"Royalty Planner"</a>
      <nav>
        <a href="/" aria-current={current("")}><Icon name={icons.calendar_heart}/>"Calendar"</a>
        <a href="/discounts" aria-current={current("discounts")}>
          <Icon name={icons.tag}/>"Discounts"
          if @me.is_manager and @waiting > 0 {
            <span class="count" aria-label="{@waiting} waiting">{@waiting}</span>
          }
        </a>
        <a href="/books" aria-current={current("books")}><Icon name={icons.library_big}/>"Books"</a>
        <a href="/stores" aria-current={current("stores")}><Icon name={icons.store}/>"Stores"</a>
        if @me.is_manager {
          <a href="/people" aria-current={current("people")}><Icon name={icons.users}/>"People"</a>
        }
      </nav>
      <div class="row whoami">
        <a href="/account" aria-label="Your account">
          <Avatar name={@me.name}/>
          <span class="wide-only">{@me.name}</span>
        </a>
        // This waits for unfinished saves itself, and holds even if the tab is closed meanwhile.
        <button
          class="ghost icon end"
          aria-label="Sign out"
          data-tip="Sign out"
          on.click={Server.sign_out("/")}
        >
          <Icon name={icons.log_out}/>
        </button>
      </div>
    </header>
    <main class="flow">children()</main>
  </div>
  <dialog.ConfirmDialog/>
  <toasts.ToastList class="messages"/>
  <tooltips.Tooltips/>
}

// Marks the link to the part of the app that's open.
fn current(section: Str) -> Literal? {
  if (router.segments().first() else "") == section { "page" } else { none }
}

// An input and its label. If what's typed is refused, Stet puts the reason after the label, inside
// the div.
pub view Field(label: Str, ...input) {<div><label>{label} <input .../></label></div>}

pub view PriceField(label: Str, ...input) {
  <div>
    <label>
      {label}
      <span class="input">
        <span>"$"</span><input inputmode="decimal" aria-label={label} required .../>
      </span>
    </label>
  </div>
}

// What the pages share.
import avatar { Avatar }
import drafts
import icons { Icon }
import router
import widgets/dialog
import widgets/toasts
import widgets/tooltips
import ../../src/account
import ./sign_in { SignInAgain }

pub const app_name = "One Language to Checkout"

// Goes around every page.
pub view Layout(children: view()) {
  <title>{app_name}</title>
  if Server.session_ended { <SignInAgain/> }

  // An invisible page keeps its typing and its scroll position.
  <div class.signed-out={Server.session_ended}>children()</div>
  <dialog.ConfirmDialog/>
  <toasts.ToastList/>
  <tooltips.Tooltips/>

  // The last title wins, and the page's may be private.
  if Server.session_ended { <title>"Sign in again"</title> }
}

// Goes around the pages that need an account.
pub view Shell(children: view()) in Layout {
  live me = await Server.account.me()

  // Shows what everyone else does, as they do it.
  task live { await Server.follow_changes() }

  <div class="shell">
    <header>
      <a class="brand" href="/" aria-label={app_name}>
        <Icon name={icons.languages}/>
        <span class="app-name">{app_name}</span>
      </a>
      <nav>
        <a href="/" aria-current={current_if(["", "languages"])}>
          <Icon name={icons.rocket}/>"Board"
        </a>
        <a href="/journeys" aria-current={current_if(["journeys", "new-journey"])}>
          <Icon name={icons.route}/>"Journeys"
        </a>
        <a href="/screens" aria-current={current_if(["screens"])}>
          <Icon name={icons.smartphone}/>"Screens"
        </a>
        <a href="/changes" aria-current={current_if(["changes"])}>
          <Icon name={icons.file_pen}/>"Changes"
        </a>
        if @me.may_plan {
          <a href="/people" aria-current={current_if(["people"])}>
            <Icon name={icons.users}/>
            "People"
          </a>
        }
      </nav>
      <div class="row">
        <a class="person" href="/account" aria-label="Your account">
          <Avatar name={@me.name}/>
          {@me.name}
        </a>
        // This waits for unfinished saves itself, and holds even if the tab is closed meanwhile.
        <button class="ghost small" on.click={Server.sign_out("/")}>"Sign out"</button>
      </div>
    </header>
    <main class="flow">
      children()
      <drafts.UnsavedDrafts/>
    </main>
  </div>
}

// Goes around a page that's only for changing the plan, in case someone else is sent its address.
pub view PlannersOnly(children: view()) in Shell {
  live me = await Server.account.me()

  if @me.may_plan {
    children()
  } else {
    <div class="empty"><h1>"Only a product manager can change that."</h1></div>
  }
}

fn current_if(sections: [Str]) -> Literal? {
  if sections.has(router.segments().first() else "") { "page" } else { none }
}

// An input and its label. If what's typed is refused, Stet puts the reason after the label, inside
// the div.
pub view Field(label: Str, ...input) {<div><label>{label} <input .../></label></div>}

// Takes the place of a page whose language or journey isn't on the board.
pub view Missing(what: Str) {
  <div class="empty">
    <h1>"That {what} isn't on the board"</h1>
    <p>"It may have been deleted."</p>
    <a href="/">"Go to the board"</a>
  </div>
}

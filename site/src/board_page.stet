// The first page: how close each language is to launch.
import calls
import icons { Icon }
import widgets/dialog
import ../../share/board { Board }
import ../../src/account
import ../../src/overview
import ../../src/setup
import ./journey_grid { JourneyGrid }
import ./language_card { LanguageCard }
import ./language_forms { NewLanguageDialog }
import ./layout { Shell }
import ./phrases

view BoardPage() at "/" in Shell {
  live me = await Server.account.me()
  live board = await Server.overview.get()
  live is_set_up = not @board.journeys.is_empty() and not @board.languages.is_empty()
  var is_adding = false

  <title>"Launch board"</title>
  <header>
    <hgroup>
      <h1>"Launch board"</h1>
      <p>"Can a shopper get all the way to checkout in their own language?"</p>
    </hgroup>
    if @me.may_plan {
      <button class="primary" on.click={@is_adding = true}>
        <Icon name={icons.plus}/>"Add a language"
      </button>
    }
  </header>
  if not @is_set_up {
    <GettingStarted board={@board} may_plan={@me.may_plan}/>
  }
  <ul class="language-cards">
    // A lead's own languages come first.
    for language in @board.languages.sorted_by(it => not @me.leads.has(it.id)) {
      <LanguageCard board={@board} language={language} is_mine={@me.leads.has(language.id)}/>
    }
  </ul>
  if @is_set_up { <JourneyGrid board={@board}/> }
  if @me.is_admin and not @board.is_empty() { <ClearButton board={@board}/> }
  if @is_adding { <NewLanguageDialog on.close={@is_adding = false}/> }
}

view GettingStarted(board: Board, may_plan: Bool) {
  <div class="card stack">
    <h2>
      if may_plan { "Set up your board" } else { "A product manager is still setting up the board" }
    </h2>
    <ol class="setup">
      <SetupStep is_done={not board.screens.is_empty()}>
        <a href="/screens">"List the app's screens"</a>
        <small>"Such as the cart and the payment options."</small>
      </SetupStep>
      <SetupStep is_done={not board.journeys.is_empty()}>
        <a href="/journeys">"Join them into journeys"</a>
        <small>"Such as searching and then paying."</small>
      </SetupStep>
      <SetupStep is_done={not board.languages.is_empty()}>
        <span>"Add languages, and appoint their leads"</span>
        <small>"Leads mark which screens are ready."</small>
      </SetupStep>
    </ol>
    if may_plan and board.is_empty() {
      <div class="row">
        <button on.click={await Server.setup.load_sample()}>"Load a sample app"</button>
        <p class="muted">
          "You'll lead its languages, so you can try everything. An admin can clear it later."
        </p>
      </div>
    }
  </div>
}

view SetupStep(is_done: Bool, children: view()) {
  <li>
    if is_done {
      <Icon name={icons.circle_check} class="success"/>
      <span class="sr-only">"Done:"</span>
    } else {
      <Icon name={icons.circle_dashed} class="muted"/>
    }
    <div>children()</div>
  </li>
}

view ClearButton(board: Board) {
  live decision = calls.deciding_on(board)

  <footer class="row">
    <button
      class="ghost small end muted"
      on.click={
        detail = "This deletes {phrases.screens(board.screens.size)}, {phrases.journeys(board.journeys.size)} and every language, and can't be undone. People keep their accounts."
        if await dialog.confirm(
          "Clear the whole board?",
          detail: detail,
          accept: "Clear it",
          is_destructive: true,
        ) {
          await Server.setup.clear(@decision.seen)
        }
      }
    >
      "Clear the board"
    </button>
  </footer>
}

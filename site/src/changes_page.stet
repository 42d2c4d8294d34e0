// The new wording that's waiting to ship, from which anyone can pick some to see a forecast.
import calls
import locale
import text_search
import widgets/combobox { Option, SearchableSelect }
import widgets/dialog
import ../../share/board { Board, Change, ChangeId, Language }
import ../../share/shipping { Marks }
import ../../src/account
import ../../src/changes
import ../../src/overview
import ./forecast_panel { ForecastPanel }
import ./layout { Field, Shell }

view ChangesPage() at "/changes" in Shell {
  live me = await Server.account.me()
  live board = await Server.overview.get()
  var picked_ids: List<ChangeId> = []
  live picked = @board.waiting.filter(change => @picked_ids.has(change.id))

  <title>"Changes"</title>
  <header>
    <hgroup>
      <h1>"Changes"</h1>
      <p>"New wording that leads can prepare before it ships. Shoppers don't see it until then."</p>
    </hgroup>
  </header>
  if @me.may_plan { <AnnounceForm board={@board}/> }
  if @board.waiting.is_empty() {
    <p class="empty">"No changes are waiting."</p>
  } else {
    <ol class="changes" aria-label="Waiting changes">
      for change in @board.waiting {
        <ChangeCard
          board={@board}
          change={change}
          may_plan={@me.may_plan}
          is_picked={@picked_ids.has(change.id)}
          on.pick={
            if value {
              @picked_ids.push(change.id)
            } else {
              @picked_ids.retain(id => id != change.id)
            }
          }
        />
      }
    </ol>
    <ForecastPanel board={@board} picked={@picked} may_plan={@me.may_plan}/>
  }
}

// It offers the screens that have a change too, so that whoever looks for one is told why not.
view AnnounceForm(board: Board) {
  var search = ""
  live offered = board.screens
    .filter(screen => text_search.contains(screen.name, @search))
    .map(screen => Option { value: Text(screen.id), label: screen.name })

  // allow(unchecked-edit): This only adds a change, and the screens are just its choices.
  <form
    class="card inline-form"
    key={1}
    on.submit={
      await Server.changes.announce(form)
      form.reset()
      Window.focus("reworded-screen")
    }
  >
    <div>
      <label>
        "Screen"
        <SearchableSelect
          id="reworded-screen"
          name="screen_id"
          placeholder="Type a screen's name"
          options={@offered}
          mode={:auto_highlight}
          no_options="No screen has that name."
          on.search={@search = value}
          required
        />
      </label>
    </div>
    <Field label="What's changing" name="note" placeholder="Adds a coupon box" required/>
    <button>"Announce"</button>
  </form>
}

view ChangeCard(board: Board, change: Change, may_plan: Bool, is_picked: Bool, on.pick: Bool) {
  live name = board.screen_name(change.screen_id)
  live prepared = board.languages.filter(language => language.prepared.has(change.screen_id))
  live at_risk = board.languages.filter(language => shipping.is_at_risk(language, change))

  <li class="card change" class.picked={is_picked}>
    <header>
      <h2>
        <label>
          <input
            type="checkbox"
            aria-label="Pick {@name}"
            checked={is_picked}
            on.change={on.pick(checked)}
          />
          {@name}
        </label>
      </h2>
      if may_plan { <CallOffButton board={board} change={change}/> }
    </header>
    <p class="note">{change.note}</p>
    <p class="prepared" class.muted={@prepared.is_empty()}>"Prepared in {listed(@prepared)}"</p>
    <p class="at-risk" class.warning={not @at_risk.is_empty()} class.muted={@at_risk.is_empty()}>
      "At risk in {listed(@at_risk)}"
    </p>
  </li>
}

view CallOffButton(board: Board, change: Change) {
  live decision = calls.deciding_on(Marks.of(board, change))
  live name = board.screen_name(change.screen_id)

  <button
    class="ghost small"
    aria-label="Call off the change to {@name}"
    on.click={
      if await dialog.confirm(
        "Call off the change to “{@name}”?",
        detail: "The marks that leads have made for its new wording are discarded.",
        accept: "Call it off",
        is_destructive: true,
      ) {
        await Server.changes.call_off(@decision.seen)
      }
    }
  >
    "Call off"
  </button>
}

fn listed(languages: [Language]) -> Text {
  if languages.is_empty() { "no language" } else { locale.list(languages.map(it => it.name)) }
}

// The new wording that's waiting to ship, from which anyone can pick some to see a forecast.
import calls { Seen }
import widgets/dialog
import ../../share/board { Board, Change, ChangeId }
import ../../share/marks
import ../../src/account
import ../../src/changes
import ../../src/overview
import ./forecast_panel { ForecastPanel }
import ./layout { Field, Shell }
import ./move_dialog { MoveDialog }
import ./phrases
import ./screen_field { ScreenField }
import ./sending { request_sender }

view ChangesPage() at "/changes" in Shell {
  live me = await Server.account.me()
  live board = await Server.overview.get()
  var picked_ids: List<ChangeId> = []
  var moving: Change? = none
  live requests = request_sender(@board)

  fn pick(change: Change) {
    // Earlier picks that have all gone left an empty forecast, so they need no warning.
    if not @board.waiting.any(it => @picked_ids.has(it.id)) { @picked_ids.clear() }
    @picked_ids.push(change.id)
    @requests.pick(change)
  }

  <title>"Changes"</title>
  <header>
    <hgroup>
      <h1>"Changes"</h1>
      <p>"New wording that leads can prepare before it ships. Shoppers don't see it until then."</p>
    </hgroup>
  </header>
  if @me.may_plan { <AnnounceForm board={@board}/> }
  if @board.waiting.is_empty() {
    <p class="empty">"No changes are waiting."</p>
  } else {
    <ol class="changes" aria-label="Waiting changes">
      for change in @board.waiting {
        <ChangeCard
          board={@board}
          change={change}
          requests={@requests}
          may_plan={@me.may_plan}
          is_picked={@picked_ids.has(change.id)}
          on.pick={if value { pick(change) } else { @picked_ids.retain(id => id != change.id) }}
          on.move={@moving = change}
        />
      }
    </ol>
    <ForecastPanel
      board={@board}
      picked_ids={@picked_ids}
      requests={@requests}
      may_plan={@me.may_plan}
    />
  }
  if @moving is some(change) {
    <MoveDialog board={@board} opened={change} requests={@requests} on.close={@moving = none}/>
  }
}

view AnnounceForm(board: Board) {
  // allow(unchecked-edit): This only adds a change, and the screens are just its choices.
  <form
    class="card inline-form"
    key={1}
    on.submit={
      await Server.changes.announce(form)
      form.reset()
      Window.focus("reworded-screen")
    }
  >
    <ScreenField label="Screen" id="reworded-screen" board={board}/>
    <Field label="What's changing" name="note" placeholder="Adds a coupon box" required/>
    <button>"Announce"</button>
  </form>
}

view ChangeCard(
  board: Board,
  change: Change,
  requests: request_sender,
  may_plan: Bool,
  is_picked: Bool,
  on.pick: Bool,
  on.move,
) {
  live name = board.screen_name(change.screen_id)
  live prepared = board.languages_that_prepared(change.screen_id)
  live at_risk = board.languages.filter(language => marks.is_at_risk(language, change))

  <li class="card change" class.picked={is_picked}>
    <header>
      <h2>
        <label>
          <input
            type="checkbox"
            aria-label="Pick {@name}"
            checked={is_picked}
            on.change={on.pick(checked)}
          />
          {@name}
        </label>
      </h2>
      if may_plan {
        <div class="row-buttons">
          <button
            class="ghost small"
            aria-label="Move the change from {@name}"
            on.click={on.move()}
          >
            "Move"
          </button>
          <CallOffButton board={board} change={change} requests={requests}/>
        </div>
      }
    </header>
    <p class="note">{change.note}</p>
    <p class="prepared" class.muted={@prepared.is_empty()}>
      "Prepared in {phrases.languages(@prepared)}"
    </p>
    <p class="at-risk" class.warning={not @at_risk.is_empty()} class.muted={@at_risk.is_empty()}>
      "At risk in {phrases.languages(@at_risk)}"
    </p>
  </li>
}

view CallOffButton(board: Board, change: Change, requests: request_sender) {
  live name = board.screen_name(change.screen_id)

  <button
    class="ghost small"
    aria-label="Call off the change to {@name}"
    on.click={
      if await dialog.confirm(
        "Call off the change to “{@name}”?",
        detail: "The marks that leads have made for its new wording are discarded.",
        accept: "Call it off",
        is_destructive: true,
      ) {
        await requests.save(known => {
          // allow(unchecked-edit): These are the marks that they know of, and not refreshed ones.
          await Server.changes.call_off(Seen.of(known.change(board, change)))
          [:ended(change.id)]
        })
      }
    }
  >
    "Call off"
  </button>
}

// Every screen, by area, with a box that a language's leads tick when it's ready, and a second for
// any new wording that's waiting.
import ../../share/board { Board, Change, Language, Screen }
import ../../share/coverage { Coverage }
import ../../share/marks
import ../../src/readiness
import ./phrases
import ./sending { request_sender }
import ./wording_badges { OutOfDateLabel }

pub view ChecklistTab(board: Board, language: Language, requests: request_sender, may_lead: Bool) {
  live coverage = Coverage.of(board, language)

  <div class="stack">
    <p class="muted">
      if may_lead {
        "Tick each screen that's ready in {language.name}. It's saved as you go."
      } else {
        "Only a lead for {language.name} can change what's ready."
      }
    </p>
    if board.screens.is_empty() { <p class="empty">"No screens have been listed yet."</p> }
    <div class="areas">
      for area in board.areas() {
        screens = board.screens.filter(screen => screen.area == area)
        <div class="card">
          <h2>
            if area.is_empty() { "Other screens" } else { {area} }
            <small class="muted">
              " {screens.count(it => language.ready.has(it.id))} of {screens.size}"
            </small>
          </h2>
          for screen in screens {
            source = @coverage.source(screen.id)
            <label>
              <ReadyBox
                language={language}
                screen={screen}
                requests={requests}
                disabled={not may_lead}
              />
              <span class="name">{screen.name}</span>
              if source != :chosen {
                <span class="source-tag from-{source.name}">
                  {source.shown_in(board, language)}
                </span>
              }
            </label>
            <OutOfDateLabel board={board} language={language} screen_id={screen.id}/>
            if board.waiting_change(screen.id) is some(change) {
              <label class="new-wording">
                <PreparedBox
                  language={language}
                  screen={screen}
                  change={change}
                  requests={requests}
                  disabled={not may_lead}
                />
                <span class="name">"New wording " <small class="muted">{change.note}</small></span>
                if marks.is_at_risk(language, change) {
                  <span class="badge warning">"At risk"</span>
                }
              </label>
            }
          }
        </div>
      }
    </div>
  </div>
}

// The box shows what's being saved until the server replies. If that's refused, it goes back.
view ReadyBox(language: Language, screen: Screen, requests: request_sender, ...input) {
  live saving = Server.readiness.set_ready.pending.last_where(call => {
    call.args.language.id == language.id and call.args.screens.any(it => it.screen_id == screen.id)
  })

  action mark(is_ready: Bool) {
    overlap if running

    await requests.send(known => {
      await Server.readiness.set_ready(
        known.language(language),
        [known.wording(screen.id)],
        is_ready,
      )
    })
  }

  <input
    type="checkbox"
    aria-label="{screen.name} is ready"
    checked={@saving?.args.is_ready else language.ready.has(screen.id)}
    on.change={mark(checked)}
    ...
  />
}

view PreparedBox(
  language: Language,
  screen: Screen,
  change: Change,
  requests: request_sender,
  ...input,
) {
  live saving = Server.readiness.set_prepared.pending.last_where(call => {
    call.args.language.id == language.id
      and call.args.screen_id == screen.id
      and call.args.seen.value == change.id
  })

  action mark(is_ready: Bool) {
    overlap if running

    await requests.send(known => {
      await Server.readiness.set_prepared(
        known.language(language),
        screen.id,
        known.new_wording(change),
        is_ready,
      )
    })
  }

  <input
    type="checkbox"
    aria-label="New wording of {screen.name} is ready: {change.note}"
    checked={@saving?.args.is_ready else language.prepared.has(screen.id)}
    on.change={mark(checked)}
    ...
  />
}

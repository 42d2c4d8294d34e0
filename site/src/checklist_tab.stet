// Every screen, by area, with a box that a language's leads tick when it's ready.
import ../../share/board { Board, Language, Screen }
import ../../share/coverage { Coverage }
import ../../src/readiness
import ./last_seen { last_seen }
import ./wording

pub view ChecklistTab(board: Board, language: Language, may_lead: Bool) {
  live coverage = Coverage.of(board, language)
  live seen = last_seen(language)

  <div class="stack">
    <p class="muted">
      if may_lead {
        "Tick each screen that's ready in {language.name}. It's saved as you go."
      } else {
        "Only a lead for {language.name} can change what's ready."
      }
    </p>
    if board.screens.is_empty() { <p class="empty">"No screens have been listed yet."</p> }
    <div class="areas">
      for area in board.areas() {
        screens = board.screens.filter(screen => screen.area == area)
        <div class="card">
          <h2>
            if area.is_empty() { "Other screens" } else { {area} }
            <small class="muted">
              " {screens.count(it => language.ready.has(it.id))} of {screens.size}"
            </small>
          </h2>
          for screen in screens {
            source = @coverage.source(screen.id)
            <label>
              <ReadyBox language={language} screen={screen} seen={@seen} disabled={not may_lead}/>
              <span class="name">{screen.name}</span>
              if source != :chosen {
                <span class="source-tag from-{source.name}">
                  {source.shown_in(board, language)}
                </span>
              }
            </label>
          }
        </div>
      }
    </div>
  </div>
}

// The box shows what's being saved until the server replies. If that's refused, it goes back.
view ReadyBox(language: Language, screen: Screen, seen: last_seen, ...input) {
  live saving = Server.readiness.set_ready.pending.last_where(call => {
    call.args.language.id == language.id and call.args.screen_ids.has(screen.id)
  })

  <input
    type="checkbox"
    aria-label="{screen.name} is ready"
    checked={@saving?.args.is_ready else language.ready.has(screen.id)}
    on.change={Server.readiness.set_ready(seen.take_language(), [screen.id], checked)}
    ...
  />
}

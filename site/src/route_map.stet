// Draws a journey like a metro line. Each language that the shopper may meet has a lane, each step
// is a stop in the lane of its language, and each switch is a jump between lanes. A long journey
// goes on in further rows, so that no switch is out of sight.
import icons { Icon }
import ../../share/board { Board, Journey, Language }
import ../../share/coverage { Coverage, Source, switches_at }
import ../../share/verdict { screens_to_go }
import ./phrases

// `heading` says what the drawing is of, which is the journey or the language.
pub view RouteMap(
  board: Board,
  language: Language,
  coverage: Coverage,
  journey: Journey,
  heading: view(),
) {
  live lanes = lanes_of(language)
  live path = coverage.path(journey)
  live columns = stops_per_row(@path.size)

  <article class="card route">
    <header>
      heading()
      <Verdict
        coverage={coverage}
        journey={journey}
        words={phrases.verdict(board, language, coverage, journey)}
      />
    </header>
    <div
      class="map"
      class.crowded={@columns > 7}
      style.--columns="{@columns}"
      style.--lane-count="{@lanes.size}"
      role="group"
      aria-label="{journey.name} in {language.name}"
    >
      for first in 0..@path.size by @columns key first {
        <div class="lanes" aria-hidden="true">
          for lane in @lanes {
            <span class="from-{lane.name}">{lane.shown_in(board, language)}</span>
          }
        </div>
        <ol start="{first + 1}">
          for step in first..min(first + @columns, @path.size) key step {
            source = @path[step]
            screen_name = board.screen_name(journey.steps[step])
            shown_in = source.shown_in(board, language)
            <li
              class="stop from-{source.name}"
              class.previewed={source == :chosen and not language.ready.has(journey.steps[step])}
              data-tip="{screen_name}, in {shown_in}"
            >
              <div class="track">
                if step > 0 {
                  <Link
                    lanes={@lanes}
                    from={@path[step - 1]}
                    to={source}
                    is_switch={switches_at(@path, step)}
                  />
                }
                <span class="dot" style.--lane="{lane_number(@lanes, source)}"></span>
              </div>
              <span class="name">{screen_name}</span>
              <span class="sr-only">" in {shown_in}"</span>
            </li>
          }
        </ol>
      }
    </div>
  </article>
}

// Ten stops fit across a phone, and the rows share the steps evenly.
fn stops_per_row(step_count: Int) -> Int { step_count.ceil_div(step_count.ceil_div(10)) }

fn lanes_of(language: Language) -> List<Source> {
  Source.all.filter(source => source != :fallback or language.fallback is not none)
}

fn lane_number(lanes: [Source], source: Source) -> Int {
  lanes.count(lane => Int(lane) < Int(source))
}

// The line from the stop before. It's stretched to fit, and each lane is 2 units high.
view Link(lanes: [Source], from: Source, to: Source, is_switch: Bool) {
  start = 2 * lane_number(lanes, from) + 1
  end = 2 * lane_number(lanes, to) + 1

  <svg
    class="link"
    class.switch={is_switch}
    viewBox="0 0 10 {2 * lanes.size}"
    preserveAspectRatio="none"
    aria-hidden="true"
  >
    <path d="M0 {start} C6 {start} 4 {end} 10 {end}"/>
  </svg>
}

view Verdict(coverage: Coverage, journey: Journey, words: Str) {
  missing = screens_to_go(coverage, journey).size

  <p class="verdict">
    if coverage.completes(journey) {
      <span class="badge success"><Icon name={icons.check}/>{words}</span>
    } else {
      <small class="muted">"{phrases.screens(missing)} to go "</small>
      <span class="badge danger">{words}</span>
    }
  </p>
}

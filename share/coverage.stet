// Which language a shopper meets on each screen, and what that does to their journeys.
import ./board { Board, Journey, Language, ScreenId }

// Where a screen's words come from. Two screens are in different languages exactly when their
// sources differ, as `switches_are_real` proves.
pub type Source = chosen | fallback | english

// The name of the language that a screen from this source is shown in.
pub fn Source.shown_in(self, board: Board, language: Language) -> Text {
  claim if self is :chosen { result == language.name }
  claim if self is :english { result == "English" }
  claim if self is :fallback
      and language.fallback is some(id)
      and board.language(id) is some(other) {
    result == other.name
  }

  match self {
    :chosen => language.name
    :fallback => board.fallback_of(language)?.name else "English"
    :english => "English"
  }
}

// The screens that are ready in a shopper's language, and those that are ready in its fallback.
pub data Coverage { ready: Set<ScreenId>, ready_in_fallback: Set<ScreenId> = Set() }

// The fallback's own fallback plays no part.
pub fn Coverage.of(board: Board, language: Language) -> Coverage {
  claim identical(result.ready, language.ready)
  claim if language.fallback is some(id) and board.language(id) is some(fallback) {
    identical(result.ready_in_fallback, fallback.ready)
  } else {
    result.ready_in_fallback.is_empty()
  }

  if board.fallback_of(language) is some(fallback) {
    Coverage { ready: language.ready, ready_in_fallback: fallback.ready }
  } else {
    Coverage { ready: language.ready }
  }
}

// How things would stand if this screen were ready too.
pub fn Coverage.with_ready(self, screen: ScreenId) -> Coverage {
  claim every other: ScreenId {
    result.ready.has(other) == (other == screen or @ready.has(other))
  }

  claim identical(result.ready_in_fallback, @ready_in_fallback)

  var improved = copy self
  _ = improved.ready.add(screen)
  improved
}

pub fn Coverage.with_all_ready(self, screens: [ScreenId]) -> Coverage {
  claim every other: ScreenId {
    result.ready.has(other) == (screens.has(other) or @ready.has(other))
  }

  claim identical(result.ready_in_fallback, @ready_in_fallback)

  var improved = copy self
  for screen in screens { _ = improved.ready.add(screen) }
  improved
}

pub fn Coverage.source(self, screen: ScreenId) -> Source {
  claim (result == :chosen) == @ready.has(screen)
  claim (result == :english) == (not @ready.has(screen) and not @ready_in_fallback.has(screen))

  if @ready.has(screen) {
    :chosen
  } else if @ready_in_fallback.has(screen) {
    :fallback
  } else {
    :english
  }
}

// The source of each step.
pub fn Coverage.path(self, journey: Journey) -> List<Source> {
  claim result.size == journey.steps.size
  claim every i, step in journey.steps { result[i] == @source(step) }

  journey.steps.map(step => @source(step))
}

// Whether the shopper arrives at this step from a screen in another language.
pub fn switches_at(path: [Source], step: Int) -> Bool {
  claim result == (1 <= step < path.size and path[step] != path[step - 1])

  0 < step < path.size and path[step - 1] != path[step]
}

// What every figure of switches is claimed to count.
pub spec fn switches_on(coverage: Coverage, steps: [ScreenId]) -> Int {
  range_list(1, steps.size).count(i => coverage.source(steps[i]) != coverage.source(steps[i - 1]))
}

pub fn Coverage.switches(self, journey: Journey) -> Int {
  claim result == switches_on(self, journey.steps)

  path = @path(journey)
  var count = 0
  for step in 1..path.size {
    if switches_at(path, step) { count += 1 }
  }

  count
}

pub fn Coverage.completes(self, journey: Journey) -> Bool {
  claim result == (every step in journey.steps { @source(step) == :chosen })

  journey.steps.all(step => @ready.has(step))
}

pub fn Coverage.complete_count(self, journeys: [Journey]) -> Int {
  // The ranking's claims rest on this count, so it has one of its own.
  claim result == journeys.count(journey => journey.steps.all(step => @ready.has(step)))

  journeys.count(journey => @completes(journey))
}

// With no journeys to go by, a language isn't called ready.
pub fn Coverage.completes_all(self, journeys: [Journey]) -> Bool {
  claim result == (0 < @complete_count(journeys) == journeys.size)

  not journeys.is_empty() and journeys.all(journey => @completes(journey))
}

pub fn Coverage.switch_count(self, journeys: [Journey]) -> Int {
  claim result == journeys.sum(journey => switches_on(self, journey.steps))

  journeys.sum(journey => @switches(journey))
}

// None is for a count that would mislead. A journey that's wholly in the wrong language has no
// switches, which isn't good news.
pub fn Coverage.switches_to_show(self, journeys: [Journey]) -> Int? {
  claim result is none or result == @switch_count(journeys)
  claim (result is none)
    == (@switch_count(journeys) == 0 and @complete_count(journeys) < journeys.size)

  count = @switch_count(journeys)
  if count > 0 or @complete_count(journeys) == journeys.size { count } else { none }
}

// ## What must never happen

// Nobody is told that a journey is complete while a shopper would meet another language on it.
pub proof fn complete_means_no_surprises(coverage: Coverage, journey: Journey) {
  claim if coverage.completes(journey) {
    coverage.switches(journey) == 0 and every source in coverage.path(journey) { source == :chosen }
  }
}

// A switch is never counted where the shopper stays in one language, or missed where they don't.
pub proof fn switches_are_real(board: Board, position: Int, first: ScreenId, second: ScreenId) {
  require board.hangs_together() and 0 <= position < board.languages.size

  spec language = board.languages[position]
  spec coverage = Coverage.of(board, language)
  spec (from, to) = (coverage.source(first), coverage.source(second))
  claim (from == to) == (from.shown_in(board, language) == to.shown_in(board, language))
}

// A fallback never makes a journey look complete, however much of it is ready.
pub proof fn fallback_completes_nothing(coverage: Coverage, other: Coverage, journey: Journey) {
  claim if identical(coverage.ready, other.ready) {
    coverage.completes(journey) == other.completes(journey)
  }
}

// Which untranslated screen to do next.
import unicode
import ./board { Journey, Screen, ScreenId }
import ./coverage { Coverage, switches_on }

pub data Candidate {
  screen: Screen,
  completes: Int,  // how many more journeys would be complete if it alone became ready
  visits: Int,     // how many journeys pass through it
}

// Whether this screen is all that keeps the journey from being complete.
pub fn is_last_gap(coverage: Coverage, journey: Journey, screen: ScreenId) -> Bool {
  claim result
    == (coverage.with_ready(screen).completes(journey) and not coverage.completes(journey))

  not coverage.ready.has(screen)
    and journey.steps.has(screen)
    and journey.steps.all(step => step == screen or coverage.ready.has(step))
}

// A journey that comes back to the screen counts once.
pub fn visits(journeys: [Journey], screen: ScreenId) -> Int {
  claim result == journeys.count(journey => journey.steps.any(step => step == screen))

  journeys.count(journey => journey.steps.has(screen))
}

fn assess(coverage: Coverage, journeys: [Journey], screen: Screen) -> Candidate {
  claim result.screen == screen
  claim result.completes == gain(coverage, journeys, screen.id)
  claim result.visits == visits(journeys, screen.id)

  Candidate {
    screen,
    completes: journeys.count(journey => is_last_gap(coverage, journey, screen.id)),
    visits: visits(journeys, screen.id),
  }
}

// How far the count of complete journeys would really rise.
spec fn gain(coverage: Coverage, journeys: [Journey], screen: ScreenId) -> Int {
  coverage.with_ready(screen).complete_count(journeys) - coverage.complete_count(journeys)
}

spec fn breaks_tie_rightly(above: Candidate, below: Candidate) -> Bool {
  if above.completes != below.completes { return true }
  if above.visits != below.visits { return above.visits > below.visits }
  unicode.trim(above.screen.name).lower_ascii() <= unicode.trim(below.screen.name).lower_ascii()
}

pub fn rank(coverage: Coverage, screens: [Screen], journeys: [Journey]) -> List<Candidate> {
  // It lists each screen that isn't ready, once, and no other.
  claim result.size == screens.count(screen => not coverage.ready.has(screen.id))
  claim every screen in screens {
    coverage.ready.has(screen.id) or any candidate in result { candidate.screen == screen }
  }

  claim every candidate in result { not coverage.ready.has(candidate.screen.id) }

  // Translating a screen completes just as many journeys as the ranking promised.
  claim every candidate in result {
    candidate.completes == gain(coverage, journeys, candidate.screen.id)
  }

  // No screen ranks above one that would complete more.
  claim every i in 1..result.size { result[i - 1].completes >= result[i].completes }

  // Ties go to the screen that's in more journeys, and then by name.
  claim every candidate in result { candidate.visits == visits(journeys, candidate.screen.id) }
  claim every i in 1..result.size { breaks_tie_rightly(result[i - 1], result[i]) }

  var candidates = screens
    .filter(screen => not coverage.ready.has(screen.id))
    .map(screen => assess(coverage, journeys, screen))
  candidates.sort_by(it => (-it.completes, -it.visits, unicode.trim(it.screen.name).lower_ascii()))
  candidates
}

// How many more switches there would be if this screen were ready. That's usually below zero, but
// one screen that's translated among English ones makes two new switches.
pub fn switch_change(coverage: Coverage, journeys: [Journey], screen: ScreenId) -> Int {
  claim journeys.sum(it => switches_on(coverage, it.steps)) + result
    == journeys.sum(it => switches_on(coverage.with_ready(screen), it.steps))

  coverage.with_ready(screen).switch_count(journeys) - coverage.switch_count(journeys)
}

// ## What must never happen

// A screen is never said to complete more journeys than it's in, or to change the switches if it's
// in none.
pub proof fn promises_need_visits(coverage: Coverage, journeys: [Journey], screen: ScreenId) {
  claim 0 <= gain(coverage, journeys, screen) <= visits(journeys, screen)
  claim if visits(journeys, screen) == 0
      and switch_change(coverage, journeys, screen) returns change {
    change == 0
  }
}

// What the board says about one journey in one language.
import ./board { Journey, ScreenId }
import ./coverage { Coverage, Source, switches_on }
import ./ranking

// A journey that's wholly in the wrong language has no switches, which mustn't read as good news.
pub type Verdict = complete | switches(Int) | all_in(Source)

pub fn Verdict.of(coverage: Coverage, journey: Journey) -> Verdict {
  claim (result is :complete) == (every step in journey.steps { coverage.ready.has(step) })
  claim if result is :switches(count) { 0 < count == switches_on(coverage, journey.steps) }
  claim if result is :all_in(source) {
    source != :chosen and every step in journey.steps { coverage.source(step) == source }
  }

  if coverage.completes(journey) { return :complete }
  count = coverage.switches(journey)
  if count > 0 { :switches(count) } else { :all_in(coverage.source(journey.steps[0])) }
}

// The screens that have to be translated for this journey to be complete.
pub fn screens_to_go(coverage: Coverage, journey: Journey) -> Set<ScreenId> {
  claim every screen: ScreenId {
    result.has(screen) == (journey.steps.has(screen) and not coverage.ready.has(screen))
  }

  Set.of(journey.steps.filter(step => not coverage.ready.has(step)))
}

// ## What must never happen

// A journey that isn't complete never has "0 screens to go", and if the ranking says that a screen
// would complete it, there's no other to go.
pub proof fn screens_to_go_agree(coverage: Coverage, journey: Journey, screen: ScreenId) {
  claim if screens_to_go(coverage, journey) returns to_go {
    (to_go.size == 0) == coverage.completes(journey)
      and ranking.is_last_gap(coverage, journey, screen) == (to_go.size == 1 and to_go.has(screen))
  }
}

// What the board would show if some of the waiting changes were shipped.
import ./board { Board, Change, Journey, Language, LanguageId, ScreenId }
import ./coverage { Coverage, switches_on }
import ./marks

// One language's figures, now and afterwards.
pub data Outlook {
  id: LanguageId,
  name: Text,
  complete_now: Int,
  complete_after: Int,
  switches_now: Int,
  switches_after: Int,
  broken: List<Journey>,  // those that would stop being complete
}

// Whether `then` is this board once these screens have shipped, in all that shoppers could notice.
pub spec fn is_after(board: Board, then: Board, screen_ids: [ScreenId]) -> Bool {
  then.journeys == board.journeys
    and then.languages.size == board.languages.size
    and every i, language in board.languages {
      is_shipped_in(language, then.languages[i], screen_ids)
    }
}

spec fn is_shipped_in(was: Language, now: Language, screen_ids: [ScreenId]) -> Bool {
  now.id == was.id and now.fallback == was.fallback and every id: ScreenId {
    now.ready.has(id) == if screen_ids.has(id) { was.prepared.has(id) } else { was.ready.has(id) }
  }
}

// Whether an outlook has the figures that the two boards show for the language at this position.
spec fn comes_true(outlook: Outlook, board: Board, then: Board, position: Int) -> Bool {
  language = board.languages[position]
  (now, after) = (Coverage.of(board, language), Coverage.of(then, then.languages[position]))
  outlook.id == language.id
    and outlook.name == language.name
    and outlook.complete_now == now.complete_count(board.journeys)
    and outlook.complete_after == after.complete_count(then.journeys)
    and outlook.switches_now == board.journeys.sum(it => switches_on(now, it.steps))
    and outlook.switches_after == then.journeys.sum(it => switches_on(after, it.steps))
    and every journey: Journey {
      outlook.broken.has(journey)
        == (board.journeys.has(journey) and now.completes(journey) and not after.completes(journey))
    }
}

pub fn forecast(board: Board, screen_ids: [ScreenId]) -> List<Outlook> {
  claim result.size == board.languages.size
  claim every later: Board {
    if is_after(board, later, screen_ids) {
      every i, it in result { comes_true(it, board, later, i) }
    }
  }

  // Every language ships at once, so a fallback is taken as it would be afterwards too.
  then = Board { ..board, languages: board.languages.map(it => after_shipping(it, screen_ids)) }
  outlooks = List.filled_by(board.languages.size, position => outlook(board, then, position))
  prove every later: Board {
    every i, it in outlooks {
      if is_after(board, later, screen_ids) { comes_true(it, board, later, i) }
    }
  } by {
    if is_after(board, later, screen_ids) { outcomes_agree(board, then, later, screen_ids, i, it) }
  }

  outlooks
}

// Two boards that are both after the same shipping have the same figures.
proof fn outcomes_agree(
  board: Board,
  then: Board,
  later: Board,
  screen_ids: [ScreenId],
  position: Int,
  it: Outlook,
) {
  require is_after(board, then, screen_ids) and is_after(board, later, screen_ids)
  require 0 <= position < board.languages.size and comes_true(it, board, then, position)
  claim comes_true(it, board, later, position)

  sources_agree(board, then, later, screen_ids, position)
  figures_agree(
    Coverage.of(then, then.languages[position]),
    Coverage.of(later, later.languages[position]),
    board.journeys,
  )
}

proof fn sources_agree(
  board: Board,
  then: Board,
  later: Board,
  screen_ids: [ScreenId],
  position: Int,
) {
  require is_after(board, then, screen_ids) and is_after(board, later, screen_ids)
  require 0 <= position < board.languages.size
  claim every id: ScreenId {
    Coverage.of(then, then.languages[position]).source(id)
      == Coverage.of(later, later.languages[position]).source(id)
  }
}

proof fn figures_agree(first: Coverage, second: Coverage, journeys: [Journey]) {
  require every id: ScreenId { first.source(id) == second.source(id) }
  claim every it: Journey { first.completes(it) == second.completes(it) }
  claim first.complete_count(journeys) == second.complete_count(journeys)
  claim journeys.sum(it => switches_on(first, it.steps))
    == journeys.sum(it => switches_on(second, it.steps))
}

fn after_shipping(language: Language, screen_ids: [ScreenId]) -> Language {
  claim is_shipped_in(language, result, screen_ids)

  kept = language.ready.keys().filter(id => not screen_ids.has(id))
  Language { ..language, ready: Set.of(kept + screen_ids.filter(id => language.prepared.has(id))) }
}

fn outlook(board: Board, then: Board, position: Int) -> Outlook {
  require 0 <= position < board.languages.size == then.languages.size
  claim if then.journeys == board.journeys { comes_true(result, board, then, position) }

  language = board.languages[position]
  (now, after) = (Coverage.of(board, language), Coverage.of(then, then.languages[position]))
  Outlook {
    id: language.id,
    name: language.name,
    complete_now: now.complete_count(board.journeys),
    complete_after: after.complete_count(board.journeys),
    switches_now: now.switch_count(board.journeys),
    switches_after: after.switch_count(board.journeys),
    broken: board.journeys.filter(
      journey => now.completes(journey) and not after.completes(journey)
    ),
  }
}

// ## What must never happen

// Shipping never breaks a journey unless one of its screens was shown as at risk.
pub proof fn only_screens_at_risk_break(
  was: Language,
  now: Language,
  picked: [Change],
  journey: Journey,
) {
  require is_shipped_in(was, now, picked.map(change => change.screen_id))

  claim if Coverage { ready: was.ready }.completes(journey)
      and not Coverage { ready: now.ready }.completes(journey) {
    any change in picked {
      journey.steps.has(change.screen_id) and marks.is_at_risk(was, change)
    }
  }
}

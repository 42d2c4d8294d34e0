// What the board would show if some of the waiting changes were shipped.
import ./board { Board, Journey, Language, LanguageId, ScreenId }
import ./coverage { Coverage }

// One language's figures, now and afterwards.
pub data Outlook {
  id: LanguageId,
  name: Text,
  complete_now: Int,
  complete_after: Int,
  switches_now: Int,
  switches_after: Int,
  broken: List<Journey>,  // those that would stop being complete
}

pub fn forecast(board: Board, screen_ids: [ScreenId]) -> List<Outlook> {
  // Every language ships at once, so a fallback is taken as it would be afterwards too.
  then = Board { ..board, languages: board.languages.map(it => after_shipping(it, screen_ids)) }
  List.filled_by(board.languages.size, position => outlook(board, then, position))
}

fn after_shipping(language: Language, screen_ids: [ScreenId]) -> Language {
  kept = language.ready.keys().filter(id => not screen_ids.has(id))
  Language { ..language, ready: Set.of(kept + screen_ids.filter(id => language.prepared.has(id))) }
}

fn outlook(board: Board, then: Board, position: Int) -> Outlook {
  language = board.languages[position]
  (now, after) = (Coverage.of(board, language), Coverage.of(then, then.languages[position]))
  Outlook {
    id: language.id,
    name: language.name,
    complete_now: now.complete_count(board.journeys),
    complete_after: after.complete_count(board.journeys),
    switches_now: now.switch_count(board.journeys),
    switches_after: after.switch_count(board.journeys),
    broken: board.journeys.filter(
      journey => now.completes(journey) and not after.completes(journey)
    ),
  }
}

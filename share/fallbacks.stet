// The comparison that a lead chooses a fallback from.
import fields
import ./board { Board, Language, LanguageId }
import ./coverage { Coverage, switches_on }

// The figures are what they would be with this fallback. English has no id.
pub data Choice { id: Text?, name: Text, in_fallback: Int, in_english: Int, switches: Int }

pub Choice is fields.Fields

// What to save as the language's fallback, to make this choice.
pub fn Choice.fallback(self) -> LanguageId? { @id.map(id => LanguageId(id)) }

// Whether a choice's figures are the ones that the board would show once it had been saved.
spec fn comes_true(board: Board, language: Language, choice: Choice) -> Bool {
  then = Coverage.of(board, Language { ..language, fallback: choice.fallback() })
  choice.in_fallback == board.screens.count(screen => then.source(screen.id) == :fallback)
    and choice.in_english == board.screens.count(screen => then.source(screen.id) == :english)
    and choice.switches == board.journeys.sum(journey => switches_on(then, journey.steps))
}

fn weigh(board: Board, language: Language, fallback: LanguageId?, name: Str) -> Choice {
  claim result.fallback() == fallback and result.name == name
  claim comes_true(board, language, result)

  coverage = Coverage.of(board, Language { ..language, fallback })
  Choice {
    id: fallback.map(id => Text(id)),
    name,
    in_fallback: board.screens.count(screen => coverage.source(screen.id) == :fallback),
    in_english: board.screens.count(screen => coverage.source(screen.id) == :english),
    switches: coverage.switch_count(board.journeys),
  }
}

pub fn compare(board: Board, language: Language) -> List<Choice> {
  // It offers English and then each other language, under its own name, and nothing else.
  claim result.size == 1 + board.languages.count(other => other.id != language.id)
  claim result[0].fallback() is none and result[0].name == "English"
  claim every other in board.languages {
    other.id == language.id
      or any choice in result { choice.fallback() == other.id and choice.name == other.name }
  }

  claim every choice in result { choice.fallback() != language.id }
  claim every choice in result { comes_true(board, language, choice) }

  others = board.languages.filter(other => other.id != language.id)
  [weigh(board, language, none, "English")]
    + others.map(other => weigh(board, language, other.id, other.name))
}

// ## What must never happen

// However a choice fills the gaps, it never hides an untranslated screen or counts one twice.
pub proof fn every_gap_is_counted(board: Board, language: Language, choice: Choice) {
  claim if comes_true(board, language, choice) {
    choice.in_fallback + choice.in_english
      == board.screens.count(screen => not language.ready.has(screen.id))
  }
}

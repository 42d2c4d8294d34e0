import ./board { JourneyId, LanguageId, Steps }

// In these tests each letter is a screen.
pub fn screens(letters: Str) -> List<ScreenId> {
  var ids = List<ScreenId>()
  for letter in letters.chars { ids.push(ScreenId("{letter}")) }
  ids
}

pub fn journey(letters: Str) -> Journey {
  steps = Steps.of(screens(letters)) else panic("a journey has 1 to 40 steps")
  Journey { id: JourneyId(letters), name: "A journey", steps }
}

pub fn covering(ready: Str, in_fallback: Str = "") -> Coverage {
  Coverage { ready: Set.of(screens(ready)), ready_in_fallback: Set.of(screens(in_fallback)) }
}

test "a screen is in the chosen language, or else the fallback, or else English" {
  expect covering("ab", in_fallback: "bc").path(journey("abcd"))
    == [:chosen, :chosen, :fallback, :english]
}

test "each change of language between two steps is a switch" {
  tamil = covering("ab", in_fallback: "c")
  expect tamil.switches(journey("ab")) == 0
  expect tamil.switches(journey("acb")) == 2
  expect tamil.switches(journey("cd")) == 1
  expect tamil.switches(journey("adadc")) == 4
  expect tamil.switch_count([journey("acb"), journey("cd")]) == 3
}

test "a journey that's all in the fallback, or all in English, has no switches and isn't complete" {
  (tamil, trip) = (covering("a", in_fallback: "bc"), journey(each("bc", "de", "b")))
  expect tamil.switches(trip) == 0 and not tamil.completes(trip)
  expect tamil.complete_count([trip, journey("aa")]) == 1
}

pub fn language(name: Str, ready: Str, fallback: Str) -> Language {
  Language {
    id: LanguageId(name),
    name,
    ready: Set.of(screens(ready)),
    fallback: LanguageId(fallback),
  }
}

test "a fallback's own fallback is never shown, even if two languages name each other" {
  konkani = language("Konkani", "a", "Marathi")
  marathi = language("Marathi", "b", each("Hindi", "Konkani"))
  board = Board { languages: [konkani, marathi, language("Hindi", "abc", "Marathi")] }
  expect Coverage.of(board, konkani).path(journey("abc")) == [:chosen, :fallback, :english]
}

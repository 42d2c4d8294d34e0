import ./coverage { journey, language, screens }

fn outlooks(languages: List<Language>, shipped: Str) -> List<Text> {
  board = Board { journeys: [journey("ab"), journey("bc")], languages }
  forecast(board, screens(shipped)).map(it => {
    broken = it.broken.map(trip => Text(trip.id)).join(" ")
    "{it.complete_now}>{it.complete_after} {it.switches_now}>{it.switches_after} [{broken}]"
  })
}

fn preparing(base: Language, letters: Str) -> Language {
  Language { ..base, prepared: Set.of(screens(letters)) }
}

test "a journey that breaks is named, though another becomes complete in its place" {
  tamil = preparing(language("Tamil", "ab", "none"), "c")
  expect outlooks([tamil], "ac") == ["1>1 1>1 [ab]"]
  expect outlooks([tamil], "c") == ["1>2 1>0 []"]
  expect outlooks([tamil], "") == ["1>1 1>1 []"]
}

test "a fallback that isn't prepared loses the screen for those who fall back on it too" {
  (konkani, marathi) = (language("Konkani", "", "Marathi"), language("Marathi", "abc", "none"))
  expect outlooks([konkani, marathi], "b") == ["0>0 0>2 []", "2>0 0>2 [ab bc]"]
  expect outlooks([konkani, preparing(marathi, "b")], "b") == ["0>0 0>0 []", "2>2 0>0 []"]
}

test "a board with no languages has no forecast" { expect outlooks([], "a").is_empty() }

import ./board { Screen }
import ./coverage { journey, language, screens }

test "each choice has the figures that it would give, whichever is the fallback now" {
  konkani = language("Konkani", "a", each("Marathi", "Hindi"))
  board = Board {
    screens: screens("abcd").map(id => Screen { id, name: Text(id), area: "" }),
    journeys: [journey("abcd"), journey("cd")],
    languages: [language("Marathi", "ac", "Hindi"), konkani, language("Hindi", "bcd", "Marathi")],
  }

  expect compare(board, konkani) == [
    Choice { id: none, name: "English", in_fallback: 0, in_english: 3, switches: 1 },
    Choice { id: "Marathi", name: "Marathi", in_fallback: 1, in_english: 2, switches: 4 },
    Choice { id: "Hindi", name: "Hindi", in_fallback: 3, in_english: 0, switches: 1 },
  ]
}

test "the only language on an empty board can only fall back on English" {
  tamil = Language { id: LanguageId("Tamil"), name: "Tamil" }
  expect compare(Board { languages: [tamil] }, tamil)
    == [Choice { id: none, name: "English", in_fallback: 0, in_english: 0, switches: 0 }]
}

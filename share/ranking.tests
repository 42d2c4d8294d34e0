import ./coverage { covering, journey, screens }

fn ranked(coverage: Coverage, letters: Str, journeys: [Journey]) -> List<Text> {
  listed = screens(letters).map(id => Screen { id, name: Text(id), area: "" })
  rank(coverage, listed, journeys).map(it => "{it.screen.name} {it.completes}/{it.visits}")
}

test "a screen that completes journeys ranks above one that's only in more of them" {
  journeys = ["ab", "ac", "ca", "de", "dea", "ed"].map(letters => journey(letters))
  expect ranked(covering("a"), "edcbaz", journeys) == ["c 2/2", "b 1/1", "d 0/3", "e 0/3", "z 0/0"]
}

test "a tie goes to the screen that's in more journeys, and then by name" {
  journeys = ["b", "c", "D", "cz", "e"].map(letters => journey(letters))
  expect ranked(covering(""), "eDzcb", journeys) == ["c 1/2", "b 1/1", "D 1/1", "e 1/1", "z 0/1"]
}

test "a stray space doesn't put a screen ahead in a tie" {
  listed = ["Cart", " Search"].map(name => Screen { id: ScreenId(name), name, area: "" })
  expect rank(covering(""), listed, []).map(it => it.screen.name) == ["Cart", " Search"]
}

test "a journey that visits a screen twice counts once" {
  expect ranked(covering("a"), "ab", [journey("bab")]) == ["b 1/1"]
}

test "a screen that's ready only in the fallback still has to be translated" {
  expect ranked(covering("a", in_fallback: "b"), "abc", [journey("abc"), journey("ab")])
    == ["b 1/2", "c 0/1"]
}

test "with no journeys the screens go by name, and with nothing left the ranking is empty" {
  expect ranked(covering(""), "cBa", []) == ["a 0/0", "B 0/0", "c 0/0"]
  expect ranked(covering("ab"), "ab", [journey("ab")]).is_empty()
}

test "translating a screen can remove switches, or add them" {
  expect switch_change(covering("ac"), [journey("abc"), journey("ab")], ScreenId("b")) == -3
  expect switch_change(covering(""), [journey("abc")], ScreenId("b")) == 2
}

import ./coverage { covering, journey, screens }

test "a journey is complete, or has switches, or is all in one wrong language" {
  tamil = covering("ab", in_fallback: "bcd")
  expect ["ba", "acb", "ce", "cd", "e"].map(letters => Verdict.of(tamil, journey(letters)))
    == [:complete, :switches(2), :switches(1), :all_in(:fallback), :all_in(:english)]
}

test "a screen is to go once, however often it's visited, and even if the fallback has it" {
  expect screens_to_go(covering("a", in_fallback: "b"), journey("cabc")) == Set.of(screens("bc"))
}

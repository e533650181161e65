test "tidy words stay as they are" (words: List<Text>) {
  expect tidy_words(tidy_words(words)) == tidy_words(words)
}

expect tidy_words(["dry trill,", "trill,"]) == ["dry trill", "trill"]
expect tidy_words([" Dry  Trill", "dry trill", " "]) == ["dry trill"]
expect tidy_words(["dry\u{a0}trill", "dry trill\u{200b}"]) == ["dry trill"]

expect tidy_words(["Grey", "gray", "pale blue-grey", "greylag"])
  == ["gray", "pale blue-gray", "greylag"]

test "alternatives are separate forms, however they're joined" {
  typed = each(
    "bog or thicket",
    "Bog  OR Thicket",
    "bog, thicket",
    "bog;thicket",
    "bog, or thicket",
    "bog/thicket",
    "bog / thicket",
    "bog and/or thicket",
    "either bog or thicket",
    "bog (or thicket)",
    "bog\u{a0}or\u{a0}thicket",
    "bog or thicket or bog",
  )
  expect tidy_words([typed]) == ["bog", "thicket"]
}

test "a form that offers no choice is kept whole" {
  typed = each("moor orchard", "black and white", "5 notes/sec", "trill (fast)", "tee-or-ee")
  expect tidy_words([typed]) == [typed]
}

test "however they were joined, forms have nothing left to split" {
  pieces = ["a", "1", " or ", "or", "/", ",", "(", " ", "either "]
  forms = tidy_words(["{each(pieces)}{each(pieces)}{each(pieces)} b"])
  expect tidy_words(forms) == forms
}

test "an or that joins nothing is found, however it's punctuated" {
  typed =
    each("WA, OR.", "WA (OR)", "coast (OR, WA)", "WA or OR", "(or bog)", "bog and/or", "OR ID")
  expect tidy_words([typed]).any(form => is_stray_or(form))
}

expect not tidy_words(["moor, tee-or, OR-WA border or ?"]).any(form => is_stray_or(form))
expect tidy_words(["bog", "or thicket"]) == ["bog", "thicket"]
expect tidy_words(["either bog, marsh or thicket"]) == ["bog", "marsh", "thicket"]
expect tidy_words(["either side", "plain"]) == ["either side", "plain"]

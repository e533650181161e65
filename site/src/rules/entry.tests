import ./phrases { words_for_unknown }
import ./traits { standard }
import ./values { are_apart }

test "a measurement can be written in the usual ways" {
  expect read_range(each("14.5-18", " 14,5 – 18 ", "14.5 to 18.0")) == Range { low: 145, high: 180 }
  expect read_range("7") == Range { low: 70, high: 70 }
}

test "what isn't plainly a measurement is refused" {
  expect read_range(
    each("", "-3", "18-14", "14-", "1,200", "1.25", "1-2-3", "6 in", "9999999999999999999")
  ) fails _
}

expect read_range("999999.9").high == values.max_tenths
expect read_range("1000000") fails Refusal.too_large

test "a range reads back as it's shown" (range: Range) { expect read_range(range.text()) == range }

test "clearing a field makes its trait unknown, and a slip can't be saved" {
  var entry = Entry(Species { id: 1, name: " Wren " })
  entry.set_text("length", "10-12")
  entry.set_text("length", "10-")
  expect entry.finish([], standard) is none
  entry.set_text("length", "")
  expect entry.finish([], standard) == Species { id: 1, name: "Wren" }
  expect entry.finish([Species { id: 2, name: "WREN" }], standard) is none
}

test "a built-in measurement of zero is refused, and never reaches the form's drawing" {
  trait = each(standard.filter(it => it.kind is :measure(_)))
  var entry = Entry(Species { id: 1, name: "Wren" })
  entry.set_text(trait.id, each("0", "0-2"))
  expect entry.refusal(trait) == Refusal.zero and entry.finish([], standard) is none
  expect entry.bird.recorded.is_empty()
}

test "a word that isn't a choice stops the save until it's mended" {
  var entry = Entry(Species { id: 1, name: "Wren" })
  entry.set_words("leg_color", ["yellow", "slate"])
  expect entry.finish([], standard) is none
  entry.set_words("leg_color", ["yellow", "Grey or black"])
  expect entry.finish([], standard)?.main().value("leg_color")
    == Value.words(["yellow", "gray", "black"])
}

fn song(typed: Text) -> Value {
  var entry = Entry(Species { id: 1, name: "Wren" })
  entry.set_words("own-1", [typed])
  entry.bird.main().value("own-1")
}

test "a value that's typed as unknown never counts" {
  typed = each("Unknown", "not recorded", "N/A", "?", "buzz or unknown")
  expect not are_apart(song(typed), song("trill"))
}

test "nor does one that says so with any punctuation, or among other words" {
  words = each(words_for_unknown + ["NA", "n.a", "dont know", "not yet recorded", "no data", "TBD"])
  restyled = each(words, words.replace("'", "’").replace(" ", "-").replace("-", "—"))
  (before, after) =
    each(("", "."), ("", "??"), ("(", ")"), ("“", "”"), ("", "…"), ("buzz or ", "!"))
  expect not song("{before}{restyled}{after}").is_known()
}

expect not song("3 notes/unknown").is_known() and not song("not sure yet").is_known()

test "a value that only looks like an unknown one still counts" {
  expect song(each("na na na", "none", "no song", "not streaked", "sure-sure", "0", "↑")).is_known()
}

expect are_apart(song("buzz"), song("trill"))
expect song("buzz or unknown") == :words(["buzz", "unknown"])

import ./words/comparing { words_for_unknown }
import ./traits { standard }
import ./values { Range, are_apart }

test "either and or only join a built-in trait's choices, which its field splits at commas" {
  var entry = Entry(Species { id: 1, name: "Wren" })
  entry.set_words("leg_color", ["Either black", "red", "or blue or"], main_id)
  expect entry.words("leg_color", main_id) == ["black", "red", "blue"]
}

fn song(typed: Text) -> Value {
  var entry = Entry(Species { id: 1, name: "Wren" })
  entry.set_words("own-1", [typed], main_id)
  entry.bird.main().value("own-1")
}

test "a value that's typed as unknown never counts" {
  typed = each("Unknown", "not recorded", "N/A", "?", "buzz or unknown")
  expect not are_apart(song(typed), song("trill"))
}

test "nor does one that says so with any punctuation, or among other words" {
  words = each(words_for_unknown + ["NA", "n.a", "dont know", "not yet recorded", "no data", "TBD"])
  restyled = each(words, words.replace("'", "’").replace(" ", "-").replace("-", "—"))
  (before, after) =
    each(("", "."), ("", "??"), ("(", ")"), ("“", "”"), ("", "…"), ("buzz or ", "!"))
  expect not song("{before}{restyled}{after}").is_known()
}

expect not song("3 notes/unknown").is_known() and not song("not sure yet").is_known()

test "a value that only looks like an unknown one still counts" {
  expect song(each("na na na", "none", "no song", "not streaked", "sure-sure", "0", "↑")).is_known()
}

expect are_apart(song("buzz"), song("trill"))
expect song("buzz or unknown") == :words(["buzz", "unknown"])

const female = 1

fn teal() -> Entry {
  var entry = Entry(Species { id: 1, name: "Teal", main_name: "male" })
  entry.set_text("length", "34-38", main_id)
  entry.set_words("bill_color", ["black"], main_id)
  entry.set_month(0, :common, main_id)
  entry.add_plumage()
  entry.rename_plumage(female, " female ")
  entry
}

fn saved_female(entry: Entry, trait_id: Str) -> Value {
  saved = entry.finish([], standard) else panic("it was refused")
  saved.plumages()[1].value(trait_id)
}

test "an own value that's cleared is unknown" {
  var entry = teal()
  for id in ["length", "bill_color"] { entry.set_source(id, :own, female) }
  entry.set_text("length", "30-33", female)
  entry.set_words("bill_color", ["orange"], female)
  expect saved_female(entry, "length") == :range(Range { low: 300, high: 330 })
  expect saved_female(entry, "bill_color") == :words(["orange"])
  entry.set_text("length", "", female)
  entry.set_words("bill_color", [], female)
  expect ["length", "bill_color"].all(id => saved_female(entry, id) == :unknown)
}

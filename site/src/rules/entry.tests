import ./measurements { BadMeasurement }
import ./phrases { words_for_unknown }
import ./traits { standard }
import ./values { Range, are_apart }

test "clearing a field makes its trait unknown, and a slip can't be saved" {
  var entry = Entry(Species { id: 1, name: " Wren " })
  entry.set_text("length", "10-12", main_id)
  entry.set_text("length", "10-", main_id)
  expect entry.finish([], standard) is none
  entry.set_text("length", "", main_id)
  expect entry.finish([], standard) == Species { id: 1, name: "Wren" }
  expect entry.finish([Species { id: 2, name: "WREN" }], standard) is none
}

test "a built-in measurement of zero is refused, and never reaches the form's drawing" {
  trait = each(standard.filter(it => it.kind is :measure(_)))
  var entry = Entry(Species { id: 1, name: "Wren" })
  entry.set_text(trait.id, each("0", "0-2"), main_id)
  expect entry.measurement_problem(trait, main_id) == BadMeasurement.zero.message
  expect entry.finish([], standard) is none and entry.bird.recorded.is_empty()
}

test "a word that isn't a choice stops the save until it's mended" {
  var entry = Entry(Species { id: 1, name: "Wren" })
  entry.set_words("leg_color", ["yellow", "slate"], main_id)
  expect entry.finish([], standard) is none
  entry.set_words("leg_color", ["yellow", "Grey or black"], main_id)
  expect entry.finish([], standard)?.main().value("leg_color")
    == Value.words(["yellow", "gray", "black"])
}

test "either and or only join a built-in trait's choices, which its field splits at commas" {
  var entry = Entry(Species { id: 1, name: "Wren" })
  entry.set_words("leg_color", ["Either black", "red", "or blue or"], main_id)
  expect entry.words("leg_color", main_id) == ["black", "red", "blue"]
}

fn song(typed: Text) -> Value {
  var entry = Entry(Species { id: 1, name: "Wren" })
  entry.set_words("own-1", [typed], main_id)
  entry.bird.main().value("own-1")
}

test "a value that's typed as unknown never counts" {
  typed = each("Unknown", "not recorded", "N/A", "?", "buzz or unknown")
  expect not are_apart(song(typed), song("trill"))
}

test "nor does one that says so with any punctuation, or among other words" {
  words = each(words_for_unknown + ["NA", "n.a", "dont know", "not yet recorded", "no data", "TBD"])
  restyled = each(words, words.replace("'", "’").replace(" ", "-").replace("-", "—"))
  (before, after) =
    each(("", "."), ("", "??"), ("(", ")"), ("“", "”"), ("", "…"), ("buzz or ", "!"))
  expect not song("{before}{restyled}{after}").is_known()
}

expect not song("3 notes/unknown").is_known() and not song("not sure yet").is_known()

test "a value that only looks like an unknown one still counts" {
  expect song(each("na na na", "none", "no song", "not streaked", "sure-sure", "0", "↑")).is_known()
}

expect are_apart(song("buzz"), song("trill"))
expect song("buzz or unknown") == :words(["buzz", "unknown"])

const female = 1

fn teal() -> Entry {
  var entry = Entry(Species { id: 1, name: "Teal", main_name: "male" })
  entry.set_text("length", "34-38", main_id)
  entry.set_words("bill_color", ["black"], main_id)
  entry.set_month(0, :common, main_id)
  entry.add_plumage()
  entry.rename_plumage(female, " female ")
  entry
}

fn saved_female(entry: Entry, trait_id: Str) -> Value {
  saved = entry.finish([], standard) else panic("it was refused")
  saved.plumages()[1].value(trait_id)
}

test "a plumage starts as the same, and follows later changes to the main one" {
  var entry = teal()
  expect standard.all(trait => entry.source(trait.id, female) == :same)
  entry.set_words("bill_color", ["yellow"], main_id)
  entry.set_month(1, :scarce, main_id)
  expect saved_female(entry, "bill_color") == :words(["yellow"])
  expect saved_female(entry, "season") == :months(["Jan", "Feb"])
  expect entry.finish([], standard)?.plumages().map(it => it.name) == ["male", "female"]
}

test "neither unknown nor an own value that's left empty falls back, until it's the same again" {
  var entry = teal()
  (id, source) = (each("length", "bill_color", "season"), each(Source.own, Source.unknown))
  entry.set_source(id, source, female)
  expect entry.source(id, female) == source and not saved_female(entry, id).is_known()

  var reopened = Entry(entry.finish([], standard) else panic("it was refused"))
  expect reopened.source(id, female) == :unknown
  reopened.set_source(id, :same, female)
  expect saved_female(reopened, id) == entry.bird.main().value(id)
}

test "an own value that's cleared is unknown" {
  var entry = teal()
  for id in ["length", "bill_color"] { entry.set_source(id, :own, female) }
  entry.set_text("length", "30-33", female)
  entry.set_words("bill_color", ["orange"], female)
  expect saved_female(entry, "length") == :range(Range { low: 300, high: 330 })
  expect saved_female(entry, "bill_color") == :words(["orange"])
  entry.set_text("length", "", female)
  entry.set_words("bill_color", [], female)
  expect ["length", "bill_color"].all(id => saved_female(entry, id) == :unknown)
}

test "a slip in any plumage stops the save, until that trait is the same or unknown" {
  var entry = teal()
  id = each("length", "bill_color")
  entry.set_source(id, :own, female)
  if id == "length" {
    entry.set_text(id, each("0-2", "5.75"), female)
  } else {
    entry.set_words(id, ["slate"], female)
  }

  expect entry.finish([], standard) is none and entry.faulty_plumages(standard) == [female]
  entry.set_source(id, each(Source.same, Source.unknown), female)
  expect entry.finish([], standard) is not none
}

test "a plumage's name can't be blank or repeat another, whatever its capitals or outer spaces" {
  var entry = teal()
  (id, name) = each((female, " Male "), (female, ""), (main_id, "FEMALE"), (main_id, "\u{a0}"))
  entry.rename_plumage(id, name)
  expect entry.finish([], standard) is none
}

test "there's no seventh plumage, the main one stays, and a deleted one's id isn't used again" {
  var entry = teal()
  entry.remove_plumage(main_id)
  entry.remove_plumage(female)
  for _ in 0..7 { entry.add_plumage() }
  expect entry.bird.plumages().map(it => it.id) == [main_id, 2, 3, 4, 5, 6]
}

import ./measurements { BadMeasurement }
import ./traits { standard }

test "clearing a field makes its trait unknown, and a slip can't be saved" {
  var entry = Entry(Species { id: 1, name: " Wren " })
  entry.set_text("length", "10-12", main_id)
  entry.set_text("length", "10-", main_id)
  expect entry.finish([], standard) is none
  entry.set_text("length", "", main_id)
  expect entry.finish([], standard) == Species { id: 1, name: "Wren" }
  expect entry.finish([Species { id: 2, name: "WREN" }], standard) is none
}

test "a built-in measurement of zero is refused, and never reaches the form's drawing" {
  trait = each(standard.filter(it => it.kind is :measure(_)))
  var entry = Entry(Species { id: 1, name: "Wren" })
  entry.set_text(trait.id, each("0", "0-2"), main_id)
  expect entry.measurement_problem(trait, main_id) == BadMeasurement.zero.message
  expect entry.finish([], standard) is none and entry.bird.recorded.is_empty()
}

test "a word that isn't a choice stops the save until it's mended" {
  var entry = Entry(Species { id: 1, name: "Wren" })
  entry.set_words("leg_color", ["yellow", "slate"], main_id)
  expect entry.finish([], standard) is none
  entry.set_words("leg_color", ["yellow", "Grey or black"], main_id)
  expect entry.finish([], standard)?.main().value("leg_color")
    == Value.words(["yellow", "gray", "black"])
}

test "a slip in any plumage stops the save, until that trait is the same or unknown" {
  var entry = teal()
  id = each("length", "bill_color")
  entry.set_source(id, :own, female)
  if id == "length" {
    entry.set_text(id, each("0-2", "5.75"), female)
  } else {
    entry.set_words(id, ["slate"], female)
  }

  expect entry.finish([], standard) is none and entry.faulty_plumages(standard) == [female]
  entry.set_source(id, each(Source.same, Source.unknown), female)
  expect entry.finish([], standard) is not none
}

test "a plumage's name can't be blank or repeat another, whatever its capitals or outer spaces" {
  var entry = teal()
  (id, name) = each((female, " Male "), (female, ""), (main_id, "FEMALE"), (main_id, "\u{a0}"))
  entry.rename_plumage(id, name)
  expect entry.finish([], standard) is none
}

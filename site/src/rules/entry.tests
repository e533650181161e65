import ./traits { standard }
import ./values { Range }

const female = 1

fn teal() -> Entry {
  var entry = Entry(Species { id: 1, name: "Teal", main_name: "male" })
  entry.set_text("length", "34-38", main_id)
  entry.set_words("bill_color", ["black"], main_id)
  entry.set_month(0, :common, main_id)
  entry.add_plumage()
  entry.rename_plumage(female, " female ")
  entry
}

fn saved_female(entry: Entry, trait_id: Str) -> Value {
  saved = entry.finish([], standard) else panic("it was refused")
  saved.plumages()[1].value(trait_id)
}

test "an own value that's cleared is unknown" {
  var entry = teal()
  for id in ["length", "bill_color"] { entry.set_source(id, :own, female) }
  entry.set_text("length", "30-33", female)
  entry.set_words("bill_color", ["orange"], female)
  expect saved_female(entry, "length") == :range(Range { low: 300, high: 330 })
  expect saved_female(entry, "bill_color") == :words(["orange"])
  entry.set_text("length", "", female)
  entry.set_words("bill_color", [], female)
  expect ["length", "bill_color"].all(id => saved_female(entry, id) == :unknown)
}

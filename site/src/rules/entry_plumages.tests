import ./traits { standard }

test "a plumage starts as the same, and follows later changes to the main one" {
  var entry = teal()
  expect standard.all(trait => entry.source(trait.id, female) == :same)
  entry.set_words("bill_color", ["yellow"], main_id)
  entry.set_month(1, :scarce, main_id)
  expect saved_female(entry, "bill_color") == :words(["yellow"])
  expect saved_female(entry, "season") == :months(["Jan", "Feb"])
  expect entry.finish([], standard)?.plumages().map(it => it.name) == ["male", "female"]
}

test "neither unknown nor an own value that's left empty falls back, until it's the same again" {
  var entry = teal()
  (id, source) = (each("length", "bill_color", "season"), each(Source.own, Source.unknown))
  entry.set_source(id, source, female)
  expect entry.source(id, female) == source and not saved_female(entry, id).is_known()

  var reopened = Entry(entry.finish([], standard) else panic("it was refused"))
  expect reopened.source(id, female) == :unknown
  reopened.set_source(id, :same, female)
  expect saved_female(reopened, id) == entry.bird.main().value(id)
}

test "there's no seventh plumage, the main one stays, and a deleted one's id isn't used again" {
  var entry = teal()
  entry.remove_plumage(main_id)
  entry.remove_plumage(female)
  for _ in 0..7 { entry.add_plumage() }
  expect entry.bird.plumages().map(it => it.id) == [main_id, 2, 3, 4, 5, 6]
}

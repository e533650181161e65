import ../samples/sample_guide { first_guide }
import ./bird { separates }
import ./entry { Entry }
import ./guide { unsaved_id }
import ./plate { Block }
import ./values { Range }

test "a file that isn't a sound guide is refused" {
  (from, to) = each(
    (`"gray"`, `"grey"`),
    (`"low":430`, `"low":999`),
    (`"bird_ids":[1,3,4]`, `"bird_ids":[1,3,3]`),
    (`"bird_ids":[1,3,4]`, `"bird_ids":[1,3,400]`),
    (`"bird_ids":[1,3,4]`, `"bird_ids":[1,2,3,4,5,6,7]`),
    (`"id":21`, `"id":20`),
    (`"id":21`, `"id":0`),
  )
  expect read_guide(json.encode(first_guide).replace(from, to)) is none
}

expect read_guide(`{}`) is none

test "alternatives that were saved as one form are read as several" {
  var book = first_guide
  book.add_trait("Habitat", :free_words, none)
  book.species[0].recorded["own-22"] = :words(["bog or thicket", "marsh"])
  saved = json.encode(book)
  book.species[0].recorded["own-22"] = :words(["bog", "thicket", "marsh"])
  expect read_guide(saved) == book
}

test "a form that outlives its trait can't make the guide unreadable" {
  var draft = Entry(first_guide.species[0])
  draft.set_words("own-22", ["trill"])

  // Another tab has restored a backup in which the song's id is another trait's.
  var book = first_guide
  book.add_trait("Weight", :measure("g"), none)
  book.save_species(draft.bird, none, opened: first_guide.species[0])
  expect book.own_traits[0].id == "own-22"
  expect read_guide(json.encode(book)) == book
}

type Step =
  | add_trait(Text)
  | remove_traits
  | save_species(Text)
  | remove_species(u8)
  | add_bird(u8)
  | add_plate
  | place(Block, Block?)

fn apply(edit book: Guide, step: Step) {
  match step {
    :add_trait(label) => book.add_trait(label, :free_words, none)
    :remove_traits => for trait in copy book.own_traits { book.remove_trait(trait.id) }
    :save_species(word) => {
      var draft = Entry(Species { id: unsaved_id, name: word })
      for trait in book.own_traits { draft.set_words(trait.id, [word]) }
      book.save_species(draft.bird, 1)
    }
    :remove_species(id) => book.remove_species(id % 8)
    :add_bird(id) => book.put_on_plate(id % 8, 1)
    :add_plate => book.add_plate()
    :place(block, ahead_of) => book.change_plate(1, it => it.place_block(block, ahead_of))
  }
}

test "whatever the author does, the guide can be read back" (steps: [Step; 6]) {
  set_time_limit(120s)
  var book = Guide {
    ..first_guide,
    species: first_guide.species[..4],
    plates: first_guide.plates[..1],
  }

  for step in steps { apply(edit book, step) }
  expect read_guide(json.encode(book)) == book
}

test "a guide whose last id is too low loses nothing" {
  var book = first_guide
  if each(false, true) { book.add_plate() }
  if each(false, true) { book.add_trait("Song", :free_words, none) }
  expect read_guide(json.encode(Guide { ..book, last_id: each(0, book.last_id - 1) })) == book
}

// These are plain numbers, so that the test doesn't depend on what a Range can hold.
type Reading = Int where 0 <= it <= 9_999_999
data Measured { from: Reading, to: Reading } where from <= to

fn Measured.text(self) -> Text { "{@from / 10}.{@from % 10}-{@to / 10}.{@to % 10}" }

test "an own measurement is kept as it's typed, and only a blank is unknown" (
  first: Measured?,
  second: Measured?,
) {
  var book = Guide { species: [], plates: [], own_traits: [], last_id: 0 }
  book.add_trait("Eye ring width", :measure("mm"), none)
  width = copy book.own_traits[0]
  for (name, measured) in [("Alder", first), ("Willow", second)] {
    var draft = Entry(Species { id: unsaved_id, name })
    draft.set_text(width.id, each("0", "5"))
    draft.set_text(width.id, measured?.text() else " ")
    book.save_species(draft.finish([], book.traits()) else panic("it was refused"), none)
  }

  birds = read_guide(json.encode(book))?.species else panic("the guide can't be read")
  for at, measured in [first, second] {
    value = birds[at].main().value(width.id)
    expect value.is_known() == (measured is not none)
    if measured is some(it) {
      expect value is :range(range) and range.low == it.from and range.high == it.to
    }
  }

  is_apart = (first, second) is (some(a), some(b)) and (a.to < b.from or b.to < a.from)
  expect separates(width, birds[0].whole(), birds[1].whole()) == is_apart
}

test "a backup in which a built-in measurement starts at zero is refused" {
  id = each("length", "bill_length", "wingspan")
  var book = first_guide
  book.species[0].recorded[id] = :range(Range { low: 7777, high: 7778 })
  saved = json.encode(book)
  expect read_guide(saved.replace("7777", "1")) is not none
  expect read_guide(saved.replace("7777", "0").replace("7778", each("0", "20"))) is none
}

import ../samples/sample_guide { first_guide }
import ./bird { BirdId }
import ./entry { Entry }
import ./guide { unsaved_id }
import ./plate { Block }
import ./values { Range }

test "a file that isn't a sound guide is refused" {
  (from, to) = each(
    (`"gray"`, `"grey"`),
    (`"low":430`, `"low":999`),
    (`{"species":4}`, `{"species":3}`),
    (`{"species":4}`, `{"species":400}`),
    (`{"species":4}`, `{"species":2},{"species":4},{"species":5},{"species":6},{"species":7}`),
    (`"id":21`, `"id":20`),
    (`"id":21`, `"id":0`),
  )
  expect read_guide(json.encode(first_guide).replace(from, to)) is none
}

expect read_guide(`{}`) is none

const old_backup: Str = embed "../ui/before_plumages.json"

test "so is one from before there were plumages" {
  expect read_guide(old_backup) is not none
  expect read_guide(old_backup.replace("[1,3,4]", each("[1,3,3]", "[1,3,400]", "[1,2,3,4,5,6,7]")))
    is none
}

test "an old plate keeps all of its settings" {
  settings = `"pinned":["face"],"left_out":["length"],"note":"Hi","is_solid":true`
  saved =
    old_backup.replace(`"pinned":["bill_color"],"left_out":[],"note":"","is_solid":false`, settings)
  expect read_guide(saved)?.plates[1] == Plate {
    ..first_guide.plates[1],
    pinned: ["face"],
    left_out: ["length"],
    note: "Hi",
    is_solid: true,
  }
}

test "alternatives that were saved as one form are read as several" {
  var book = first_guide
  book.add_trait("Habitat", :free_words, none)
  book.species[0].recorded["own-22"] = :words(["bog or thicket", "marsh"])
  saved = json.encode(book)
  book.species[0].recorded["own-22"] = :words(["bog", "thicket", "marsh"])
  expect read_guide(saved) == book
}

test "words that were saved in pieces stay so" {
  var book = first_guide
  book.add_trait("Song", :free_words, none)
  book.species[0].recorded["own-22"] = :words(["1", "000 m", "white patch on", "side"])
  expect read_guide(json.encode(book)) == book
}

test "a backup with an or for a form opens with it, and that value is unknown until it's mended" {
  var book = first_guide
  book.add_trait("Range", :free_words, none)
  book.species[0].recorded["own-22"] = :words(["wa", "or", "ca"])
  expect read_guide(json.encode(book)) == book
  expect not book.species[0].whole().value("own-22").is_known()
  expect Entry(book.species[0]).finish([], book.traits()) is none
}

test "a form that outlives its trait can't make the guide unreadable" {
  var draft = Entry(first_guide.species[0])
  draft.set_words("own-22", ["trill"], main_id)

  // Another tab has restored a backup in which the song's id is another trait's.
  var book = first_guide
  book.add_trait("Weight", :measure("g"), none)
  book.save_species(draft.bird, none, opened: first_guide.species[0])
  expect book.own_traits[0].id == "own-22"
  expect read_guide(json.encode(book)) == book
}

type Step =
  | add_trait(Text)
  | remove_traits
  | save_species(Text)
  | remove_species(u8)
  | add_bird(u8)
  | add_plumage(u8)
  | remove_plumage(u8)
  | show_plumages(u8)
  | add_plumage_bird(u8, u8)
  | add_plate
  | place(Block, Block?)

fn change_species(edit book: Guide, place: Int, change: fn(edit Entry)) {
  opened = copy (book.species.get(place % 3) else return)
  var draft = Entry(opened)
  change(edit draft)
  book.save_species(draft.bird, none, opened: opened)
}

fn apply(edit book: Guide, step: Step) {
  match step {
    :add_trait(label) => book.add_trait(label, :free_words, none)
    :remove_traits => for trait in copy book.own_traits { book.remove_trait(trait.id) }
    :save_species(word) => {
      var draft = Entry(Species { id: unsaved_id, name: word })
      for trait in book.own_traits { draft.set_words(trait.id, [word], main_id) }
      book.save_species(draft.bird, 1)
    }
    :remove_species(id) => book.remove_species(id % 8)
    :add_bird(id) => book.put_on_plate(BirdId { species: id % 8 }, 1)
    :add_plumage(place) => change_species(edit book, place, draft => {
      draft.add_plumage()
      id = draft.last_plumage_id
      draft.rename_plumage(id, "plumage {id}")
      draft.set_source("own-22", :unknown, id)
    })
    :remove_plumage(place) => change_species(edit book, place, draft => draft.remove_plumage(1))
    :show_plumages(id) => book.show_plumages(id % 4, 1)
    :add_plumage_bird(id, plumage) =>
      book.put_on_plate(BirdId { species: id % 4, plumage: Int(plumage % 3) }, 1)
    :add_plate => book.add_plate()
    :place(block, ahead_of) => book.change_plate(1, it => it.place_block(block, ahead_of))
  }
}

test "whatever the author does, the guide can be read back" (steps: [Step; 6]) {
  set_time_limit(120s)
  var book = Guide {
    ..first_guide,
    species: first_guide.species[..4],
    plates: first_guide.plates[..1],
  }

  // A few steps would seldom get as far as this.
  if each(false, true) {
    for step in [Step.add_plumage(0), :add_plumage(1), :add_plumage(2), :show_plumages(1)] {
      apply(edit book, step)
    }
  }

  for step in steps { apply(edit book, step) }
  expect read_guide(json.encode(book)) == book
}

test "a guide whose last id is too low loses nothing" {
  var book = first_guide
  if each(false, true) { book.add_plate() }
  if each(false, true) { book.add_trait("Song", :free_words, none) }
  expect read_guide(json.encode(Guide { ..book, last_id: each(0, book.last_id - 1) })) == book
}

test "a backup in which a built-in measurement starts at zero is refused" {
  id = each("length", "bill_length", "wingspan")
  var book = first_guide
  book.species[0].recorded[id] = :range(Range { low: 7777, high: 7778 })
  saved = json.encode(book)
  expect read_guide(saved.replace("7777", "1")) is not none
  expect read_guide(saved.replace("7777", "0").replace("7778", each("0", "20"))) is none
}

fn guide_with_plumages(count: Size = 3) -> Guide {
  var book = Guide { species: [], plates: [], own_traits: [], last_id: 0 }
  book.add_trait("Call", :free_words, none)
  var teal = Species { id: unsaved_id, name: "Teal", main_name: "male" }
  teal.recorded["own-1"] = :words(["dry trill"])
  teal.other_plumages = List.filled_by(count - 1, at => OtherPlumage {
    id: 11 + at,
    name: ["female", "juvenile", "eclipse", "chick", "hybrid"][at],
  })

  teal.other_plumages[0].own["length"] = :range(Range { low: 300, high: 330 })
  teal.other_plumages[0].own["crown_color"] = :words(["brown"])
  teal.other_plumages[0].own["own-1"] = :words(["quack"])
  teal.other_plumages[1].own["own-1"] = :unknown
  teal.other_plumages[1].year = plumage.no_season
  book.save_species(teal, none)
  book
}

test "a backup whose plumages break a rule is refused" {
  book = guide_with_plumages(6)
  saved = json.encode(book)
  expect read_guide(saved) == book
  (from, to) = each(
    (`"female"`, `" Male "`),
    (`"female"`, `"JUVENILE"`),
    (`"female"`, `" "`),
    (`"male"`, `""`),
    (`"id":11`, `"id":12`),
    (`"id":11`, `"id":0`),
    (`"id":11`, `"id":9223372036854775807`),
    (`"other_plumages":[`, `"other_plumages":[{"id":1,"name":"seventh"},`),
    (`"low":300`, `"low":0`),
    (`"brown"`, `"slate"`),
    (`"brown"`, `"brown","brown"`),
    (`"crown_color"`, `"wingspan"`),
    (`"own-1":"unknown"`, `"own-9":"unknown"`),
    (`"own-1":"unknown"`, `"season":"unknown"`),
  )
  expect saved.contains(from) and read_guide(saved.replace(from, to)) is none
}

test "a plumage's alternatives are read as several forms too" {
  saved = json.encode(guide_with_plumages()).replace("quack", "Quack or peep")
  expect read_guide(saved)?.species[0].plumages()[1].words("own-1") == ["quack", "peep"]
}

test "a deleted trait leaves every plumage, even one whose form was open" {
  var book = guide_with_plumages()
  open = copy book.species[0]
  book.remove_trait("own-1")
  if each(false, true) { book.save_species(open, none, opened: open) }
  expect not json.encode(book).contains("own-1") and read_guide(json.encode(book)) == book
}

test "a value that a replaced trait can't have doesn't fall back to the main plumage's" {
  var book = guide_with_plumages()
  var teal = copy book.species[0]
  book.own_traits[0].kind = :measure("s")
  teal.recorded["own-1"] = :range(Range { low: 10, high: 20 })
  book.save_species(teal, none, opened: copy book.species[0])
  expect book.species[0].plumages().map(it => it.value("own-1").is_known()) == [true, false, false]
}

test "a backup's plate can have several plumages of a species, but none twice or that's missing" {
  var book = guide_with_plumages()
  book.save_species(Species { id: unsaved_id, name: "Garganey" }, none)
  (teal, garganey) = (book.species[0].id, book.species[1].id)
  female = BirdId { species: teal, plumage: 11 }
  (other, is_sound) = each(
    (BirdId { species: teal, plumage: main_id }, true),
    (BirdId { species: garganey }, true),
    (BirdId { species: teal }, false),
    (female, false),
    (BirdId { species: teal, plumage: 99 }, false),
    (BirdId { species: garganey, plumage: 11 }, false),
  )
  book.plates = [
    Plate { id: 1, bird_ids: if each(true, false) { [female, other] } else { [other, female] } },
  ]
  expect read_guide(json.encode(book)) == if is_sound { some(book) } else { none }
}

import ../samples/sample_guide { first_guide }
import ./entry { Entry }
import ./guide { unsaved_id }
import ./plate { Block }

test "a file that isn't a sound guide is refused" {
  (from, to) = each(
    (`"gray"`, `"grey"`),
    (`"low":430`, `"low":999`),
    (`"bird_ids":[1,3,4]`, `"bird_ids":[1,3,3]`),
    (`"bird_ids":[1,3,4]`, `"bird_ids":[1,3,400]`),
    (`"bird_ids":[1,3,4]`, `"bird_ids":[1,2,3,4,5,6,7]`),
    (`"id":21`, `"id":20`),
    (`"id":21`, `"id":0`),
  )
  expect read_guide(json.encode(first_guide).replace(from, to)) is none
}

expect read_guide(`{}`) is none

test "alternatives that were saved as one form are read as several" {
  var book = first_guide
  book.add_trait("Habitat", :free_words, none)
  book.species[0].recorded["own-22"] = :words(["bog or thicket", "marsh"])
  saved = json.encode(book)
  book.species[0].recorded["own-22"] = :words(["bog", "thicket", "marsh"])
  expect read_guide(saved) == book
}

test "a form that outlives its trait can't make the guide unreadable" {
  var draft = Entry(first_guide.species[0])
  draft.set_words("own-22", ["trill"])

  // Another tab has restored a backup in which the song's id is another trait's.
  var book = first_guide
  book.add_trait("Weight", :measure("g"), none)
  book.save_species(draft.bird, none, opened: first_guide.species[0])
  expect book.own_traits[0].id == "own-22"
  expect read_guide(json.encode(book)) == book
}

type Step =
  | add_trait(Text)
  | remove_traits
  | save_species(Text)
  | remove_species(u8)
  | add_bird(u8)
  | add_plate
  | place(Block, Block?)

fn apply(edit book: Guide, step: Step) {
  match step {
    :add_trait(label) => book.add_trait(label, :free_words, none)
    :remove_traits => for trait in copy book.own_traits { book.remove_trait(trait.id) }
    :save_species(word) => {
      var draft = Entry(Species { id: unsaved_id, name: word })
      for trait in book.own_traits { draft.set_words(trait.id, [word]) }
      book.save_species(draft.bird, 1)
    }
    :remove_species(id) => book.remove_species(id % 8)
    :add_bird(id) => book.put_on_plate(id % 8, 1)
    :add_plate => book.add_plate()
    :place(block, ahead_of) => book.change_plate(1, it => it.place_block(block, ahead_of))
  }
}

test "whatever the author does, the guide can be read back" (steps: [Step; 6]) {
  set_time_limit(120s)
  var book = Guide {
    ..first_guide,
    species: first_guide.species[..4],
    plates: first_guide.plates[..1],
  }

  for step in steps { apply(edit book, step) }
  expect read_guide(json.encode(book)) == book
}

test "a guide whose last id is too low loses nothing" {
  var book = first_guide
  if each(false, true) { book.add_plate() }
  if each(false, true) { book.add_trait("Song", :free_words, none) }
  expect read_guide(json.encode(Guide { ..book, last_id: each(0, book.last_id - 1) })) == book
}

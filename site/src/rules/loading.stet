// Reads a guide that was saved, or that someone may have edited by hand.
import json
import ./guide { Guide }
import ./plate { Plate, can_share_plate, repeats_nothing }
import ./plumage { main_id }
import ./species { OtherPlumage, Species, find_bird, has_no_zero_size, is_admitted }
import ./traits { Trait }
import ./values { Value }
import ./words/splitting { split_own_words }

// Returns none for anything that the page itself couldn't have written, unless it can be mended.
pub fn read_guide(text: Str) -> Guide? {
  claim if result is some(loaded) {
    every bird in loaded.species { has_no_zero_size(bird) }
  }

  claim if result is some(loaded) {
    every plate in loaded.plates { repeats_nothing(plate.bird_ids) }
  }

  var book = try json.try_decode<Guide>(text)
  split_saved_words(edit book)
  book.last_id = max(book.last_id, id_lists(book).flat_map(ids => ids).max() else 0)
  all_traits = book.traits()
  is_sound = has_sound_ids(book)
    and book.own_traits.all(trait => trait.kind is :measure(_) | :free_words)
    and book.species.all(bird => is_sound_species(bird, all_traits))
    and book.plates.all(plate => is_sound_plate(plate, book.species))

  if is_sound { book } else { none }
}

// Earlier versions saved "bog or thicket" as one form. Refusing that would lose the author's work.
fn split_saved_words(edit book: Guide) {
  for edit bird in book.species {
    split_record(edit bird.recorded, book.own_traits)
    for edit other in bird.other_plumages { split_record(edit other.own, book.own_traits) }
  }
}

fn split_record(edit recorded: Map<Text, Value>, own_traits: [Trait]) {
  for trait in own_traits {
    if edit recorded.get(trait.id) is some(:words(words)) { words = split_own_words(words) }
  }
}

fn id_lists(book: Guide) -> List<List<Int>> {
  trait_ids = book.own_traits.map(trait => trait.id.strip_prefix("own-")?.to_int() else 0)
  [book.species.map(bird => bird.id), book.plates.map(plate => plate.id), trait_ids]
}

fn has_sound_ids(book: Guide) -> Bool {
  Size.of(book.last_id) is not none
    and id_lists(book).all(ids => are_distinct(ids) and ids.all(id => id >= 1))
}

fn are_distinct(numbers: [Int]) -> Bool { Set.of(numbers).size == numbers.size }

fn is_sound_species(bird: Species, traits: [Trait]) -> Bool {
  bird.recorded.all((id, value) => is_sound_value(id, value, traits))
    and bird.plumages().all(it => bird.plumage_name_problem(it.name) is none)
    and are_distinct(bird.other_plumages.map(other => other.id))
    and bird.other_plumages.all(other => is_sound_plumage(other, traits))
}

fn is_sound_plumage(other: OtherPlumage, traits: [Trait]) -> Bool {
  other.id > main_id and Size.of(other.id) is not none and other.own.all((id, value) => {
    if value != :unknown { return is_sound_value(id, value, traits) }

    // An unknown season is kept as a year with no months.
    traits.any(trait => trait.id == id and trait.kind != :season)
  })
}

fn is_sound_value(trait_id: Str, value: Value, traits: [Trait]) -> Bool {
  is_admitted(trait_id, value, traits) and not repeats_a_word(value)
}

fn repeats_a_word(value: Value) -> Bool {
  value is :words(words) and Set.of(words).size < words.size
}

fn is_sound_plate(plate: Plate, library: [Species]) -> Bool {
  claim if result { repeats_nothing(plate.bird_ids) }

  for position, id in plate.bird_ids {
    if find_bird(library, id) is none { return false }
    if not plate.bird_ids[..position].all(earlier => can_share_plate(earlier, id)) { return false }
  }

  are_distinct(plate.blocks.map(block => Int(block)))
}

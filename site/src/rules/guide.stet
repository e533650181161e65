// Everything that the author has entered, and the ways in which it can change.
import json { Json }
import ./bird { BirdId }
import ./plate { Plate }
import ./species { Species, find_bird, has_no_zero_size }
import ./study { Study }
import ./traits { Kind, Part, Trait, capitalized }
import ./words/spelling { tidy }

// The id of a species that isn't in the guide yet.
pub const unsaved_id = 0

// No field has a default, or any JSON file would read as an empty guide.
pub data Guide {
  species: List<Species>,
  plates: List<Plate>,
  own_traits: List<Trait>,
  last_id: Int,
}

pub Guide is Json { is_saved = true }

// The author's own traits come before measurements and seasons, which are harder to judge.
pub fn Guide.traits(self) -> List<Trait> {
  // A trait that was missing here could never settle a pair.
  claim every trait in traits.standard { result.has(trait) }
  claim every trait in @own_traits { result.has(trait) }

  by_sight = traits.standard.filter(trait => trait.kind is :choice(_))
  by_sight + @own_traits + traits.standard.filter(trait => trait.kind is not :choice(_))
}

pub fn Guide.study(self, plate: Plate) -> Study { Study(plate, @species, @traits()) }

// Does nothing if the plate has gone, as it may have in another tab.
pub fn Guide.change_plate(edit self, id: Int, change: pure fn(edit Plate)) {
  if edit @plates.first_where(plate => plate.id == id) is some(plate) { change(edit plate) }
}

pub fn Guide.add_plate(edit self) {
  id = @take_id()
  @plates.push(Plate { id })
}

pub fn Guide.remove_plate(edit self, id: Int) { @plates.retain(plate => plate.id != id) }

// Saves a species in place of the record that its form was `opened` on. If that isn't here, as when
// another tab has changed it, the species is a new one. It's put on a plate if one is given.
pub fn Guide.save_species(edit self, take bird: Species, plate_id: Int?, opened: Species? = none) {
  // No record is overwritten unless the author had it in front of them.
  claim every other in old @species { other == opened or @species.has(other) }

  // What was typed is never turned away instead.
  claim any saved in @species { saved.name == old bird.name }

  // An id that was never handed out here would make the guide unreadable.
  claim every saved in @species {
    saved.id == @last_id or any other in old @species { other.id == saved.id }
  }

  // A bird whose size was zero couldn't be drawn to scale.
  claim every saved in @species { (old @species).has(saved) or has_no_zero_size(saved) }

  // Another tab may have deleted or replaced a trait while this species' form was open.
  bird.fit_to(@traits())

  place = @species.find_where(other => other == opened)
  bird_id = if place is some(position) { @species[position].id } else { @take_id() }
  bird.id = bird_id
  for edit plate in @plates { plate.keep_up_with(bird) }
  match place {
    some(position) => @species[position] = bird
    none => @species.push(bird)
  }

  if plate_id is some(id) { @put_on_plate(BirdId { species: bird_id }, id) }
}

// Does nothing if another tab has just deleted the species or the plumage.
pub fn Guide.put_on_plate(edit self, bird_id: BirdId, plate_id: Int) {
  if find_bird(@species, bird_id) is none { return }
  @change_plate(plate_id, plate => plate.add_bird(bird_id))
}

pub fn Guide.show_plumages(edit self, species_id: Int, plate_id: Int) {
  bird = copy (@species.first_where(it => it.id == species_id) else return)
  @change_plate(plate_id, plate => plate.show_plumages(bird))
}

pub fn Guide.remove_species(edit self, id: Int) {
  @species.retain(bird => bird.id != id)
  for edit plate in @plates { plate.bird_ids.retain(bird => bird.species != id) }
}

pub fn Guide.has_trait_called(self, label: Str) -> Bool {
  @traits().any(trait => tidy(trait.label) == tidy(label))
}

// Does nothing if the label is blank or taken.
pub fn Guide.add_trait(edit self, label: Str, kind: Kind, part: Part?) {
  if tidy(label).is_empty() or @has_trait_called(label) { return }
  id = "own-{@take_id()}"
  @own_traits.push(Trait { id, label: capitalized(label.trim()), kind, part })
}

pub fn Guide.remove_trait(edit self, id: Str) {
  @own_traits.retain(trait => trait.id != id)
  for edit bird in @species { bird.forget_trait(id) }
  for edit plate in @plates { plate.set_usage(id, :auto) }
}

// For Undo and backups. No id is handed out twice, since a form in another tab may still hold it.
pub fn Guide.replace_with(edit self, other: Guide) {
  self = Guide { ..other, last_id: max(@last_id, other.last_id) }
}

fn Guide.take_id(edit self) -> Int {
  @last_id += 1
  @last_id
}

// Everything that the author has entered, and the ways in which it can change.
import json { Json }
import ./plate { Plate, Study }
import ./species { Species }
import ./traits { Trait }

// The id of a species that isn't in the guide yet.
pub const unsaved_id = 0

pub data Guide {
  species: List<Species> = [],
  plates: List<Plate> = [],
  own_traits: List<Trait> = [],
  last_id: Int = 0,
}

pub Guide is Json

// The author's own traits come before measurements and seasons, which are harder to judge.
pub fn Guide.traits(self) -> List<Trait> {
  by_sight = traits.standard.filter(trait => trait.kind is :choice(_))
  by_sight + @own_traits + traits.standard.filter(trait => trait.kind is not :choice(_))
}

pub fn Guide.study(self, plate: Plate) -> Study { plate.study(@species, @traits()) }

// Does nothing if the plate has gone, as it may have in another tab.
pub fn Guide.change_plate(edit self, id: Int, change: pure fn(edit Plate)) {
  if edit @plates.first_where(plate => plate.id == id) is some(plate) { change(edit plate) }
}

pub fn Guide.add_plate(edit self) {
  id = @take_id()
  @plates.push(Plate { id })
}

pub fn Guide.remove_plate(edit self, id: Int) { @plates.retain(plate => plate.id != id) }

// Adds or replaces a species, and puts it on a plate if one is given.
pub fn Guide.save_species(edit self, take bird: Species, plate_id: Int?) {
  if bird.id == unsaved_id { bird.id = @take_id() }
  bird_id = bird.id
  match @species.find_where(other => other.id == bird_id) {
    some(position) => @species[position] = bird
    none => @species.push(bird)
  }

  if plate_id is some(id) { @change_plate(id, plate => plate.add_bird(bird_id)) }
}

pub fn Guide.remove_species(edit self, id: Int) {
  @species.retain(bird => bird.id != id)
  for edit plate in @plates { plate.remove_bird(id) }
}

fn Guide.take_id(edit self) -> Int {
  @last_id += 1
  @last_id
}

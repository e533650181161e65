// Everything that the author has entered, and the ways in which it can change.
import json { Json }
import ./plate { Plate, Study }
import ./species { Species }
import ./traits { Trait }

pub data Guide {
  species: List<Species> = [],
  plates: List<Plate> = [],
  own_traits: List<Trait> = [],
}

pub Guide is Json

// The author's own traits come before measurements and seasons, which are harder to judge.
pub fn Guide.traits(self) -> List<Trait> {
  by_sight = traits.standard.filter(trait => trait.kind is :choice(_))
  by_sight + @own_traits + traits.standard.filter(trait => trait.kind is not :choice(_))
}

pub fn Guide.study(self, plate: Plate) -> Study { plate.study(@species, @traits()) }

// Does nothing if the plate has gone, as it may have in another tab.
pub fn Guide.change_plate(edit self, id: Int, change: pure fn(edit Plate)) {
  if edit @plates.first_where(plate => plate.id == id) is some(plate) { change(edit plate) }
}

pub fn Guide.add_plate(edit self) {
  @plates.push(Plate { id: unused_id(@plates.map(plate => plate.id)) })
}

pub fn Guide.remove_plate(edit self, id: Int) { @plates.retain(plate => plate.id != id) }

fn unused_id(ids: [Int]) -> Int { (ids.max() else 0) + 1 }

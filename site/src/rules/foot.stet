// Chooses the pairs that have an entry at a plate's foot.
import ./bird { Bird, separates }
import ./comparison { Pair, has_pair }
import ./plate { Block, Plate }
import ./study { Study }
import ./traits { Standard, Trait }

// Each pair has to be shown a mark or flagged, so even with the key off, one stays there unless a
// block shows what separates it.
pub fn pairs_at_foot(plate: Plate, study: Study) -> List<Pair> {
  claim if plate.shows_key { result == study.pairs }
  claim every pair in result { study.pairs.has(pair) }

  // With the key off, callouts or the table leave just the flags.
  claim if not plate.shows_key
      and (plate.blocks.has(:silhouettes) or plate.blocks.has(:comparison)) {
    every pair in result { pair.marks.is_empty() }
  }

  // No reader is left with two birds, and neither a way to tell them apart nor a warning.
  claim every second in 0..study.birds.size {
    every first in 0..second {
      has_pair(result, first, second) or any mark in study.marks {
        separates(mark, study.birds[first], study.birds[second])
          and can_be_read(mark, study.birds[first], plate.blocks)
          and can_be_read(mark, study.birds[second], plate.blocks)
      }
    }
  }

  study.pairs.filter(pair => {
    (a, b) = (study.birds[pair.first], study.birds[pair.second])
    plate.shows_key
      or not pair.marks.any(mark => plate.blocks.any(block => shows(block, mark, a, b)))
  })
}

// Whether a reader can find what a bird has for a mark, without the key.
spec fn can_be_read(mark: Trait, bird: Bird, blocks: [Block]) -> Bool {
  blocks.has(:silhouettes)
    or blocks.has(:comparison)
    or (blocks.has(:seasons) and mark.id == "season")
    or (blocks.has(:flight) and mark.id == "wingspan" and bird.plumages[0].recorded.has("length"))
}

// Whether a block gives both birds' values of a mark that separates them.
fn shows(block: Block, mark: Trait, a: Bird, b: Bird) -> Bool {
  match block {
    :silhouettes | :comparison => true
    :seasons => mark.id == Standard.season.name

    // A bird of unknown length isn't drawn, and then its wingspan isn't given either.
    :flight => mark.id == Standard.wingspan.name
      and a.drawn().range(:length) is not none
      and b.drawn().range(:length) is not none
    :note => false
  }
}

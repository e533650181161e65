// Works out what a plate has to say about its birds.
import ./bird { Bird }
import ./comparison { Pair, choose_marks, has_pair, is_truthful, pairs_of, tell_apart }
import ./plate { Plate }
import ./species { Species, find_bird }
import ./traits { Trait }

// The birds on a plate, the marks that are shown, and the verdict on each pair. It's never saved,
// so it can't fall behind the records that it comes from.
pub type Study {
  pub readonly birds: List<Bird>,
  pub readonly marks: List<Trait>,
  pub readonly pairs: List<Pair>,
}
  claim every second in 0..@birds.size {
    every first in 0..second { has_pair(@pairs, first, second) }
  }
  claim every pair in @pairs { is_truthful(pair, @birds, @marks) }

pub fn Study.new(plate: Plate, library: [Species], traits: [Trait]) -> Study {
  // A pair is unresolved only if every trait that separates it was left out by the author.
  claim every a in result.birds {
    every b in result.birds {
      if tell_apart(usable(plate, traits), a, b) { tell_apart(result.marks, a, b) }
    }
  }

  // The study is of just the birds that were chosen.
  claim every bird in result.birds { plate.bird_ids.has(bird.id) }
  claim every id in plate.bird_ids {
    if find_bird(library, id) is some(bird) { result.birds.has(bird) }
  }

  claim every mark in result.marks { traits.has(mark) and not plate.left_out.has(mark.id) }
  claim every trait in traits {
    if plate.pinned.has(trait.id) and not plate.left_out.has(trait.id) { result.marks.has(trait) }
  }

  birds = plate.bird_ids.filter_map(id => find_bird(library, id))
  marks = choose_marks(birds, usable(plate, traits), plate.pinned)
  Study { pairs: pairs_of(birds, marks), birds, marks }
}

// A plate has the same birds, marks and verdicts with its key on or off.
pub proof fn key_changes_no_mark(plate: Plate, library: [Species], traits: [Trait]) {
  claim Study(Plate { ..plate, shows_key: false }, library, traits)
    == Study(Plate { ..plate, shows_key: true }, library, traits)
}

fn usable(plate: Plate, traits: [Trait]) -> List<Trait> {
  claim every trait in traits { result.has(trait) or plate.left_out.has(trait.id) }

  traits.filter(trait => not plate.left_out.has(trait.id))
}

// Picks the marks for a plate, and says what they do and don't settle.
import ./cover
import ./bird { Bird, separates }
import ./traits { Trait }

// More birds than this make a plate too crowded to read, and its key too long.
pub const max_birds = 6

// Two birds, by their positions on the plate, and the marks that separate them.
pub data Pair { first: Size, second: Size, marks: List<Trait> }

pub fn Pair.is_unresolved(self) -> Bool { @marks.is_empty() }

// A mark on one bird, and the positions of the birds that it tells that one from.
pub data Callout { trait: Trait, unlike: List<Size> }

pub fn tell_apart(traits: [Trait], a: Bird, b: Bird) -> Bool {
  claim result == any trait in traits { separates(trait, a, b) }

  traits.any(trait => separates(trait, a, b))
}

// Picks the pinned traits, and the fewest others that separate all that can be separated.
pub fn choose_marks(birds: [Bird], usable: [Trait], pinned: [Text]) -> List<Trait> {
  require birds.size <= max_birds

  // No pair is left unresolved if a trait that may be used would have settled it.
  claim every a in birds {
    every b in birds {
      if tell_apart(usable, a, b) { tell_apart(result, a, b) }
    }
  }

  claim every trait in result { usable.has(trait) }
  claim every trait in usable {
    if pinned.has(trait.id) { result.has(trait) }
  }

  needed = search(birds, usable, pinned)
  marks = usable.filter(trait => pinned.has(trait.id) or needed.has(trait.id))

  // The search isn't proved, so its answer is used only if it loses nothing.
  loses_nothing =
    birds.all(a => birds.all(b => tell_apart(marks, a, b) or not tell_apart(usable, a, b)))
  if loses_nothing { marks } else { usable }
}

fn search(birds: [Bird], usable: [Trait], pinned: [Text]) -> List<Text> {
  var settled = u32(0)
  for trait in usable {
    if pinned.has(trait.id) { settled |= pair_bits(birds, trait) }
  }

  // A birder can see a shape or a color, and can only guess at a measurement.
  candidates = usable.map(trait => cover.Candidate {
    set: pair_bits(birds, trait),
    is_last_resort: trait.kind is :measure(_) | :season,
  })

  cover.smallest(candidates, settled).map(at => usable[at].id)
}

// Has a bit for each pair of birds, which is set if the trait separates them.
fn pair_bits(birds: [Bird], trait: Trait) -> u32 {
  var bits = u32(0)
  for second, b in birds {
    for a in birds[..second] {
      bits = bits * 2 + (if separates(trait, a, b) { 1 } else { 0 })
    }
  }

  bits
}

// Whether a pair lists just the marks that separate its two birds.
pub spec fn is_truthful(pair: Pair, birds: [Bird], marks: [Trait]) -> Bool {
  pair.first < pair.second < birds.size
    and pair.marks == marks.filter(mark => separates(mark, birds[pair.first], birds[pair.second]))
}

pub spec fn has_pair(pairs: [Pair], first: Int, second: Int) -> Bool {
  any pair in pairs { pair.first == first and pair.second == second }
}

pub fn pairs_of(birds: [Bird], marks: [Trait]) -> List<Pair> {
  // Every two birds get a verdict.
  claim every second in 0..birds.size {
    every first in 0..second { has_pair(result, first, second) }
  }

  claim every pair in result { is_truthful(pair, birds, marks) }
  claim every pair in result {
    pair.is_unresolved() == not tell_apart(marks, birds[pair.first], birds[pair.second])
  }

  var pairs = List<Pair>()
  for first in 0..birds.size {
    invariant every a in 0..first {
      every b in a + 1..birds.size { has_pair(pairs, a, b) }
    }

    for second in first + 1..birds.size {
      separating = marks.filter(mark => separates(mark, birds[first], birds[second]))
      pairs.push(Pair { first, second, marks: separating })
    }
  }

  pairs
}

// The positions of the birds that `mark` tells `bird` from.
pub fn unlike(bird: Bird, birds: [Bird], mark: Trait) -> List<Size> {
  claim every other in result { other < birds.size and separates(mark, bird, birds[other]) }
  claim every other in 0..birds.size {
    if separates(mark, bird, birds[other]) { result.has(other) }
  }

  var others = List<Size>()
  for position, other in birds {
    if separates(mark, bird, other) { others.push(position) }
  }

  others
}

pub fn callouts_of(bird: Bird, birds: [Bird], marks: [Trait]) -> List<Callout> {
  claim every callout in result {
    marks.has(callout.trait) and not callout.unlike.is_empty() and every other in callout.unlike {
      other < birds.size and separates(callout.trait, bird, birds[other])
    }
  }

  // A callout names every bird that it rules out.
  claim every callout in result {
    every other in 0..birds.size {
      if separates(callout.trait, bird, birds[other]) { callout.unlike.has(other) }
    }
  }

  // Nobody is told to look for something that was never recorded.
  claim every callout in result { bird.value(callout.trait.id).is_known() }

  // A mark that separates this bird from another is always called out.
  claim every mark in marks {
    if birds.any(other => separates(mark, bird, other)) {
      any callout in result { callout.trait == mark }
    }
  }

  var callouts = List<Callout>()
  for mark in marks {
    others = unlike(bird, birds, mark)
    if not others.is_empty() { callouts.push(Callout { trait: mark, unlike: others }) }
  }

  callouts
}

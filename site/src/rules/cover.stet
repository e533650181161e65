// Finds the fewest sets that hold as much as all of them do together. A set is the bits of a
// number.

pub data Candidate { set: u32, is_last_resort: Bool = false }

// The cost is how many positions there are, how many of them are last resorts, and their sum.
data Selection { positions: List<Size> = [], cost: (Int, Int, Int) = (0, 0, 0) }

// Returns the positions of the sets to add to `start`, in order. Among equally short answers, it
// prefers the one with the fewest last resorts, and then the one whose positions add up to least.
//
// It keeps the best way to reach each union. A plate has at most 15 pairs of birds, so there are
// never more than 32,768 unions, and usually only dozens.
pub fn smallest(candidates: [Candidate], start: u32) -> List<Size> {
  var best = Map<u32, Selection>(), everything = start
  best[start] = Selection {}
  for position, candidate in candidates {
    everything |= candidate.set
    extra = if candidate.is_last_resort { 1 } else { 0 }
    for union, chosen in copy best {
      wider = union | candidate.set
      if wider == union { continue }
      (count, last_resorts, sum) = chosen.cost
      cost = (count + 1, last_resorts + extra, sum + position)
      if best.get(wider) is some(known) and known.cost <= cost { continue }
      best[wider] = Selection { positions: chosen.positions + [position], cost }
    }
  }

  best.get(everything)?.positions else panic("taking every set reaches their union")
}

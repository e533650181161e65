// Finds the fewest sets that hold as much as all of them do together. A set is the bits of a
// number.

pub data Candidate { set: u32, is_last_resort: Bool = false }

data Selection { positions: List<Size> = [], last_resorts: Int = 0, position_sum: Int = 0 }

fn Selection.cost(self) -> (Int, Int, Int) { (@positions.size, @last_resorts, @position_sum) }

// Returns the positions of the sets to add to `start`, in order. Among equally short answers, it
// prefers the one with the fewest last resorts, and then the one whose positions add up to least.
//
// It keeps the best way to reach each union. A plate has at most 15 pairs of birds, so there are
// never more than 32,768 unions, and usually only dozens.
pub fn smallest(candidates: [Candidate], start: u32) -> List<Size> {
  var best = Map<u32, Selection>(), everything = start
  best[start] = Selection {}
  for position, candidate in candidates {
    everything |= candidate.set
    for union, chosen in copy best {
      longer = Selection {
        positions: chosen.positions + [position],
        last_resorts: chosen.last_resorts + (if candidate.is_last_resort { 1 } else { 0 }),
        position_sum: chosen.position_sum + position,
      }

      if best.get(union | candidate.set) is some(known) and known.cost() <= longer.cost() {
        continue
      }

      best[union | candidate.set] = longer
    }
  }

  best.get(everything)?.positions else panic("taking every set reaches their union")
}

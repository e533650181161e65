// Finds the fewest sets that hold as much as all of them do together. A set is the bits of a
// number.

// Returns the positions of the sets to add to `start`, in order. Among equally short answers, it
// prefers the one whose positions add up to least.
//
// It keeps the best way to reach each union. A plate has at most 15 pairs of birds, so there are
// never more than 32,768 unions, and usually only dozens.
pub fn smallest(sets: [u32], start: u32) -> List<Size> {
  var best = Map<u32, List<Size>>(), everything = start
  best[start] = []
  for position, set in sets {
    everything |= set
    for union, chosen in copy best {
      longer = chosen + [position]
      if best.get(union | set) is some(known) and cost(known) <= cost(longer) { continue }
      best[union | set] = longer
    }
  }

  best.get(everything) else panic("taking every set reaches their union")
}

fn cost(positions: [Size]) -> (Int, Int) { (positions.size, positions.sum(it => Int(it))) }

test "it does better than taking the largest set first" {
  expect smallest([0b011110, 0b000111, 0b111000], 0) == [1, 2]
}

expect smallest([0b01, 0b10, 0b11], 0) == [2]
expect smallest([0b01, 0b10, 0b11], 0b01) == [1]
expect smallest([0, 0], 0) == []

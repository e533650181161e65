fn plain(sets: [u32]) -> List<Candidate> { sets.map(set => Candidate { set }) }

test "it does better than taking the largest set first" {
  expect smallest(plain([0b011110, 0b000111, 0b111000]), 0) == [1, 2]
}

expect smallest(plain([0b01, 0b10, 0b11]), 0) == [2]
expect smallest(plain([0b01, 0b10, 0b11]), 0b01) == [1]
expect smallest(plain([0, 0]), 0) == []

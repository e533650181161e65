// One species, and what has been recorded about it.
import ./bird { Bird }
import ./looks { Build }
import ./plumage { Plumage, Year, no_season }
import ./values { Value, allows_size }

// `recorded` goes by a trait's id, and a trait that isn't in it is unknown.
pub data Species {
  key id: Int,
  name: Text,
  latin: Text = "",
  build: Build = :songbird,
  recorded: Map<Text, Value> = Map(),
  year: Year = no_season,
}

pub fn Species.main(self) -> Plumage { Plumage { build: @build, recorded: @recorded, year: @year } }

pub fn Species.whole(self) -> Bird { Bird { id: @id, name: @name, latin: @latin, drawn: @main() } }

pub spec fn has_no_zero_size(bird: Species) -> Bool {
  every id, value in bird.recorded {
    if id is "length" | "bill_length" | "wingspan" { not allows_size(value, 0) }
  }
}

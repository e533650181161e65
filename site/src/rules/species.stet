// One species, and what has been recorded about its plumages.
import ./bird { Bird }
import ./looks { Build }
import ./plumage { Plumage, Year, main_id, no_season }
import ./values { Value, allows_size }

pub const max_plumages = 6

// Only what differs from the main plumage is kept, so the rest follows any change to that. A trait
// that isn't in `own` is the same as the main plumage's, and so is a `year` of none.
pub data OtherPlumage { key id: Int, name: Text, own: Map<Text, Value> = Map(), year: Year? = none }

// `recorded` and `year` are the main plumage's.
pub data Species {
  key id: Int,
  name: Text,
  latin: Text = "",
  build: Build = :songbird,
  recorded: Map<Text, Value> = Map(),
  year: Year = no_season,
  main_name: Text = "adult",
  other_plumages: List<OtherPlumage> = [],
} where other_plumages.size < max_plumages

pub fn Species.main(self) -> Plumage {
  Plumage { id: main_id, name: @main_name, build: @build, recorded: @recorded, year: @year }
}

fn OtherPlumage.filled_in(self, main: Plumage) -> Plumage {
  var recorded = main.recorded
  for id, value in @own { recorded[id] = value }

  Plumage { id: @id, name: @name, build: main.build, recorded, year: @year else main.year }
}

// The main one comes first.
pub fn Species.plumages(self) -> List<Plumage> {
  [@main()] + @other_plumages.map(other => other.filled_in(@main()))
}

pub fn Species.whole(self) -> Bird {
  Bird { id: @id, name: @name, latin: @latin, plumages: @plumages() }
}

pub spec fn has_no_zero_size(bird: Species) -> Bool {
  every id, value in bird.recorded {
    if id is "length" | "bill_length" | "wingspan" { not allows_size(value, 0) }
  }
}

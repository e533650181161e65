// One plumage of a species, with all that's known of it.
import ./looks { Build }
import ./traits { Standard }
import ./values { Range, Value, allows_word }

pub type Presence = absent | scarce | common

// A year in which every month is absent is a season that hasn't been recorded.
pub type Year = List<Presence> where it.size == 12

pub const no_season: Year = List.filled(12, Presence.absent)

// A plumage's id tells it from the others of its species, and outlasts a change of name.
pub const main_id = 0

// `recorded` goes by a trait's id, and a trait that isn't in it is unknown.
pub data Plumage {
  key id: Int = main_id,
  name: Text = "",
  build: Build = :songbird,
  recorded: Map<Text, Value> = Map(),
  year: Year = no_season,
}

pub fn Plumage.value(self, trait_id: Str) -> Value {
  if trait_id == Standard.season.name { return @season() }
  @recorded.get(trait_id) else Value.unknown
}

// A scarce bird may still be the one in front of you, so its scarce months count.
pub spec fn is_seen_in(bird: Plumage, month: Int) -> Bool {
  bird.year.get(month) is some(:scarce | :common)
}

pub spec fn has_season(bird: Plumage) -> Bool {
  any month in 0..12 { is_seen_in(bird, month) }
}

pub fn Plumage.season(self) -> Value {
  claim result is :months(names) and every name in names { traits.months.has(name) }
  claim every month in 0..12 {
    allows_word(result, traits.months[month]) == is_seen_in(self, month)
  }

  var present = List<Text>()
  for month, presence in @year {
    if presence != :absent { present.push(traits.months[month]) }
  }

  :months(present)
}

pub fn Plumage.range(self, measure: Standard) -> Range? {
  claim if measure != :season {
    result == if @recorded.get(measure.name) is some(:range(range)) { some(range) } else { none }
  }

  if @value(measure.name) is :range(range) { range } else { none }
}

pub fn Plumage.words(self, trait_id: Str) -> List<Text> {
  if @value(trait_id) is :words(words) { words } else { [] }
}

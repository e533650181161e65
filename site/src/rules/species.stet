// One species, and what has been recorded about it.
import ./looks { Build }
import ./traits { Standard, Trait }
import ./values { Range, Value, are_apart }

pub type Presence = absent | scarce | common

// A year in which every month is absent is a season that hasn't been recorded.
pub type Year = List<Presence> where it.size == 12

// `recorded` goes by a trait's id, and a trait that isn't in it is unknown.
pub data Species {
  key id: Int,
  name: Text,
  latin: Text = "",
  build: Build = :songbird,
  recorded: Map<Text, Value> = Map(),
  year: Year = List.filled(12, Presence.absent),
}

pub fn Species.value(self, trait_id: Str) -> Value {
  if trait_id == Standard.season.name { return @season() }
  @recorded.get(trait_id) else Value.unknown
}

// A scarce bird may still be the one in front of you, so its scarce months count.
pub fn Species.season(self) -> Value {
  var present = List<Text>()
  for month, presence in @year {
    if presence != :absent { present.push(traits.months[month]) }
  }

  :words(present)
}

pub fn Species.range(self, measure: Standard) -> Range? {
  if @value(measure.name) is :range(range) { range } else { none }
}

pub fn Species.words(self, trait_id: Str) -> List<Text> {
  if @value(trait_id) is :words(words) { words } else { [] }
}

pub fn separates(trait: Trait, a: Species, b: Species) -> Bool {
  // Leaving a trait off a species' record can never make it a mark.
  claim if result and trait.id != Standard.season.name {
    a.recorded.has(trait.id) and b.recorded.has(trait.id)
  }

  are_apart(a.value(trait.id), b.value(trait.id))
}

test "seasons separate birds only if they share no month, however scarce" {
  season = Standard.season.as_trait()
  var winter = Species { id: 1, name: "Winter" }, summer = Species { id: 2, name: "Summer" }
  winter.year[0] = :common
  expect not separates(season, winter, summer)
  summer.year[6] = :common
  expect separates(season, winter, summer)
  summer.year[0] = :scarce
  expect not separates(season, winter, summer)
}

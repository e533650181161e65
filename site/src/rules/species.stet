// One species, and what has been recorded about it.
import ./looks { Build }
import ./phrases { could_overlap }
import ./traits { Standard, Trait }
import ./values { Range, Value, allows_size, allows_word, are_apart }

pub type Presence = absent | scarce | common

// A year in which every month is absent is a season that hasn't been recorded.
pub type Year = List<Presence> where it.size == 12

// `recorded` goes by a trait's id, and a trait that isn't in it is unknown.
pub data Species {
  key id: Int,
  name: Text,
  latin: Text = "",
  build: Build = :songbird,
  recorded: Map<Text, Value> = Map(),
  year: Year = List.filled(12, Presence.absent),
}

pub fn Species.value(self, trait_id: Str) -> Value {
  if trait_id == Standard.season.name { return @season() }
  @recorded.get(trait_id) else Value.unknown
}

// A scarce bird may still be the one in front of you, so its scarce months count.
spec fn is_seen_in(bird: Species, month: Int) -> Bool {
  bird.year.get(month) is some(:scarce | :common)
}

spec fn has_season(bird: Species) -> Bool {
  any month in 0..12 { is_seen_in(bird, month) }
}

pub fn Species.season(self) -> Value {
  claim result is :months(names) and every name in names { traits.months.has(name) }
  claim every month in 0..12 {
    allows_word(result, traits.months[month]) == is_seen_in(self, month)
  }

  var present = List<Text>()
  for month, presence in @year {
    if presence != :absent { present.push(traits.months[month]) }
  }

  :months(present)
}

pub fn Species.range(self, measure: Standard) -> Range? {
  claim if measure != :season {
    result == if @recorded.get(measure.name) is some(:range(range)) { some(range) } else { none }
  }

  if @value(measure.name) is :range(range) { range } else { none }
}

pub spec fn has_no_zero_size(bird: Species) -> Bool {
  every id, value in bird.recorded {
    if id is "length" | "bill_length" | "wingspan" { not allows_size(value, 0) }
  }
}

pub fn Species.words(self, trait_id: Str) -> List<Text> {
  if @value(trait_id) is :words(words) { words } else { [] }
}

// The claims read a species' fields for themselves, so that they don't share a slip in `value`.
spec fn record(bird: Species, trait: Trait) -> Value {
  bird.recorded.get(trait.id) else Value.unknown
}

// Every mark, callout and verdict goes by this.
pub fn separates(trait: Trait, a: Species, b: Species) -> Bool {
  // Leaving a trait off a species' record can never make it a mark.
  claim if result and trait.id != Standard.season.name {
    a.recorded.has(trait.id) and b.recorded.has(trait.id)
  }

  // No measurement or word that would fit both birds' records is ever called a difference.
  claim if result and trait.id != "season" {
    every size: Int {
      not (allows_size(record(a, trait), size) and allows_size(record(b, trait), size))
    }
  }

  claim if result and trait.id != "season" {
    every word: Text {
      not (allows_word(record(a, trait), word) and allows_word(record(b, trait), word))
    }
  }

  // Every trait goes by the one rule of overlap, and only the author's own words have another.
  claim if trait.id != "season" and (result or trait.kind != :free_words) {
    result == are_apart(record(a, trait), record(b, trait))
  }

  // Seasons differ just when both are recorded, and there's no month in which both birds are seen.
  claim if trait.id == "season" {
    result
      == (has_season(a)
        and has_season(b)
        and every month in 0..12 { not (is_seen_in(a, month) and is_seen_in(b, month)) })
  }

  (this, that) = (a.value(trait.id), b.value(trait.id))
  if trait.kind == :free_words and (this, that) is (:words(these), :words(those)) {
    return are_apart(this, that) and not could_overlap(these, those)
  }

  are_apart(this, that)
}

test "seasons separate birds only if they share no month, however scarce" {
  season = Standard.season.as_trait()
  var winter = Species { id: 1, name: "Winter" }, summer = Species { id: 2, name: "Summer" }
  winter.year[0] = :common
  expect not separates(season, winter, summer)
  summer.year[6] = :common
  expect separates(season, winter, summer)
  summer.year[0] = :scarce
  expect not separates(season, winter, summer)
}

test "measurements that only touch don't separate birds, whichever trait they're of" {
  trait = each(Standard.length, Standard.wingspan, Standard.bill_length).as_trait()
  var small = Species { id: 1, name: "Small" }, large = Species { id: 2, name: "Large" }
  small.recorded[trait.id] = :range(Range { low: 600, high: 700 })
  large.recorded[trait.id] = :range(Range { low: 700, high: 880 })
  expect not separates(trait, small, large) and not separates(trait, large, small)
  large.recorded[trait.id] = :range(Range { low: 701, high: 880 })
  expect separates(trait, small, large) and separates(trait, large, small)
}

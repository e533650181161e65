// A bird as it stands on a plate, and what tells it from another.
import ./words/comparing { Phrasing }
import ./plumage { Plumage, Year, has_season, is_seen_in, no_season }
import ./traits { Standard, Trait }
import ./values { Value, allows_size, allows_word, are_apart, covers }

// One plumage of a species, or the whole species if `plumage` is none.
pub data BirdId { species: Int, plumage: Int? = none }

// It stands for all of its `plumages`, which are a whole species' or just one.
pub data Bird { key id: BirdId, name: Text, latin: Text, plumages: List<Plumage> }
  where plumages.size >= 1

pub fn Bird.drawn(self) -> read Plumage { @plumages[0] }

// What the bird is compared by, and what the plate says of it.
pub fn Bird.value(self, trait_id: Str) -> Value {
  claim every plumage in @plumages { covers(result, plumage.value(trait_id)) }
  claim is_drawn_from(result, @plumages, trait_id)
  claim if @plumages is [only] { result == only.value(trait_id) }

  // One plumage that's unknown makes the whole bird so.
  claim if result.is_known() {
    every plumage in @plumages { plumage.value(trait_id).is_known() }
  }

  // Ranges, words or months that every plumage has are never lost.
  claim if result == :unknown { not are_alike(@plumages, trait_id) }

  var value = @plumages[0].value(trait_id)
  for at in 1..@plumages.size {
    invariant every plumage in @plumages[..at] { covers(value, plumage.value(trait_id)) }
    invariant is_drawn_from(value, @plumages, trait_id)
    invariant if at == 1 { value == @plumages[0].value(trait_id) }
    invariant if value == :unknown { not are_alike(@plumages, trait_id) }

    value = value.widened(@plumages[at].value(trait_id))
  }

  value
}

// Whether each word, each month and both ends of a range are some plumage's.
spec fn is_drawn_from(value: Value, plumages: [Plumage], trait_id: Str) -> Bool {
  match value {
    :unknown => true
    :range(range) => (any plumage in plumages { allows_size(plumage.value(trait_id), range.low) })
      and (any plumage in plumages { allows_size(plumage.value(trait_id), range.high) })
    :words(words) | :months(words) => every word in words {
      any plumage in plumages { allows_word(plumage.value(trait_id), word) }
    }
  }
}

spec fn are_alike(plumages: [Plumage], trait_id: Str) -> Bool {
  (every it in plumages { it.value(trait_id) is :range(_) })
    or (every it in plumages { it.value(trait_id) is :words([_, ..]) })
    or (every it in plumages { it.value(trait_id) is :months([_, ..]) })
}

// A bird whose plumages all have seasons is seen in just the months in which one of them is.
proof fn joins_seasons(bird: Bird, trait_id: Str, season: Value) {
  require bird.value(trait_id) returns _ and season == bird.value(trait_id)
  claim if trait_id == "season" and every plumage in bird.plumages { has_season(plumage) } {
    season is :months(names) and not names.is_empty() and every name in names {
      any month in 0..12 {
        name == traits.months[month] and any plumage in bird.plumages { is_seen_in(plumage, month) }
      }
    }
  }

  claim if trait_id == "season" and season.is_known() {
    every plumage in bird.plumages { has_season(plumage) }
  }

  claim if trait_id == "season" and season.is_known() {
    every plumage in bird.plumages {
      every month in 0..12 {
        if is_seen_in(plumage, month) { allows_word(season, traits.months[month]) }
      }
    }
  }
}

pub fn Bird.year(self) -> Year {
  if not @value(Standard.season.name).is_known() { return no_season }
  List.filled_by(12, month => {
    is_common = @plumages.any(it => it.year[month] == :common)
    is_scarce = @plumages.any(it => it.year[month] == :scarce)
    if is_common { :common } else if is_scarce { :scarce } else { :absent }
  })
}

// How a form is read depends on those beside it, so a plumage's words may overlap something that
// the whole species' list of them doesn't.
fn Bird.phrasings(self, trait_id: Str) -> List<Phrasing> {
  :words(whole) = @value(trait_id) else return []
  differing = @plumages.map(it => it.words(trait_id)).filter(words => words != whole)
  [Phrasing(whole)] + differing.map(words => Phrasing(words))
}

// The claims read a plumage's fields for themselves, so that they don't share a slip in `value`.
spec fn record(plumage: Plumage, trait: Trait) -> Value {
  plumage.recorded.get(trait.id) else Value.unknown
}

// Every mark, callout and verdict goes by this.
pub fn separates(trait: Trait, a: Bird, b: Bird) -> Bool {
  // Leaving a trait off a plumage's record can never make it a mark.
  claim if result and trait.id != Standard.season.name {
    every plumage in a.plumages + b.plumages { plumage.recorded.has(trait.id) }
  }

  // No measurement or word that would fit a plumage of each bird is ever called a difference.
  claim if result and trait.id != "season" {
    every x in a.plumages {
      every y in b.plumages {
        every size: Int {
          not (allows_size(record(x, trait), size) and allows_size(record(y, trait), size))
        }
      }
    }
  }

  claim if result and trait.id != "season" {
    every x in a.plumages {
      every y in b.plumages {
        every word: Text {
          not (allows_word(record(x, trait), word) and allows_word(record(y, trait), word))
        }
      }
    }
  }

  // Every trait goes by the one rule of overlap, and only the author's own words have another.
  claim if result or trait.kind != :free_words {
    result == are_apart(a.value(trait.id), b.value(trait.id))
  }

  claim if trait.id != "season" and (result or trait.kind != :free_words) {
    if a.plumages is [x] and b.plumages is [y] {
      result == are_apart(record(x, trait), record(y, trait))
    }
  }

  // Seasons differ just when all are recorded, and there's no month in which both birds are seen.
  claim if trait.id == "season" {
    result == every x in a.plumages {
      every y in b.plumages {
        has_season(x)
          and has_season(y)
          and every month in 0..12 { not (is_seen_in(x, month) and is_seen_in(y, month)) }
      }
    }
  }

  (this, that) = (a.value(trait.id), b.value(trait.id))
  proof joins_seasons(a, trait.id, this)
  proof joins_seasons(b, trait.id, that)
  if not are_apart(this, that) { return false }
  if trait.kind != :free_words { return true }
  those = b.phrasings(trait.id)
  not a.phrasings(trait.id).any(x => those.any(y => x.could_overlap(y)))
}

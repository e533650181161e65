// A bird as it stands on a plate, and what tells it from another.
import ./phrases { Phrasing }
import ./plumage { Plumage, Year, has_season, is_seen_in, no_season }
import ./traits { Standard, Trait }
import ./values { Value, allows_size, allows_word, are_apart }

// One plumage of a species, or the whole species if `plumage` is none.
pub data BirdId { species: Int, plumage: Int? = none }

// It stands for all of its `plumages`, which are a whole species' or just one.
pub data Bird { key id: BirdId, name: Text, latin: Text, plumages: List<Plumage> }
  where plumages.size >= 1

pub fn Bird.drawn(self) -> read Plumage { @plumages[0] }

// What the bird is compared by, and what the plate says of it.
pub fn Bird.value(self, trait_id: Str) -> Value {
  var value = @plumages[0].value(trait_id)
  for plumage in @plumages[1..] { value = value.widened(plumage.value(trait_id)) }

  value
}

pub fn Bird.year(self) -> Year {
  if not @value(Standard.season.name).is_known() { return no_season }
  List.filled_by(12, month => {
    is_common = @plumages.any(it => it.year[month] == :common)
    is_scarce = @plumages.any(it => it.year[month] == :scarce)
    if is_common { :common } else if is_scarce { :scarce } else { :absent }
  })
}

// How a form is read depends on those beside it, so a plumage's words may overlap something that
// the whole species' list of them doesn't.
fn Bird.phrasings(self, trait_id: Str) -> List<Phrasing> {
  :words(whole) = @value(trait_id) else return []
  differing = @plumages.map(it => it.words(trait_id)).filter(words => words != whole)
  [Phrasing(whole)] + differing.map(words => Phrasing(words))
}

// The claims read a plumage's fields for themselves, so that they don't share a slip in `value`.
spec fn record(plumage: Plumage, trait: Trait) -> Value {
  plumage.recorded.get(trait.id) else Value.unknown
}

// Every mark, callout and verdict goes by this.
pub fn separates(trait: Trait, a: Bird, b: Bird) -> Bool {
  // Leaving a trait off a plumage's record can never make it a mark.
  claim if result and trait.id != Standard.season.name {
    every plumage in a.plumages + b.plumages { plumage.recorded.has(trait.id) }
  }

  // No measurement or word that would fit a plumage of each bird is ever called a difference.
  claim if result and trait.id != "season" {
    every x in a.plumages {
      every y in b.plumages {
        every size: Int {
          not (allows_size(record(x, trait), size) and allows_size(record(y, trait), size))
        }
      }
    }
  }

  claim if result and trait.id != "season" {
    every x in a.plumages {
      every y in b.plumages {
        every word: Text {
          not (allows_word(record(x, trait), word) and allows_word(record(y, trait), word))
        }
      }
    }
  }

  // Every trait goes by the one rule of overlap, and only the author's own words have another.
  claim if result or trait.kind != :free_words {
    result == are_apart(a.value(trait.id), b.value(trait.id))
  }

  claim if trait.id != "season" and (result or trait.kind != :free_words) {
    if a.plumages is [x] and b.plumages is [y] {
      result == are_apart(record(x, trait), record(y, trait))
    }
  }

  // Seasons differ just when all are recorded, and there's no month in which both birds are seen.
  claim if trait.id == "season" {
    result == every x in a.plumages {
      every y in b.plumages {
        has_season(x)
          and has_season(y)
          and every month in 0..12 { not (is_seen_in(x, month) and is_seen_in(y, month)) }
      }
    }
  }

  if not are_apart(a.value(trait.id), b.value(trait.id)) { return false }
  if trait.kind != :free_words { return true }
  those = b.phrasings(trait.id)
  not a.phrasings(trait.id).any(this => those.any(that => this.could_overlap(that)))
}

// A bird as it stands on a plate, and what tells it from another.
import ./phrases { could_overlap }
import ./plumage { Plumage, has_season, is_seen_in }
import ./traits { Standard, Trait }
import ./values { Value, allows_size, allows_word, are_apart }

pub data Bird { key id: Int, name: Text, latin: Text, drawn: Plumage }

pub fn Bird.value(self, trait_id: Str) -> Value { @drawn.value(trait_id) }

// The claims read a bird's fields for themselves, so that they don't share a slip in `value`.
spec fn record(bird: Bird, trait: Trait) -> Value {
  bird.drawn.recorded.get(trait.id) else Value.unknown
}

// Every mark, callout and verdict goes by this.
pub fn separates(trait: Trait, a: Bird, b: Bird) -> Bool {
  // Leaving a trait off a species' record can never make it a mark.
  claim if result and trait.id != Standard.season.name {
    a.drawn.recorded.has(trait.id) and b.drawn.recorded.has(trait.id)
  }

  // No measurement or word that would fit both birds' records is ever called a difference.
  claim if result and trait.id != "season" {
    every size: Int {
      not (allows_size(record(a, trait), size) and allows_size(record(b, trait), size))
    }
  }

  claim if result and trait.id != "season" {
    every word: Text {
      not (allows_word(record(a, trait), word) and allows_word(record(b, trait), word))
    }
  }

  // Every trait goes by the one rule of overlap, and only the author's own words have another.
  claim if trait.id != "season" and (result or trait.kind != :free_words) {
    result == are_apart(record(a, trait), record(b, trait))
  }

  // Seasons differ just when both are recorded, and there's no month in which both birds are seen.
  claim if trait.id == "season" {
    result
      == (has_season(a.drawn) and has_season(b.drawn) and every month in 0..12 {
        not (is_seen_in(a.drawn, month) and is_seen_in(b.drawn, month))
      })
  }

  (this, that) = (a.value(trait.id), b.value(trait.id))
  if trait.kind == :free_words and (this, that) is (:words(these), :words(those)) {
    return are_apart(this, that) and not could_overlap(these, those)
  }

  are_apart(this, that)
}

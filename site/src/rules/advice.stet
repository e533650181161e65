// What the author is told about the marks, and about the pairs that they leave unresolved.
import ./comparison { Pair }
import ./bird { separates }
import ./study { Study }
import ./traits { Trait }

pub fn count_separated(study: Study, trait: Trait) -> Size {
  study.pairs.count(pair => separates(trait, study.birds[pair.first], study.birds[pair.second]))
}

pub fn summary(study: Study) -> Text {
  if study.pairs.is_empty() { return "It takes two birds to compare." }
  settled = study.pairs.count(pair => not pair.is_unresolved())
  pairs = study.pairs.size.with_noun("pair", "pairs")
  "{settled} of {pairs} told apart, with {study.marks.size.with_noun("mark", "marks")}."
}

// What would resolve a pair that's unresolved. If any trait separates it, that one was left out.
pub fn remedy(study: Study, pair: Pair, traits: [Trait]) -> Text {
  (a, b) = (study.birds[pair.first], study.birds[pair.second])
  if traits.first_where(trait => separates(trait, a, b)) is some(trait) {
    return "{trait.label} would separate them, but it's set to Never."
  }

  missing =
    traits.filter(trait => not (a.value(trait.id).is_known() and b.value(trait.id).is_known()))
  if missing.is_empty() {
    return "Every trait overlaps. A trait of your own may separate them."
  }

  named = missing[..min(missing.size, 3)].map(trait => trait.label).join(", ")
  more = if missing.size > 3 { " and {missing.size - 3} more" } else { "" }
  "Not yet recorded for one or both: {named}{more}. A trait of your own may help too."
}

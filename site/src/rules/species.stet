// One species, and what has been recorded about its plumages.
import ./bird { Bird, BirdId, separates }
import ./looks { Build }
import ./plumage { Plumage, Year, main_id, no_season }
import ./traits { Trait }
import ./values { Value, allows_size, covers }
import ./words/spelling { tidy }

pub const max_plumages = 6

// Only what differs from the main plumage is kept, so the rest follows any change to that. A trait
// that isn't in `own` is the same as the main plumage's, and so is a `year` of none.
pub data OtherPlumage { key id: Int, name: Text, own: Map<Text, Value> = Map(), year: Year? = none }

// `recorded` and `year` are the main plumage's.
pub data Species {
  key id: Int,
  name: Text,
  latin: Text = "",
  build: Build = :songbird,
  recorded: Map<Text, Value> = Map(),
  year: Year = no_season,
  main_name: Text = "adult",
  other_plumages: List<OtherPlumage> = [],
} where other_plumages.size < max_plumages

pub fn Species.main(self) -> Plumage {
  Plumage { id: main_id, name: @main_name, build: @build, recorded: @recorded, year: @year }
}

fn OtherPlumage.filled_in(self, main: Plumage) -> Plumage {
  // A trait is the main plumage's just if nothing is recorded for it here, not even "unknown".
  claim every id: Text {
    result.recorded.get(id) == if @own.has(id) { @own.get(id) } else { main.recorded.get(id) }
  }

  claim result.year == if @year is some(own_year) { own_year } else { main.year }

  var recorded = main.recorded
  for id, value in @own { recorded[id] = value }

  Plumage { id: @id, name: @name, build: main.build, recorded, year: @year else main.year }
}

// The main one comes first.
pub fn Species.plumages(self) -> List<Plumage> {
  claim any plumage in result { plumage.id == main_id }
  claim every other in @other_plumages {
    any plumage in result { plumage.id == other.id }
  }

  [@main()] + @other_plumages.map(other => other.filled_in(@main()))
}

pub fn Species.plumage(self, id: Int) -> Plumage? {
  if id == main_id { @main() } else { @other(id)?.filled_in(@main()) }
}

// This is none for the main plumage too.
pub fn Species.other(self, id: Int) -> edit OtherPlumage? {
  @other_plumages.first_where(other => other.id == id)
}

pub fn Species.whole(self) -> Bird {
  Bird { id: BirdId { species: @id }, name: @name, latin: @latin, plumages: @plumages() }
}

// The plumages as birds of their own. A species that has just one is only ever whole.
pub fn Species.plumage_birds(self) -> List<Bird> {
  if @other_plumages.is_empty() { return [] }
  @plumages().map(it => Bird {
    id: BirdId { species: @id, plumage: it.id },
    name: "{@name} ({it.name})",
    latin: @latin,
    plumages: [it],
  })
}

// Whichever of its plumages is in front of you, a mark of a whole species holds for it.
pub proof fn marks_hold_for_every_plumage(trait: Trait, species: Species, other: Bird) {
  claim if separates(trait, species.whole(), other) {
    every one in species.plumage_birds() { separates(trait, one, other) }
  }

  claim if separates(trait, other, species.whole()) {
    every one in species.plumage_birds() { separates(trait, other, one) }
  }

  prove every one in species.plumage_birds() {
    one.plumages is [only]
      and species.whole().plumages.has(only)
      and covers(species.whole().value(trait.id), one.value(trait.id))
  }
}

pub fn Species.bird(self, id: BirdId) -> Bird? {
  claim if id.species == @id
      and any other in @other_plumages { id.plumage == other.id or id.plumage == main_id } {
    result is not none
  }

  if id.species != @id { return none }
  if id.plumage is none { @whole() } else { @plumage_birds().first_where(it => it.id == id) }
}

pub fn find_bird(library: [Species], id: BirdId) -> Bird? {
  claim if result is some(bird) { bird.id == id }
  claim every species in library {
    if id == (BirdId { species: species.id }) { result is not none }
  }

  library.first_where(it => it.id == id.species)?.bird(id)
}

pub fn recorded_words(recorded: Map<Text, Value>, trait_id: Str) -> List<Text> {
  if recorded.get(trait_id) is some(:words(words)) { words } else { [] }
}

// The words that any plumage has for a trait.
pub fn Species.words_used(self, trait_id: Str) -> List<Text> {
  recorded_words(@recorded, trait_id)
    + @other_plumages.flat_map(other => recorded_words(other.own, trait_id))
}

// Drops what's recorded for any other trait, and any value that its trait doesn't admit.
pub fn Species.fit_to(edit self, traits: [Trait]) {
  claim @name == old @name
  claim has_no_zero_size(self)

  @recorded.retain((id, value) => is_admitted(id, value, traits))
  @other_plumages = @other_plumages.map(other => other.fitted_to(traits))
}

fn OtherPlumage.fitted_to(self, traits: [Trait]) -> OtherPlumage {
  claim is_above_zero(result.own)

  var own = Map<Text, Value>()
  for id, value in @own {
    invariant is_above_zero(own)

    if is_admitted(id, value, traits) {
      own[id] = value
    } else if traits.any(trait => trait.id == id) {
      own[id] = :unknown  // Dropping it would fall back to the main plumage's value.
    }
  }

  OtherPlumage { ..self, own }
}

pub fn is_admitted(trait_id: Str, value: Value, traits: [Trait]) -> Bool {
  traits.any(trait => trait.id == trait_id and trait.admits(value))
}

pub fn Species.forget_trait(edit self, id: Str) {
  _ = @recorded.swap_remove(id)
  for edit other in @other_plumages { _ = other.own.swap_remove(id) }
}

// Why a plumage can't have the name that it has, if it can't.
pub fn Species.plumage_name_problem(self, name: Str) -> Text? {
  wanted = tidy(name)
  if wanted.is_empty() { return "Give the plumage a name." }
  names = [@main_name] + @other_plumages.map(other => other.name)
  is_taken = names.count(other => tidy(other) == wanted) > 1
  if is_taken { "Another plumage of this species has this name." } else { none }
}

spec fn is_above_zero(recorded: Map<Text, Value>) -> Bool {
  every id, value in recorded {
    if id is "length" | "bill_length" | "wingspan" { not allows_size(value, 0) }
  }
}

pub spec fn has_no_zero_size(bird: Species) -> Bool {
  is_above_zero(bird.recorded) and every other in bird.other_plumages { is_above_zero(other.own) }
}

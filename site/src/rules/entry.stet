// A species while it's being entered, and the checks that it has to pass.
import unicode
import ./measurements { read_measurement }
import ./plumage { Presence, main_id, no_season }
import ./species { OtherPlumage, Species, max_plumages, recorded_words }
import ./traits { Standard, Trait }
import ./values { Value }
import ./word_entry { WordEntry }
import ./wording { is_stray_or, tidy, tidy_choices, tidy_words }

// Where a plumage gets a trait's value from.
pub type Source = same | own | unknown

// A plumage's id, and a trait's.
type Field = (Int, Text)

// Measurements are kept in `typed`, since half of one may not be a range, and `word_entries` has
// the fields of words with text that hasn't been entered. An own value that's still empty is
// recorded as unknown, so `set_unknown` has the fields that were chosen to be.
pub data Entry {
  bird: Species,
  typed: Map<Field, Text>,
  set_unknown: Set<Field>,
  last_plumage_id: Int,
  word_entries: Map<Field, WordEntry> = Map(),
}

pub fn Entry.new(bird: Species) -> Entry {
  var typed = Map<Field, Text>(), set_unknown = Set<Field>()
  for id, value in bird.recorded {
    if value is :range(range) { typed[(main_id, id)] = range.text() }
  }

  for other in bird.other_plumages {
    if other.year == no_season { set_unknown.add((other.id, Standard.season.name)) }
    for id, value in other.own {
      if value is :range(range) { typed[(other.id, id)] = range.text() }
      if value == :unknown { set_unknown.add((other.id, id)) }
    }
  }

  last_plumage_id = bird.other_plumages.map(other => other.id).max() else main_id
  Entry { bird, typed, set_unknown, last_plumage_id }
}

// Whether an edit to one plumage, other than the main one, has left the rest as they were. Each is
// made from just the main one and its own differences.
spec fn spares_others(before: Species, after: Species, plumage_id: Int) -> Bool {
  plumage_id == main_id
    or (identical(after, Species { ..before, other_plumages: after.other_plumages })
      and every other in before.other_plumages {
        other.id == plumage_id or after.other_plumages.has(other)
      })
}

// A deleted plumage's id isn't used again here, or the new one would take its place on plates.
pub fn Entry.add_plumage(edit self) {
  claim spares_others(old @bird, @bird, old @last_plumage_id + 1)

  if 1 + @bird.other_plumages.size >= max_plumages { return }
  @last_plumage_id += 1
  @bird.other_plumages.push(OtherPlumage { id: @last_plumage_id, name: "" })
}

pub fn Entry.remove_plumage(edit self, plumage_id: Int) {
  claim spares_others(old @bird, @bird, plumage_id)

  @bird.other_plumages.retain(other => other.id != plumage_id)
}

pub fn Entry.rename_plumage(edit self, plumage_id: Int, name: Str) {
  claim spares_others(old @bird, @bird, plumage_id)

  if edit @bird.other(plumage_id) is some(other) { other.name = name }
  if plumage_id == main_id { @bird.main_name = name }
}

pub fn Entry.source(self, trait_id: Str, plumage_id: Int) -> Source {
  other = @bird.other(plumage_id) else return :own
  differs = if trait_id == Standard.season.name {
    other.year is not none
  } else {
    other.own.has(trait_id)
  }

  if not differs {
    :same
  } else if @set_unknown.has((plumage_id, trait_id)) {
    :unknown
  } else {
    :own
  }
}

// An own value starts out empty.
pub fn Entry.set_source(edit self, trait_id: Str, source: Source, plumage_id: Int) {
  claim spares_others(old @bird, @bird, plumage_id)

  if source == @source(trait_id, plumage_id) { return }
  edit other = @bird.other(plumage_id) else return
  if trait_id == Standard.season.name {
    other.year = if source == :same { none } else { no_season }
  } else if source == :same {
    _ = other.own.swap_remove(trait_id)
  } else {
    other.own[trait_id] = :unknown
  }

  field: Field = (plumage_id, trait_id)
  _ = @typed.swap_remove(field)
  _ = @word_entries.swap_remove(field)
  if source == :unknown { @set_unknown.add(field) } else { _ = @set_unknown.swap_remove(field) }
}

pub fn Entry.text(self, trait_id: Str, plumage_id: Int) -> Text {
  @typed.get((plumage_id, trait_id)) else ""
}

// The words that were entered for this plumage, and not any that it follows.
pub fn Entry.words(self, trait_id: Str, plumage_id: Int) -> List<Text> {
  other = @bird.other(plumage_id) else return recorded_words(@bird.recorded, trait_id)
  recorded_words(other.own, trait_id)
}

pub fn Entry.set_text(edit self, trait_id: Str, text: Str, plumage_id: Int) {
  claim spares_others(old @bird, @bird, plumage_id)

  @typed[(plumage_id, trait_id)] = text
  value = Value.range(read_measurement(trait_id, text)) catch _ { Value.unknown }
  @record(trait_id, value, plumage_id)
}

pub fn Entry.set_words(edit self, trait_id: Str, words: [Text], plumage_id: Int) {
  claim spares_others(old @bird, @bird, plumage_id)

  forms = if Standard.from_name(trait_id) is none { tidy_words(words) } else { tidy_choices(words) }
  @record(trait_id, if forms.is_empty() { :unknown } else { :words(forms) }, plumage_id)
}

pub fn Entry.word_entry(self, trait_id: Str, plumage_id: Int) -> WordEntry {
  @word_entries.get((plumage_id, trait_id)) else WordEntry { entered: @words(trait_id, plumage_id) }
}

// The record follows each keystroke, so a save can't miss text that was never entered.
pub fn Entry.set_word_entry(edit self, trait_id: Str, words: WordEntry, plumage_id: Int) {
  claim spares_others(old @bird, @bird, plumage_id)

  @set_words(trait_id, words.forms(), plumage_id)
  field: Field = (plumage_id, trait_id)
  if words.is_typing() {
    @word_entries[field] = words
  } else {
    _ = @word_entries.swap_remove(field)
  }
}

fn Entry.record(edit self, trait_id: Str, value: Value, plumage_id: Int) {
  if plumage_id != main_id {
    if edit @bird.other(plumage_id) is some(other) { other.own[trait_id] = value }
  } else if value == :unknown {
    _ = @bird.recorded.swap_remove(trait_id)
  } else {
    @bird.recorded[trait_id] = value
  }
}

pub fn Entry.set_month(edit self, month: Int, presence: Presence, plumage_id: Int) {
  claim spares_others(old @bird, @bird, plumage_id)

  if plumage_id == main_id { @bird.year[month] = presence }
  edit other = @bird.other(plumage_id) else return
  if edit other.year is some(year) { year[month] = presence }
}

pub fn Entry.name_problem(self, others: [Species]) -> Text? {
  name = tidy(@bird.name)
  if name.is_empty() { return "Give the species a name." }
  is_taken = others.any(other => tidy(other.name) == name)
  if is_taken { "Another species has this name." } else { none }
}

// Why what was typed for a measurement can't be saved, if it can't.
pub fn Entry.measurement_problem(self, trait: Trait, plumage_id: Int) -> Text? {
  text = @text(trait.id, plumage_id)
  if text.is_blank() { return none }
  _ = read_measurement(trait.id, text) catch reason { return reason.message }
  none
}

// The words that were typed for a trait, but aren't among its choices.
pub fn stray_words(trait: Trait, typed: [Text]) -> List<Text> {
  :choice(choices) = trait.kind else return []
  typed.filter(word => not choices.has(word))
}

// The ids of the plumages in which something has to be mended.
pub fn Entry.faulty_plumages(self, traits: [Trait]) -> List<Int> {
  others = @bird.other_plumages.filter(it => @has_fault(it.id, it.name, it.own, traits))
  ids = others.map(it => it.id)
  if @has_fault(main_id, @bird.main_name, @bird.recorded, traits) { [main_id] + ids } else { ids }
}

fn Entry.has_fault(
  self,
  plumage_id: Int,
  name: Str,
  entered: Map<Text, Value>,
  traits: [Trait],
) -> Bool {
  claim result or (has_only_choices(entered, traits) and has_no_stray_or(entered, traits))

  @bird.plumage_name_problem(name) is not none
    or traits.any(trait => @measurement_problem(trait, plumage_id) is not none)
    or traits.any(trait => not stray_words(trait, recorded_words(entered, trait.id)).is_empty())
    or traits.any(trait => recorded_words(entered, trait.id).any(form => is_stray_or(form)))
}

spec fn has_no_stray_or(recorded: Map<Text, Value>, traits: [Trait]) -> Bool {
  every trait in traits {
    if recorded.get(trait.id) is some(:words(forms)) {
      every form in forms { not is_stray_or(form) }
    }
  }
}

spec fn has_only_choices(recorded: Map<Text, Value>, traits: [Trait]) -> Bool {
  every trait in traits {
    if trait.kind is :choice(choices) and recorded.get(trait.id) is some(:words(words)) {
      every word in words { choices.has(word) }
    }
  }
}

// The species to save, or none while anything is wrong.
pub fn Entry.finish(self, others: [Species], traits: [Trait]) -> Species? {
  // A form that went missing could hide an overlap, so nothing is dropped to make a record fit.
  claim if result is some(saved) {
    identical(saved.recorded, @bird.recorded) and saved.year == @bird.year
  }

  claim if result is some(saved) {
    saved.other_plumages.size == @bird.other_plumages.size
      and every at in 0..saved.other_plumages.size {
        identical(saved.other_plumages[at], OtherPlumage {
          ..@bird.other_plumages[at],
          name: saved.other_plumages[at].name,
        })
      }
  }

  // No misspelled choice is saved, to pass for a difference later.
  claim if result is some(saved) {
    has_only_choices(saved.recorded, traits)
      and every other in saved.other_plumages { has_only_choices(other.own, traits) }
  }

  claim if result is some(saved) {
    has_no_stray_or(saved.recorded, traits)
      and every other in saved.other_plumages { has_no_stray_or(other.own, traits) }
  }

  if @name_problem(others) is not none { return none }
  if not @faulty_plumages(traits).is_empty() { return none }
  Species {
    ..@bird,
    name: unicode.trim(@bird.name),
    latin: unicode.trim(@bird.latin),
    main_name: unicode.trim(@bird.main_name),
    other_plumages: @bird.other_plumages.map(it => OtherPlumage {
      ..it,
      name: unicode.trim(it.name),
    }),
  }
}

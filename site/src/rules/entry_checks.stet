// The checks that an entry has to pass before it's saved, and what the form says when one fails.
part of entry

pub fn Entry.name_problem(self, others: [Species]) -> Text? {
  name = tidy(@bird.name)
  if name.is_empty() { return "Give the species a name." }
  is_taken = others.any(other => tidy(other.name) == name)
  if is_taken { "Another species has this name." } else { none }
}

// Why what was typed for a measurement can't be saved, if it can't.
pub fn Entry.measurement_problem(self, trait: Trait, plumage_id: Int) -> Text? {
  text = @text(trait.id, plumage_id)
  if text.is_blank() { return none }
  _ = read_measurement(trait.id, text) catch reason { return reason.message }
  none
}

// Why these words can't be saved, if the trait has a list of choices and one of them isn't on it.
pub fn choice_problem(trait: Trait, words: [Text]) -> Text? {
  :choice(choices) = trait.kind else return none
  stray = try words.first_where(word => not choices.has(word))
  "Replace “{stray}” with one of these: {choices.join(", ")}."
}

pub fn stray_or_problem(forms: [Text]) -> Text? {
  if not forms.any(form => is_stray_or(form)) { return none }
  "A plate can't print “or” as a form, so it needs a word on each side. If you mean one such as Oregon, spell the word out."
}

// The ids of the plumages in which something has to be mended.
pub fn Entry.faulty_plumages(self, traits: [Trait]) -> List<Int> {
  others = @bird.other_plumages.filter(it => @has_fault(it.id, it.name, it.own, traits))
  ids = others.map(it => it.id)
  if @has_fault(main_id, @bird.main_name, @bird.recorded, traits) { [main_id] + ids } else { ids }
}

fn Entry.has_fault(
  self,
  plumage_id: Int,
  name: Str,
  entered: Map<Text, Value>,
  traits: [Trait],
) -> Bool {
  claim result or (has_only_choices(entered, traits) and has_no_stray_or(entered, traits))

  @bird.plumage_name_problem(name) is not none
    or traits.any(trait => @measurement_problem(trait, plumage_id) is not none)
    or traits.any(trait => choice_problem(trait, recorded_words(entered, trait.id)) is not none)
    or traits.any(trait => stray_or_problem(recorded_words(entered, trait.id)) is not none)
}

spec fn has_no_stray_or(recorded: Map<Text, Value>, traits: [Trait]) -> Bool {
  every trait in traits {
    if recorded.get(trait.id) is some(:words(forms)) {
      every form in forms { not is_stray_or(form) }
    }
  }
}

spec fn has_only_choices(recorded: Map<Text, Value>, traits: [Trait]) -> Bool {
  every trait in traits {
    if trait.kind is :choice(choices) and recorded.get(trait.id) is some(:words(words)) {
      every word in words { choices.has(word) }
    }
  }
}

// The species to save, or none while anything is wrong.
pub fn Entry.finish(self, others: [Species], traits: [Trait]) -> Species? {
  // A form that went missing could hide an overlap, so nothing is dropped to make a record fit.
  claim if result is some(saved) {
    identical(saved.recorded, @bird.recorded) and saved.year == @bird.year
  }

  claim if result is some(saved) {
    saved.other_plumages.size == @bird.other_plumages.size
      and every at in 0..saved.other_plumages.size {
        identical(saved.other_plumages[at], OtherPlumage {
          ..@bird.other_plumages[at],
          name: saved.other_plumages[at].name,
        })
      }
  }

  // No misspelled choice is saved, to pass for a difference later.
  claim if result is some(saved) {
    has_only_choices(saved.recorded, traits)
      and every other in saved.other_plumages { has_only_choices(other.own, traits) }
  }

  claim if result is some(saved) {
    has_no_stray_or(saved.recorded, traits)
      and every other in saved.other_plumages { has_no_stray_or(other.own, traits) }
  }

  if @name_problem(others) is not none { return none }
  if not @faulty_plumages(traits).is_empty() { return none }
  Species {
    ..@bird,
    name: unicode.trim(@bird.name),
    latin: unicode.trim(@bird.latin),
    main_name: unicode.trim(@bird.main_name),
    other_plumages: @bird.other_plumages.map(it => OtherPlumage {
      ..it,
      name: unicode.trim(it.name),
    }),
  }
}

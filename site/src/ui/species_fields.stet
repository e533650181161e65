// The fields in which a species' traits and seasons are entered.
import text_search
import widgets/combobox { MultiSelect, Option }
import ../rules/entry { Entry }
import ../rules/plumage { Presence }
import ../rules/traits { Trait, months }
import ../rules/wording { tidy, tidy_words }
import ./store

pub view MeasureField(edit draft: Entry, trait: Trait, unit: Str, shows_problem: Bool) {
  live refusal = if shows_problem { @draft.refusal(trait) } else { none }

  <div class="field">
    <label>
      "{trait.label} ({unit})"
      <input
        placeholder="Not recorded"
        aria-invalid={@refusal is not none}
        value={@draft.text(trait.id)}
        on.input={@draft.set_text(trait.id, value)}
      />
    </label>
    if @refusal is some(refusal) { <small class="danger">{refusal.message}</small> }
  </div>
}

// Offering the words that other species use keeps one thing from going by two names.
fn words_for(trait: Trait) -> List<Text> {
  if trait.kind is :choice(choices) { return choices }
  tidy_words(store.current.species.flat_map(bird => bird.main().words(trait.id)))
}

// Enter picks the first that isn't chosen. That may complete one of a fixed list, but the author's
// own "trill" isn't short for "dry trill".
fn matching(trait: Trait, typed: Text, chosen: [Text]) -> List<Text> {
  words = words_for(trait).filter(word => text_search.contains(word, typed))
  if trait.kind != :free_words or typed.is_empty() { return words }
  if chosen.has(typed) { [] } else { [typed] + words.filter(word => word != typed) }
}

fn as_options(words: [Text]) -> List<Option> {
  words.map(word => Option { value: word, label: word })
}

pub view WordsField(edit draft: Entry, trait: Trait) {
  var typed = ""
  live offered = matching(trait, tidy(@typed), @draft.bird.main().words(trait.id))
  live strays = @draft.stray_words(trait, plumage.main_id)

  // Even a fixed list takes any word, since the field would otherwise drop what it doesn't know.
  <div class="field">
    <span aria-hidden="true">{trait.label}</span>
    <MultiSelect
      aria-label={trait.label}
      allows_custom={true}
      aria-invalid={not @strays.is_empty()}
      placeholder={if @draft.bird.main().words(trait.id).is_empty() { "Not recorded" } else { "" }}
      chosen={as_options(@draft.bird.main().words(trait.id))}
      options={as_options(@offered)}
      on.search={@typed = value}
      on.change={@draft.set_words(trait.id, value.map(it => it.value))}
    />
    if @strays.first() is some(stray) {
      <small class="danger">
        "Replace “{stray}” with one of these: {words_for(trait).join(", ")}."
      </small>
    }
  </div>
}

table next(presence: Presence) -> Presence {
  :absent => :common
  :common => :scarce
  :scarce => :absent
}

pub view SeasonField(edit draft: Entry) {
  <div class="months" role="group" aria-label="Season">
    for month, presence in @draft.bird.year key month {
      <button
        type="button"
        class="plain month-{presence.name}"
        aria-label="{months[month]}: {presence.name}"
        on.click={@draft.bird.year[month] = next(presence)}
      >
        {months[month]}
      </button>
    }
  </div>
}

// The fields in which a plumage's traits and seasons are entered.
import text_search
import widgets/combobox { MultiSelect, Option }
import ../rules/entry { Entry, Source, choice_problem }
import ../rules/plumage { Plumage, Presence, main_id }
import ../rules/traits { Standard, Trait, months }
import ../rules/words/spelling { tidy }
import ./own_words { OwnWordsField }

pub fn shown_name(plumage_name: Str) -> Text {
  if tidy(plumage_name).is_empty() { "unnamed" } else { plumage_name.trim() }
}

view SourceChoice(edit draft: Entry, trait: Trait, plumage_id: Int) {
  if plumage_id != main_id {
    <select
      aria-label="{trait.label} in this plumage"
      value={@draft.source(trait.id, plumage_id)}
      on.change={@draft.set_source(trait.id, value, plumage_id)}
    >
      <option value={Source.same.name}>"Same as {shown_name(@draft.bird.main_name)}"</option>
      <option value={Source.own.name}>"Its own"</option>
      <option value={Source.unknown.name}>"Unknown"</option>
    </select>
  }
}

fn caption(trait: Trait) -> Text {
  if trait.kind is :measure(unit) { "{trait.label} ({unit})" } else { trait.label }
}

pub view TraitField(edit draft: Entry, trait: Trait, plumage: Plumage, shows_problem: Bool) {
  <div class="field">
    <SourceChoice draft={edit @draft} trait={trait} plumage_id={plumage.id}/>
    if @draft.source(trait.id, plumage.id) != :own {
      <span class="caption">{caption(trait)}</span>
      <p class="followed muted">{trait.describe(plumage.value(trait.id))}</p>
    } else if trait.kind is :measure(_) {
      <MeasureField
        draft={edit @draft}
        trait={trait}
        plumage_id={plumage.id}
        shows_problem={shows_problem}
      />
    } else if trait.kind is :choice(choices) {
      <ChoicesField draft={edit @draft} trait={trait} choices={choices} plumage_id={plumage.id}/>
    } else {
      <OwnWordsField
        draft={edit @draft}
        trait={trait}
        plumage_id={plumage.id}
        shows_problem={shows_problem}
      />
    }
  </div>
}

view MeasureField(edit draft: Entry, trait: Trait, plumage_id: Int, shows_problem: Bool) {
  live problem = if shows_problem { @draft.measurement_problem(trait, plumage_id) } else { none }

  <label>
    <span class="caption">{caption(trait)}</span>
    <input
      placeholder="Not recorded"
      aria-invalid={@problem is not none}
      value={@draft.text(trait.id, plumage_id)}
      on.input={@draft.set_text(trait.id, value, plumage_id)}
    />
  </label>
  if @problem is some(problem) { <small class="danger">{problem}</small> }
}

fn as_options(words: [Text]) -> List<Option> {
  words.map(word => Option { value: word, label: word })
}

view ChoicesField(edit draft: Entry, trait: Trait, choices: [Text], plumage_id: Int) {
  var typed = ""
  live chosen = @draft.words(trait.id, plumage_id)
  live offered = choices.filter(word => text_search.contains(word, tidy(@typed)))
  live problem = choice_problem(trait, @chosen)

  // Even a fixed list takes any word, since the field would otherwise drop what it doesn't know.
  <span class="caption" aria-hidden="true">{caption(trait)}</span>
  <MultiSelect
    aria-label={trait.label}
    allows_custom={true}
    aria-invalid={@problem is not none}
    placeholder={if @chosen.is_empty() { "Not recorded" } else { "" }}
    chosen={as_options(@chosen)}
    options={as_options(@offered)}
    on.search={@typed = value}
    on.change={@draft.set_words(trait.id, value.map(it => it.value), plumage_id)}
  />
  if @problem is some(problem) { <small class="danger">{problem}</small> }
}

table next(presence: Presence) -> Presence {
  :absent => :common
  :common => :scarce
  :scarce => :absent
}

pub view SeasonField(edit draft: Entry, plumage: Plumage) {
  <SourceChoice draft={edit @draft} trait={Standard.season.as_trait()} plumage_id={plumage.id}/>
  <div class="months" role="group" aria-label="Season">
    for month, presence in plumage.year key month {
      <button
        type="button"
        class="plain month-{presence.name}"
        aria-label="{months[month]}: {presence.name}"
        disabled={@draft.source(Standard.season.name, plumage.id) != :own}
        on.click={@draft.set_month(month, next(presence), plumage.id)}
      >
        {months[month]}
      </button>
    }
  </div>
}

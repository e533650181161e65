// The part of a species' form in which its plumages are added, chosen and filled in.
import icons { Icon }
import widgets/tabs
import ../rules/entry { Entry }
import ../rules/plumage { Plumage, main_id }
import ../rules/species { max_plumages }
import ../rules/traits { Trait }
import ./species_fields { SeasonField, TraitField, shown_name }

// `faulty` has the ids of the plumages to mark in red.
pub view PlumageTabs(edit draft: Entry, edit plumage_id: Int, faulty: [Int]) {
  live ids = @draft.bird.plumages().map(it => it.id)

  fn add() {
    @draft.add_plumage()
    @plumage_id = @draft.last_plumage_id
    Window.focus("plumage-name")
  }

  <header class="row">
    <h3>"Plumages"</h3>
    <button
      type="button"
      class="ghost small end"
      disabled={@ids.size >= max_plumages}
      on.click={add()}
    >
      <Icon name={icons.plus}/>"Add plumage"
    </button>
  </header>
  if @ids.size >= max_plumages {
    <p class="muted">"A species has up to {max_plumages} plumages. Delete one to add another."</p>
  }
  <tabs.Tabs
    id="plumages"
    aria-label="Plumages"
    items={@ids}
    selected={@plumage_id}
    on.select={@plumage_id = value}
  >
    view label(id) {
      <span class.danger={faulty.has(id)}>{shown_name(@draft.bird.plumage(id)?.name else "")}</span>
      if faulty.has(id) {
        <Icon name={icons.circle_alert}/><span class="sr-only">", to mend"</span>
      }
    }
  </tabs.Tabs>
}

pub view PlumageFields(
  edit draft: Entry,
  plumage: Plumage,
  traits: [Trait],
  shows_problems: Bool,
  on.delete,
) {
  live problem = if shows_problems { @draft.bird.plumage_name_problem(plumage.name) } else { none }

  <div class="row plumage-name">
    <label>
      "Plumage name"
      <input
        id="plumage-name"
        placeholder="Such as female or juvenile"
        aria-invalid={@problem is not none}
        value={plumage.name}
        on.input={@draft.rename_plumage(plumage.id, value)}
      />
    </label>
    if plumage.id != main_id {
      <button type="button" class="ghost danger" on.click={on.delete()}>"Delete plumage"</button>
    }
  </div>
  if @problem is some(problem) { <small class="danger">{problem}</small> }
  <p class="muted">
    if plumage.id == main_id {
      "This is the main plumage. Any others follow it, except where you say that they differ."
    } else {
      "A trait that's the same follows any change to the main plumage. One of its own that's left empty is unknown."
    }
  </p>
  <h3>"Size"</h3>
  <p class="muted">"Give the whole range, such as 14-18. A blank never counts as a difference."</p>
  <div class="fields">
    for trait in traits {
      if trait.kind is :measure(_) {
        <TraitField
          draft={edit @draft}
          trait={trait}
          plumage={plumage}
          shows_problem={shows_problems}
        />
      }
    }
  </div>
  <h3>"Season"</h3>
  <p class="muted">"Press a month once for common, twice for scarce, and again for absent."</p>
  <SeasonField draft={edit @draft} plumage={plumage}/>
  <h3>"Traits"</h3>
  <p class="muted">"Choose every form that this plumage can show. The first is the one drawn."</p>
  <div class="fields">
    for trait in traits {
      if trait.kind is :choice(_) | :free_words {
        <TraitField
          draft={edit @draft}
          trait={trait}
          plumage={plumage}
          shows_problem={shows_problems}
        />
      }
    }
  </div>
}

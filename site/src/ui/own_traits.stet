// The screen on which the author adds traits of their own.
import icons { Icon }
import widgets/toasts
import ../rules/traits { Kind, Part, Trait }
import ./store

pub view OwnTraits() {
  <section class="library own-traits stack">
    <h2>"Your traits"</h2>
    <p class="muted">
      "These are built in: {traits.standard.map(it => it.label.lower_ascii()).join(", ")}."
    </p>
    <p>
      "When those aren't enough, add a trait such as song or eye color. It gets a field in each species' record."
    </p>
    <ul class="list" tabindex="-1">
      for trait in store.current.own_traits { <OwnTrait trait={trait}/> }
    </ul>
    <NewTrait/>
  </section>
}

view OwnTrait(trait: Trait) {
  live count =
    store.current.species.count(bird => bird.plumages().any(it => it.value(trait.id).is_known()))

  fn delete(id: Str) {
    toasts.show("Deleted {trait.label} from every species. Undo brings it back.")
    store.change(book => book.remove_trait(id))
  }

  <li>
    <div>{trait.label}<small>"Recorded for {@count} species"</small></div>
    <button class="ghost icon" aria-label="Delete {trait.label}" on.click={delete(trait.id)}>
      <Icon name={icons.trash}/>
    </button>
  </li>
}

view NewTrait() {
  var label = ""
  var unit = ""
  var part: Part? = none
  live is_taken = store.current.has_trait_called(@label)

  fn add() {
    kind = if @unit.is_blank() { Kind.free_words } else { Kind.measure(@unit.trim()) }
    (name, target) = (copy @label, @part)
    store.change(book => book.add_trait(name, kind, target))
    (@label, @unit, @part) = ("", "", none)
  }

  <form on.submit={add()}>
    <label>"Trait" <input value={edit @label}/></label>
    if @is_taken {
      <p class="danger">"There's already a trait with this name."</p>
    }
    <label>"Unit, if it's a measurement" <input value={edit @unit}/></label>
    <label>
      "Its callout points at"
      <select value={edit @part}>
        <option value="">"nothing, and goes under the name"</option>
        for choice in Part.all { <option value={choice.name}>"the {choice.name}"</option> }
      </select>
    </label>
    <footer>
      <button class="primary" disabled={@label.is_blank() or @is_taken}>"Add trait"</button>
    </footer>
  </form>
}

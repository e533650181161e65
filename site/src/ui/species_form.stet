// The dialog in which a species is added, changed or deleted.
import router
import widgets/dialog
import widgets/tabs
import widgets/toasts
import ../rules/bird { BirdId }
import ../rules/entry { Entry }
import ../rules/guide { unsaved_id }
import ../rules/looks { Build }
import ../rules/plumage { main_id }
import ../rules/species { Species }
import ./pictures { Portrait }
import ./plumage_form { PlumageFields, PlumageTabs }
import ./store

// The species as it was when its form was opened.
var opened: Species? = none

// The plate that a new species goes on once it's saved.
var destination: Int? = none

// The plumage that the form starts at.
var first_plumage_id = main_id

pub fn open(id: BirdId) {
  @opened = store.current.species.first_where(it => it.id == id.species)
  @first_plumage_id = id.plumage else main_id
  @destination = none
}

pub fn open_new(plate_id: Int? = none) {
  @opened = Species { id: unsaved_id, name: "" }
  @first_plumage_id = main_id
  @destination = plate_id
}

pub view SpeciesDialog() {
  if @opened is some(original) { <Form key={original.id} original={original}/> }
}

view Form(original: Species) {
  var draft = Entry(original)
  var plumage_id = @first_plumage_id
  var has_tried = false
  live plumage = @draft.bird.plumage(@plumage_id) else @draft.bird.main()
  live all_traits = store.current.traits()
  live others = store.current.species.filter(it => it != original)
  live is_in_guide = store.current.species.has(original)
  live finished = @draft.finish(@others, @all_traits)
  live faulty = if @has_tried { @draft.faulty_plumages(@all_traits) } else { [] }
  live has_changes = @draft != Entry(original)

  task guard_changes {
    run while @has_changes

    await router.ask_before_leaving("Discard your changes?")
  }

  fn save() {
    @has_tried = true

    // The slip may be in a plumage that's out of sight.
    if not @faulty.has(@plumage_id) and @faulty.first() is some(id) { @plumage_id = id }
    bird = @finished else return
    (plate_id, seen) = (@destination, copy @opened)
    store.change(book => book.save_species(bird, plate_id, opened: seen))
    @opened = none
  }

  action close() {
    skip if running

    if not @has_changes
        or await dialog.confirm(
          "Discard your changes?",
          accept: "Discard",
          decline: "Keep editing",
          is_destructive: true,
        ) {
      @opened = none
    }
  }

  fn delete(id: Int) {
    toasts.show("Deleted {original.name}, and took it off its plates. Undo brings it back.")
    store.change(book => book.remove_species(id))
    @opened = none
  }

  fn delete_plumage() {
    @draft.remove_plumage(@plumage_id)
    @plumage_id = main_id
    Window.focus("plumage-name")
  }

  <dialog.AlertDialog class="species-dialog" aria-label="Species record" on.close={close()}>
    <form on.submit={save()}>
      <div class="identity stack">
        <h2>
          if original.id == unsaved_id { "New species" } else { "Edit species" }
        </h2>
        if original.id != unsaved_id and not @is_in_guide {
          <p role="alert" class="alert warning">
            "Another tab has changed or deleted {original.name}, so this would be saved as a new species. To work on the latest record, cancel and open it again."
          </p>
        }
        <Portrait plumage={@plumage}/>
        <Identity draft={edit @draft} others={@others} shows_problem={@has_tried}/>
      </div>
      <div class="record stack">
        <PlumageTabs draft={edit @draft} plumage_id={edit @plumage_id} faulty={@faulty}/>
        <tabs.Panel id="plumages" class="stack">
          <PlumageFields
            key={@plumage_id}
            draft={edit @draft}
            plumage={@plumage}
            traits={@all_traits}
            shows_problems={@has_tried}
            on.delete={delete_plumage()}
          />
        </tabs.Panel>
      </div>
      <footer>
        if @is_in_guide {
          <button type="button" class="ghost danger" on.click={delete(original.id)}>
            "Delete species"
          </button>
        }
        <p role="alert" class="danger">
          if @has_tried and @finished is none { "Not saved. Mend the fields marked in red." }
        </p>
        <button type="button" on.click={close()}>"Cancel"</button>
        <button class="primary">"Save species"</button>
      </footer>
    </form>
  </dialog.AlertDialog>
}

view Identity(edit draft: Entry, others: [Species], shows_problem: Bool) {
  live problem = if shows_problem { @draft.name_problem(others) } else { none }

  <label>
    "Name" <input autofocus aria-invalid={@problem is not none} value={edit @draft.bird.name}/>
  </label>
  if @problem is some(problem) { <small class="danger">{problem}</small> }
  <label>"Scientific name" <input value={edit @draft.bird.latin}/></label>
  <label>
    "Drawn as"
    <select value={edit @draft.bird.build}>
      for build in Build.all { <option value={build.name}>{build.label}</option> }
    </select>
  </label>
}

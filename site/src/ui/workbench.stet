// The screen on which plates are built.
import icons { Icon }
import widgets/toasts
import ../layout/formats { Format }
import ../layout/sheet
import ../rules/foot { pairs_at_foot }
import ../rules/plate { Plate }
import ../rules/study { Study }
import ./bird_picker { BirdPicker }
import ./blocks { Tray }
import ./export_menu { ExportMenu }
import ./marks_panel { MarksPanel }
import ./paper { Paper }
import ./store

var format = if Window.size().0 < 700 { Format.phone } else { Format.print }

pub view Workbench() {
  if store.open_plate is some(open) {
    <PlateEditor open={open}/>
  } else {
    <div class="empty">
      <p>"There are no plates yet."</p>
      <button class="primary" on.click={start_plate()}>"New plate"</button>
    </div>
  }
}

fn start_plate() {
  store.add_plate()
  Window.focus("plate-title")
}

action print_plate() {
  skip if running

  @format = :print
  await next_draw()
  Window.print()
}

view PlateEditor(open: Plate) {
  live study = store.current.study(open)
  live laid_out = sheet.lay_out(open, @study, @format)

  fn retitle(title: Str) { store.change_plate(it => it.title = title, field: "title") }

  <div class="workbench">
    <aside class="side-panel" aria-label="Contents">
      <PlateChooser open={open}/>
      <label>
        "Title"
        <input
          id="plate-title"
          placeholder="Untitled plate"
          value={open.title}
          on.input={retitle(value)}
        />
      </label>
      <BirdPicker birds={@study.birds}/>
      <Tray/>
      <BlockSettings open={open}/>
      <KeySwitch open={open} study={@study}/>
    </aside>
    <div class="desk">
      <DeskTools open={open}/>
      <Paper laid_out={@laid_out} has_birds={not @study.birds.is_empty()}/>
    </div>
    <aside class="side-panel marks-panel" aria-label="Marks">
      <MarksPanel open={open} study={@study}/>
    </aside>
  </div>
}

view DeskTools(open: Plate) {
  <div class="desk-tools row">
    <div class="segmented" role="group" aria-label="Layout">
      for choice in Format.all {
        <button aria-pressed={choice == @format} on.click={@format = choice}>
          "{choice.label} layout"
        </button>
      }
    </div>
    <div class="row end">
      <button
        disabled={open.bird_ids.is_empty()}
        aria-label="Print"
        data-tip="Print, or save as a PDF"
        on.click={print_plate()}
      >
        <Icon name={icons.printer}/><span class="wide-only">"Print"</span>
      </button>
      <ExportMenu open={open}/>
    </div>
  </div>
}

view BlockSettings(open: Plate) {
  fn write_note(words: Str) { store.change_plate(it => it.note = words, field: "note") }
  fn set_solid(is_solid: Bool) { store.change_plate(it => it.is_solid = is_solid) }

  if open.blocks.has(:note) {
    <label>"Note" <textarea value={open.note} on.input={write_note(value)}></textarea></label>
  }
  if open.blocks.has(:silhouettes) {
    <label>
      <input type="checkbox" role="switch" checked={open.is_solid} on.change={set_solid(checked)}/>
      "Solid ink silhouettes"
    </label>
  }
}

view KeySwitch(open: Plate, study: Study) {
  fn show_key(shows_key: Bool) { store.change_plate(it => it.shows_key = shows_key) }

  <div class="stack">
    <label>
      <input type="checkbox" role="switch" checked={open.shows_key} on.change={show_key(checked)}/>
      "Show the key"
    </label>
    if not open.shows_key and not pairs_at_foot(open, study).is_empty() {
      <p class="muted">
        "A pair stays at the foot if it's unresolved, or no block shows its marks."
      </p>
    }
  </div>
}

view PlateChooser(open: Plate) {
  fn delete(id: Int, name: Str) {
    toasts.show("Deleted “{name}”. Undo brings it back.")
    store.change(book => book.remove_plate(id))
  }

  <section class="stack">
    <header class="row">
      <h2>"Plate"</h2>
      <button class="ghost small end" on.click={start_plate()}>
        <Icon name={icons.plus}/>"New plate"
      </button>
      <button
        class="ghost icon small"
        aria-label="Delete this plate"
        data-tip="Delete this plate"
        on.click={delete(open.id, open.name())}
      >
        <Icon name={icons.trash}/>
      </button>
    </header>
    <select aria-label="Open a plate" value={open.id} on.change={store.open(value)}>
      for other in store.current.plates { <option value={other.id}>{other.name()}</option> }
    </select>
  </section>
}

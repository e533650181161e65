// The guide as it's saved in the browser, with Undo, and the plate that's open.
import storage
import extra/undo
import ../rules/guide { Guide }
import ../rules/loading { read_guide }
import ../rules/plate { Plate }
import ../samples/sample_guide { first_guide }

var history = undo.History<Guide>.new(max_steps: 200)

// The field whose typing made the latest change, if any.
var typed_field = ""

// Undo would erase another tab's work, so a change from there ends the history.
live saved = storage.slot(
  "guide",
  first_guide,
  from_text: read_guide,
  area: :unsent,
  on.outside_change: forget_history(),
)

// A save first moves any text that couldn't be read to here.
live set_aside = storage.slot("guide.unread", "", from_text: as_it_is, area: :unsent)

live open_id = storage.slot("open-plate", 1, area: :session)

pub live current = @saved.value
pub live open_plate: Plate? = plate_or_first(@current, @open_id.value)
pub live is_unreadable = @saved.is_unreadable
pub live has_unread_work = @saved.is_unreadable or @set_aside.found is not none
pub live can_undo = @history.can_undo()
pub live can_redo = @history.can_redo()

fn plate_or_first(book: Guide, id: Int) -> Plate? {
  book.plates.get(book.plates.find_where(it => it.id == id) else 0)
}

fn as_it_is(text: Str) -> Text? { text }

pub fn unread_work() -> Text {
  if @is_unreadable { Storage.get(:unsent, "guide") else "" } else { @set_aside.value }
}

fn forget_history() {
  @history.clear()
  @typed_field = ""
}

// Each change is a step for Undo, except that a run of typing in one `field` is a single step.
pub fn change(make_change: pure fn(edit Guide), field: Str = "") {
  before = @saved.change(book => {
    unchanged = copy book
    make_change(edit book)
    unchanged
  })

  if before == @saved.value { return }
  if field.is_empty() or field != @typed_field { @history.record(before) }
  @typed_field = field
}

pub fn change_plate(make_change: pure fn(edit Plate), field: Str = "") {
  id = @open_plate?.id else return
  change(book => book.change_plate(id, make_change), field: field)
}

pub fn open(id: Int) {
  @open_id.set(id)
  @typed_field = ""
}

pub fn add_plate() {
  change(book => book.add_plate())
  open(@saved.value.plates.last()?.id else return)
}

pub fn step_back() {
  var book = copy @current
  if @history.undo(edit book) { step_to(book) }
}

pub fn step_forward() {
  var book = copy @current
  if @history.redo(edit book) { step_to(book) }
}

// Opens a plate that this changes, so that Undo doesn't do its work out of sight.
fn step_to(book: Guide) {
  plates = copy @current.plates
  changed = book.plates.filter(it => not plates.has(it)).map(it => it.id)
  if not changed.has(@open_id.value) and changed.first() is some(id) { open(id) }
  @saved.change(it => it.replace_with(book))
  @typed_field = ""
}

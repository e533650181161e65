// Saves the whole guide to a file, and brings it back.
import icons { Icon }
import json
import uploads { FileButton }
import widgets/menus { Popover }
import widgets/toasts
import ../rules/loading { read_guide }
import ./store

fn save_copy() {
  menus.close_popover()
  Files.download(
    Files.from_bytes("bird-plates.json", "application/json", json.encode(store.current))
  )
}

action restore(file: File) {
  queue if running

  menus.close_popover()
  text = await Files.read_text(file)
  restored = read_guide(text else "") else {
    toasts.show("That file couldn't be read as a backup, so nothing was changed.", kind: :error)
    return
  }

  store.change(book => book.replace_with(restored))
  toasts.show(
    "Restored {restored.species.size} species and {restored.plates.size.with_noun("plate", "plates")}."
  )
}

pub view Backup() {
  <Popover class="ghost" aria-label="Backup" popup_label="Backup files">
    view label() {
      <Icon name={icons.archive}/><span class="wide-only">"Backup"</span>
    }
    <div class="stack">
      <p>"Your work is kept in this browser only. Restoring a backup replaces all of it."</p>
      <button on.click={save_copy()}>"Save a backup"</button>
      <FileButton accept=".json" multiple={false} on.files={for file in value { restore(file) }}>
        "Restore a backup"
      </FileButton>
    </div>
  </Popover>
}

// Saves the whole guide to a file, and brings it back.
import icons { Icon }
import json
import uploads { FileButton }
import widgets/menus { Popover }
import widgets/toasts
import ../rules/loading { read_guide }
import ./store

fn download(name: Str, text: Str) {
  menus.close_popover()
  Files.download(Files.from_bytes(name, "application/json", text))
}

action restore(file: File) {
  queue if running

  // Choosing a file isn't agreeing to it.
  claim never uses Storage

  menus.close_popover()
  text = await Files.read_text(file)
  restored = read_guide(text else "") else {
    toasts.show("That file couldn't be read as a backup, so nothing was changed.", kind: :error)
    return
  }

  store.change(book => book.replace_with(restored))
  toasts.show(
    "Restored {restored.species.size} species and {restored.plates.size.with_noun("plate", "plates")}."
  )
}

pub view Backup() {
  <Popover class="ghost" aria-label="Backup" popup_label="Backup files">
    view label() {
      <Icon name={icons.archive}/><span class="wide-only">"Backup"</span>
    }
    <div class="stack">
      <p>"Your work is kept in this browser only. Restoring a backup replaces all of it."</p>
      <button on.click={download("bird-plates.json", json.encode(store.current))}>
        "Save a backup"
      </button>
      <FileButton accept=".json" multiple={false} on.files={for file in value { restore(file) }}>
        "Restore a backup"
      </FileButton>
      if store.has_unread_work {
        <p>"Some earlier work couldn't be read. Save it to a file, and try restoring that."</p>
        <button on.click={download("bird-plates-unread.json", store.unread_work())}>
          "Save the unreadable work"
        </button>
      }
    </div>
  </Popover>
}

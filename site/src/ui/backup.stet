// Saves the whole guide to a file, and brings it back.
import icons { Icon }
import json
import uploads { FileButton }
import widgets/dialog
import widgets/menus { Popover }
import widgets/toasts
import ../rules/guide { Guide }
import ../rules/loading { read_guide }
import ./store

// The backup that has been read, while the author is asked about it.
var offered: Guide? = none

fn download(name: Str, text: Str) {
  menus.close_popover()
  Files.download(Files.from_bytes(name, "application/json", text))
}

fn save_backup() { download("bird-plates.json", json.encode(store.current)) }

action offer(file: File) {
  queue if running

  // Choosing a file isn't agreeing to it.
  claim never uses Storage

  menus.close_popover()
  text = await Files.read_text(file)
  backup = read_guide(text else "") else {
    toasts.show("That file couldn't be read as a backup, so nothing was changed.", kind: :error)
    return
  }

  @offered = backup
}

fn restore_backup(backup: Guide) {
  store.change(book => book.replace_with(backup))
  toasts.show("Restored {contents(backup)}.")
  @offered = none
}

fn contents(book: Guide) -> Text {
  "{book.species.size} species and {book.plates.size.with_noun("plate", "plates")}"
}

pub view RestoreDialog() {
  backup = @offered else return

  <dialog.AlertDialog aria-label="Replace your work?" on.close={@offered = none}>
    <div class="stack">
      <h2>"Replace your work?"</h2>
      <p>"You have {contents(store.current)} here. The file has {contents(backup)}."</p>
      <p class="muted">
        "Everything here will be replaced. Undo can bring it back, but only until you reload."
      </p>
      <footer class="row">
        <button on.click={save_backup()}>"Save a backup first"</button>
        <button autofocus on.click={@offered = none}>"Cancel"</button>
        <button class="danger" on.click={restore_backup(backup)}>"Replace"</button>
      </footer>
    </div>
  </dialog.AlertDialog>
}

pub view Backup() {
  <Popover class="ghost" aria-label="Backup" popup_label="Backup files">
    view label() {
      <Icon name={icons.archive}/><span class="wide-only">"Backup"</span>
    }
    <div class="stack">
      <p>"Your work is kept in this browser only. Restoring a backup replaces all of it."</p>
      <button on.click={save_backup()}>"Save a backup"</button>
      <FileButton accept=".json" multiple={false} on.files={for file in value { offer(file) }}>
        "Restore a backup"
      </FileButton>
      if store.has_unread_work {
        <p>"Some earlier work couldn't be read. Save it to a file, and try restoring that."</p>
        <button on.click={download("bird-plates-unread.json", store.unread_work())}>
          "Save the unreadable work"
        </button>
      }
    </div>
  </Popover>
}

import icons { Icon }
import widgets/dialog
import widgets/shortcuts { Command }
import widgets/toasts
import widgets/tooltips
import ./ui/species_form { SpeciesDialog }
import ./ui/store
import ./ui/workbench { Workbench }

type Shortcut = undo | redo

const commands = [
  Command { id: Shortcut.undo, label: "Undo", keys: "mod+z" },
  Command { id: Shortcut.redo, label: "Redo", keys: "mod+shift+z" },
]

view Page() {
  var listener = shortcuts.Listener()

  fn press(key: KeyEvent) {
    match @listener.press(key, commands) else return {
      :undo => store.step_back()
      :redo => store.step_forward()
    }
  }

  <div class="app" on.keydown={press(event)}>
    <header class="top-bar">
      <h1><Icon name={icons.bird}/><span>"Bird Plates"</span></h1>
      <div class="row end">
        <button
          class="ghost"
          aria-label="Undo"
          disabled={not store.can_undo}
          on.click={store.step_back()}
        >
          <Icon name={icons.undo_2}/><span class="wide-only">"Undo"</span>
        </button>
        <button
          class="ghost"
          aria-label="Redo"
          disabled={not store.can_redo}
          on.click={store.step_forward()}
        >
          <Icon name={icons.redo_2}/><span class="wide-only">"Redo"</span>
        </button>
      </div>
    </header>
    <main><Workbench/></main>
    <SpeciesDialog/>
    <dialog.ConfirmDialog/>
    <toasts.ToastList/>
    <tooltips.Tooltips/>
  </div>
}

import icons { Icon }
import widgets/dialog
import widgets/shortcuts { Command }
import widgets/tabs
import widgets/toasts
import widgets/tooltips
import ./ui/backup { Backup, RestoreDialog }
import ./ui/own_traits { OwnTraits }
import ./ui/species_form { SpeciesDialog }
import ./ui/species_table { SpeciesTable }
import ./ui/store
import ./ui/workbench { Workbench }

table Screen | label: Str {
  plates     | "Plates"
  species    | "Species"
  traits     | "Traits"
}

type Shortcut = undo | redo

const commands = [
  Command { id: Shortcut.undo, label: "Undo", keys: "mod+z" },
  Command { id: Shortcut.redo, label: "Redo", keys: "mod+shift+z" },
]

view Page() {
  var screen = Screen.plates
  var listener = shortcuts.Listener()

  fn press(key: KeyEvent) {
    match @listener.press(key, commands) else return {
      :undo => store.step_back()
      :redo => store.step_forward()
    }
  }

  <div class="app" on.keydown={press(event)}>
    <header class="top-bar">
      <h1><Icon name={icons.bird}/><span>"Bird Plates"</span></h1>
      <tabs.Tabs
        id="screens"
        aria-label="Screens"
        items={Screen.all}
        selected={@screen}
        on.select={@screen = value}
      >
        view label(choice) { {choice.label} }
      </tabs.Tabs>
      <div class="row end">
        <button
          class="ghost"
          aria-label="Undo"
          disabled={not store.can_undo}
          on.click={store.step_back()}
        >
          <Icon name={icons.undo_2}/><span class="wide-only">"Undo"</span>
        </button>
        <button
          class="ghost"
          aria-label="Redo"
          disabled={not store.can_redo}
          on.click={store.step_forward()}
        >
          <Icon name={icons.redo_2}/><span class="wide-only">"Redo"</span>
        </button>
        <Backup/>
      </div>
    </header>
    <main>
      if store.is_unreadable {
        <p class="alert warning">
          "Your saved work couldn't be read, so these are the samples. It's kept under Backup, where you can also restore an earlier copy."
        </p>
      }
      <tabs.Panel id="screens">
        match @screen {
          :plates => <Workbench/>
          :species => <SpeciesTable/>
          :traits => <OwnTraits/>
        }
      </tabs.Panel>
    </main>
    <SpeciesDialog/>
    <RestoreDialog/>
    <dialog.ConfirmDialog/>
    <toasts.ToastList/>
    <tooltips.Tooltips/>
  </div>
}

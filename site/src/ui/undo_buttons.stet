import icons { Icon }
import widgets/shortcuts
import ./farm

type Step = undo | redo

const commands = [
  shortcuts.Command { id: Step.undo, label: "Undo", keys: "mod+z" },
  shortcuts.Command { id: Step.redo, label: "Redo", keys: "mod+shift+z" },
]

var listener = shortcuts.Listener()

pub fn hear_key(key: KeyEvent) {
  step = @listener.press(key, commands) else return
  match step {
    :undo => farm.undo_change()
    :redo => farm.redo_change()
  }
}

pub view UndoButtons() {
  <button
    class="ghost icon"
    aria-label="Undo"
    data-tip="Undo"
    disabled={not farm.history.can_undo()}
    on.click={farm.undo_change()}
  >
    <Icon name={icons.undo_2}/>
  </button>
  <button
    class="ghost icon"
    aria-label="Redo"
    data-tip="Redo"
    disabled={not farm.history.can_redo()}
    on.click={farm.redo_change()}
  >
    <Icon name={icons.redo_2}/>
  </button>
}

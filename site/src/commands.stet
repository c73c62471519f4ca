// The keyboard's shortcuts.
import widgets/shortcuts { Command }
import ./desk
import ./hand
import ./tide

pub type Action = undo | redo | let_go | play

pub const all: List<Command<Action>> = [
  Command { id: :play, label: "Raise or hold the sea", keys: "p" },
  Command { id: :let_go, label: "Call off a drag, or deselect", keys: "escape" },
  Command { id: :undo, label: "Undo", keys: "mod+z" },
  Command { id: :redo, label: "Redo", keys: "mod+shift+z" },
]

var listener = shortcuts.Listener()

pub fn hear(event: KeyEvent) {
  if @listener.press(event, all) is some(action) { run(action) }
}

// Each of these first calls off any drag, so none of them acts on a survey that's half changed.
pub fn run(action: Action) {
  was_dragging = hand.is_dragging
  if action != :play { hand.cancel() }
  match action {
    :undo => if not was_dragging { desk.undo() }
    :redo => if not was_dragging { desk.redo() }
    :let_go => if not was_dragging { desk.select(none) }
    :play => tide.start_or_stop()
  }
}

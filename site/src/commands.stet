// The keyboard's shortcuts.
import widgets/shortcuts { Command }
import ./desk
import ./edits
import ./hand
import ./sketching
import ./tide
import ./tools
import ./walling

pub type Action = use(tools.Tool) | remove | undo | redo | let_go | play | help

pub const all: List<Command<Action>> = [
  Command { id: :use(:drag), label: "Drag", keys: "d" },
  Command { id: :use(:contour), label: "Draw contours", keys: "c" },
  Command { id: :use(:wall), label: "Draw walls", keys: "w" },
  Command { id: :use(:spot), label: "Add spots", keys: "s" },
  Command { id: :use(:house), label: "Add houses", keys: "h" },
  Command { id: :remove, label: "Remove what's selected", keys: "delete" },
  Command { id: :play, label: "Raise or hold the sea", keys: "p" },
  Command {
    id: :let_go,
    label: "Drop what's typed. Call off a drag, end a wall, or deselect",
    keys: "escape",
  },
  Command { id: :undo, label: "Undo", keys: "mod+z" },
  Command { id: :redo, label: "Redo", keys: "mod+shift+z" },
  Command { id: :help, label: "Show this help", keys: "?" },
]

var listener = shortcuts.Listener()
pub var shows_help = false

pub fn close_help() { @shows_help = false }

pub fn hear(event: KeyEvent) {
  // A Mac's Delete key is Backspace.
  key = if event.key == "Backspace" { KeyEvent { ..event, key: "Delete" } } else { event }
  if @listener.press(key, all) is some(action) { run(action) }
}

// Each of these first calls off any drag, so none of them acts on a survey that's half changed.
pub fn run(action: Action) {
  was_dragging = hand.is_dragging or sketching.is_drawing
  if action != :play { hand.cancel() }
  match action {
    :use(tool) => tools.take_up(tool)
    :remove if desk.selected is none => walling.take_back_lone_corner()
    :remove => if not was_dragging { edits.remove_selected() }
    :undo => if not walling.take_back_lone_corner() and not was_dragging { desk.undo() }
    :redo => if not was_dragging { desk.redo() }
    :let_go => if not was_dragging {
      if walling.is_drawing { walling.stop() } else { tools.take_up(:drag) }
    }
    :play => tide.start_or_stop()
    :help => @shows_help = true
  }
}

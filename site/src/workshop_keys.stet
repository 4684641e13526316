// The workshop's keys. Space and Enter aren't here, since they belong to whatever has the focus.
import widgets/shortcuts { Command }
import ./commands { in_latin }
import ./rules/design { Thing }
import ./workshop

type Order = left | right | up | down | undo | redo | pick_up(Thing)

const editing: List<Command<Order>> = [
  Command { id: :left, label: "Left", keys: "left" },
  Command { id: :left, label: "Left", keys: "a" },
  Command { id: :right, label: "Right", keys: "right" },
  Command { id: :right, label: "Right", keys: "d" },
  Command { id: :up, label: "Up", keys: "up" },
  Command { id: :up, label: "Up", keys: "w" },
  Command { id: :down, label: "Down", keys: "down" },
  Command { id: :down, label: "Down", keys: "s" },
  Command { id: :undo, label: "Undo", keys: "z" },
  Command { id: :undo, label: "Undo", keys: "backspace" },
  Command { id: :undo, label: "Undo", keys: "mod+z" },
  Command { id: :redo, label: "Redo", keys: "y" },
  Command { id: :redo, label: "Redo", keys: "mod+y" },
  Command { id: :redo, label: "Redo", keys: "mod+shift+z" },
]

const tools: List<Command<Order>> =
  Thing.all.map(tool => Command { id: :pick_up(tool), label: tool.label, keys: "{Int(tool) + 1}" })

var listener = shortcuts.Listener()

pub fn press(event: KeyEvent) {
  order = @listener.press(in_latin(event), editing + tools) else return
  match order {
    :left => workshop.move_cursor(workshop.cursor.beside(:left))
    :right => workshop.move_cursor(workshop.cursor.beside(:right))
    :up => workshop.move_cursor(workshop.cursor.above())
    :down => workshop.move_cursor(workshop.cursor.below())
    :undo => workshop.undo_edit()
    :redo => workshop.redo_edit()
    :pick_up(thing) => workshop.pick_up(thing)
  }

  // Whoever moves the cursor or picks a tool by a key means to paint next.
  if order is not :undo | :redo { Window.focus("board") }
}

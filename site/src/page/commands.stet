// Everything that a button or a key can ask for.
import widgets/shortcuts { Command }
import ./calendar
import ./keeping
import ./lens
import ./map
import ./removal
import ./scenes
import ./tools { Tool }

pub type Order =
  | pick(Tool)
  | use_tool
  | undo_stroke
  | play_or_pause
  | follow
  | whole_map
  | raze
  | new_land
  | my_towns
  | save_town
  | save_picture
  | help

pub live all: List<Command<Order>> = [
  Command { id: :pick(:market), label: "Market tool", keys: "m" },
  Command { id: :pick(:river), label: "River brush", keys: "r" },
  Command { id: :pick(:hill), label: "Hill brush", keys: "h" },
  Command { id: :pick(:level), label: "Level brush", keys: "e" },
  Command { id: :pick(:look), label: "Look tool", keys: "l" },
  Command { id: :use_tool, label: "Use the tool in the middle of the window", keys: "x" },
  Command { id: :undo_stroke, label: "Undo stroke", keys: "mod+z" },
  Command { id: :play_or_pause, label: "Play or pause", keys: "p" },
  Command { id: :follow, label: "Follow the town", keys: "f" },
  Command { id: :whole_map, label: "Fill the window with the map", keys: "w" },
  Command { id: :my_towns, label: "My towns", keys: "t" },
  Command { id: :save_town, label: "Save the town", keys: "d" },
  Command { id: :save_picture, label: "Save a picture", keys: "s" },
  Command { id: :help, label: "Help", keys: "?" },
]

pub var shows_help = false
pub var shows_towns = false
var listener = shortcuts.Listener()

pub fn press(event: KeyEvent) {
  order = @listener.press(event, @all) else return
  obey(order, is_repeat: event.repeat)
}

// `is_repeat` is whether it comes from a key that's being held down.
pub fn obey(order: Order, is_repeat: Bool = false) {
  match order {
    :pick(tool) => tools.pick(tool)
    :use_tool => tools.use_in_middle(is_repeat)
    :undo_stroke => tools.undo_stroke()
    :play_or_pause => calendar.play_or_pause()
    :follow => lens.toggle_following()
    :whole_map => lens.set_mode(:whole_map)
    :raze => removal.raze()
    :new_land => scenes.take_new_land()
    :my_towns => @shows_towns = not @shows_towns
    :save_town => keeping.download()
    :save_picture => map.save_picture()
    :help => @shows_help = not @shows_help
  }
}

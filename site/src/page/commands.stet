// Everything that a button or a key can ask for.
import widgets/shortcuts { Command }
import ../grow/world { World }
import ./lens
import ./map
import ./session
import ./tools { Tool }

pub type Order =
  | pick(Tool)
  | use_tool
  | play_or_pause
  | follow
  | whole_map
  | raze
  | new_land
  | save
  | help

pub live all: List<Command<Order>> = [
  Command { id: :pick(:market), label: "Market tool", keys: "m" },
  Command { id: :pick(:river), label: "River brush", keys: "r" },
  Command { id: :pick(:hill), label: "Hill brush", keys: "h" },
  Command { id: :pick(:level), label: "Level brush", keys: "e" },
  Command { id: :pick(:look), label: "Look tool", keys: "l" },
  Command { id: :use_tool, label: "Use the tool in the middle of the window", keys: "x" },
  Command { id: :play_or_pause, label: "Play or pause", keys: "p" },
  Command { id: :follow, label: "Follow the town", keys: "f" },
  Command { id: :whole_map, label: "Fill the window with the map", keys: "w" },
  Command { id: :save, label: "Save a picture", keys: "s" },
  Command { id: :help, label: "Help", keys: "?" },
]

pub var shows_help = false
var listener = shortcuts.Listener()

pub fn press(event: KeyEvent) {
  if @listener.press(event, @all) is some(order) { obey(order) }
}

pub fn obey(order: Order) {
  match order {
    :pick(tool) => tools.pick(tool)
    :use_tool => tools.use_at(lens.camera.center)
    :play_or_pause => session.play_or_pause()
    :follow => lens.toggle_following()
    :whole_map => lens.set_mode(:whole_map)
    :raze => start_over(session.world.razed())
    :new_land => start_over(session.any_world())
    :save => map.save_picture()
    :help => @shows_help = not @shows_help
  }
}

fn start_over(take fresh: World) {
  session.start_over(
    fresh,
    if session.is_founded { "The town is gone." } else { "Here is new land." },
  )
  tools.pick(:market)
  lens.set_mode(:whole_map)
}

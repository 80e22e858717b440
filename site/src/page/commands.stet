// Everything that a button or a key can do.
import shading { vec2 }
import widgets/shortcuts
import ./player

pub table Command | label: Str               | keys: shortcuts.Keys {
  plant           | "Plant coral"            | "1"
  lift            | "Lift coral"             | "2"
  watch           | "Watch a fish"           | "3"
  stop_watching   | "Stop watching"          | "escape"
  roam            | "Let the shark roam"     | "r"
  send_away       | "Send the shark away"    | "a"
  swim_left       | "Steer left"             | "left"
  swim_right      | "Steer right"            | "right"
  swim_up         | "Steer up"               | "up"
  swim_down       | "Steer down"             | "down"
  tap_shark       | "Tap where the shark is" | "t"
  map             | "Fear map"               | "m"
  pause           | "Pause"                  | "p"
  time_lapse      | "Time-lapse"             | "f"
  help            | "How it works"           | "?"
}

pub live bindings = Command.all.map(id => shortcuts.Command { id, label: id.label, keys: id.keys })

pub var shows_help = false

pub fn run(command: Command) {
  match command {
    :plant => player.choose(:plant)
    :lift => player.choose(:lift)
    :watch => player.choose(:watch)
    :stop_watching => player.send(:stop_watching)
    :roam => player.send(:set_free)
    :send_away => player.send(:send_away)
    :swim_left => player.send(:steer(vec2(-1, 0)))
    :swim_right => player.send(:steer(vec2(1, 0)))
    :swim_up => player.send(:steer(vec2(0, -1)))
    :swim_down => player.send(:steer(vec2(0, 1)))
    :tap_shark => player.send(:tap_shark(player.tool))
    :map => player.toggle_map()
    :pause => player.toggle_pace(:paused)
    :time_lapse => player.toggle_pace(:time_lapse)
    :help => @shows_help = not @shows_help
  }
}

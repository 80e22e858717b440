// Everything that a button or a key can do.
import shading { vec2 }
import widgets/shortcuts
import ./player

// `repeats` is whether it runs again and again while its key is held.
pub table Command | label: Str               | keys: shortcuts.Keys | repeats: Bool {
  plant           | "Plant coral"            | "1"                  | false
  lift            | "Lift coral"             | "2"                  | false
  watch           | "Watch a fish"           | "3"                  | false
  stop_watching   | "Stop watching"          | "escape"             | false
  roam            | "Let the shark roam"     | "r"                  | false
  send_away       | "Send the shark away"    | "a"                  | false
  swim_left       | "Steer left"             | "left"               | true
  swim_right      | "Steer right"            | "right"              | true
  swim_up         | "Steer up"               | "up"                 | true
  swim_down       | "Steer down"             | "down"               | true
  tap_shark       | "Tap where the shark is" | "t"                  | false
  map             | "Fear map"               | "m"                  | false
  pause           | "Pause"                  | "p"                  | false
  time_lapse      | "Time-lapse"             | "f"                  | false
  help            | "How it works"           | "?"                  | false
}

pub live bindings = Command.all.map(id => shortcuts.Command { id, label: id.label, keys: id.keys })

pub var shows_help = false

pub fn run(command: Command) {
  match command {
    :plant => player.choose(:plant)
    :lift => player.choose(:lift)
    :watch => player.choose(:watch)
    :stop_watching => player.send(:stop_watching)
    :roam => player.send(:set_free)
    :send_away => player.send(:send_away)
    :swim_left => player.send(:steer(vec2(-1, 0)))
    :swim_right => player.send(:steer(vec2(1, 0)))
    :swim_up => player.send(:steer(vec2(0, -1)))
    :swim_down => player.send(:steer(vec2(0, 1)))
    :tap_shark => player.send(:tap_shark(player.tool))
    :map => player.toggle_map()
    :pause => player.toggle_pace(:paused)
    :time_lapse => player.toggle_pace(:time_lapse)
    :help => @shows_help = not @shows_help
  }
}

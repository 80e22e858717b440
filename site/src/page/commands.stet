// Everything that a button or a key can do.
import shading { Vec2, vec2 }
import widgets/shortcuts
import ./player

// `repeats` is whether it runs again and again while its key is held.
pub table Command | label: Str                            | keys: shortcuts.Keys | repeats: Bool {
  plant           | "Plant coral"                         | "1"                  | false
  lift            | "Lift coral or rock"                  | "2"                  | false
  watch           | "Watch a fish"                        | "3"                  | false
  rock            | "Lay rock"                            | "4"                  | false
  stop_watching   | "Stop watching"                       | "escape"             | false
  roam            | "Let the shark roam"                  | "r"                  | false
  send_away       | "Send the shark away"                 | "a"                  | false
  swim_left       | "Steer left"                          | "left"               | true
  swim_right      | "Steer right"                         | "right"              | true
  swim_up         | "Steer up"                            | "up"                 | true
  swim_down       | "Steer down"                          | "down"               | true
  start_or_end    | "Start or end a route, ridge or move" | "d"                  | false
  tap_shark       | "Tap where the shark is"              | "t"                  | false
  zoom_in         | "Zoom in"                             | "i"                  | true
  zoom_out        | "Zoom out"                            | "o"                  | true
  look_left       | "Look left"                           | "shift+left"         | true
  look_right      | "Look right"                          | "shift+right"        | true
  look_up         | "Look up"                             | "shift+up"           | true
  look_down       | "Look down"                           | "shift+down"         | true
  map             | "Fear map"                            | "m"                  | false
  pause           | "Pause"                               | "p"                  | false
  time_lapse      | "Time-lapse"                          | "f"                  | false
  help            | "How it works"                        | "?"                  | false
}

pub live bindings = Command.all.map(id => shortcuts.Command { id, label: id.label, keys: id.keys })

pub var shows_help = false

pub fn run(command: Command) {
  match command {
    :plant => player.choose(:plant)
    :lift => player.choose(:lift)
    :watch => player.choose(:watch)
    :rock => player.choose(:rock)
    :stop_watching => player.send(:stop_watching)
    :roam => player.send(:set_free)
    :send_away => player.send(:send_away)
    :swim_left => player.send(:steer(vec2(-1, 0)))
    :swim_right => player.send(:steer(vec2(1, 0)))
    :swim_up => player.send(:steer(vec2(0, -1)))
    :swim_down => player.send(:steer(vec2(0, 1)))
    :start_or_end => player.send(:start_or_end(player.tool))
    :tap_shark => player.send(:tap_shark(player.tool))
    :zoom_in => zoom(zoom_step)
    :zoom_out => zoom(1 / zoom_step)
    :look_left => look(vec2(-1, 0))
    :look_right => look(vec2(1, 0))
    :look_up => look(vec2(0, -1))
    :look_down => look(vec2(0, 1))
    :map => player.toggle_map()
    :pause => player.toggle_pace(:paused)
    :time_lapse => player.toggle_pace(:time_lapse)
    :help => @shows_help = not @shows_help
  }
}

const middle: Vec2 = vec2(0.5, 0.5)
const zoom_step: F32 = 1.5

fn zoom(scale: F32) { player.send(:pinch(middle, Vec2.zero(), scale)) }

// The picture slides a tenth of the window the other way.
fn look(way: Vec2) { player.send(:pinch(middle, way * -0.1, 1)) }

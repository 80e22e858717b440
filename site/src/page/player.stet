// Runs the toy. The page's handlers leave their input here, and each frame takes it in, moves the
// lagoon on and draws it.
import browser
import gpu
import graphics
import shading { vec2 }
import widgets/toasts
import ../gesture { Tool }
import ../life/lagoon { Lagoon }
import ../life/reef { most_heads }
import ../picture/painter
import ../report { Report }
import ../rules/refusal { Refusal }
import ../rules/rock { most_boulders }
import ../toy { Input, Pace, Toy }

// Figures that changed on every frame would be too quick to read.
const ms_between_reports = 250.0

pub var has_gpu: Bool? = none
pub var tool = Tool.plant
pub var pace = Pace.live_action
pub var shows_map = false
pub var report: Report? = none

var screen: HTMLCanvasElement? = none
var inputs: List<Input> = []

pub fn attach(canvas: HTMLCanvasElement) { @screen = canvas }

pub fn send(input: Input) { @inputs.push(input) }

pub fn choose(tool: Tool) {
  if tool != @tool { send(:put_away(@tool)) }
  @tool = tool
}

pub fn toggle_map() { @shows_map = not @shows_map }

// Asking for the pace that it already has puts it back to normal.
pub fn toggle_pace(pace: Pace) {
  @pace = if @pace == pace { :live_action } else { pace }
}

// A browser may take its GPU away, as after a long sleep, and then have none for a while.
task find_gpu {
  loop {
    @has_gpu = await gpu.start()
    if @has_gpu == true {
      await gpu.lost()
      @has_gpu = none
    }

    await sleep(2s)
  }
}

// Nothing of the lagoon is kept on the GPU, so it only has to wait while that's away. The viewer's
// input waits with it.
task play {
  run while @screen is some(canvas)

  var toy = Toy(Lagoon.settled(1))
  var last_frame = await Window.next_frame(), next_report = 0.0
  loop {
    now = await Window.next_frame()
    gap = F32(now - replace(edit last_frame, now)) / 1000
    if @has_gpu != true { continue }

    waiting = replace(edit @inputs, [])
    graphics.resize_to_display(canvas, most_pixels: 3_000_000)
    toy.lens.resize(vec2(F32(canvas.width), F32(canvas.height)))
    for input in waiting {
      toy.apply(input) catch refusal { toasts.show(notice_for(refusal), duration: 3s) }
    }

    toy.advance(gap, @pace)
    toy.survey(@shows_map)
    painter.paint(canvas, toy)
    if now >= next_report or not waiting.is_empty() {
      @report = Report.of(toy.lagoon, toy.watched())
      next_report = now + ms_between_reports
    }
  }
}

fn notice_for(refusal: Refusal) -> Text {
  match refusal {
    :head_near_head => "That's too close to another coral head."
    :head_near_rock => "That's too close to rock."
    :too_many_heads => "The lagoon has room for {most_heads} heads. Lift one to plant another."
    :fully_grown => "That head is fully grown."
    :boulder_near_head => "Rock can't lie that close to a coral head."
    :too_many_boulders => "The lagoon has room for {most_boulders} boulders. Lift some to lay more."
    :shark_out_of_sight => "The shark is out of sight. Steer it back to tap where it is."
  }
}

// The page: the lagoon fills the window, and everything else floats over it.
import widgets/shortcuts
import widgets/toasts
import widgets/tooltips
import ./life/fish { Fish }
import ./life/pasture
import ./page/commands
import ./page/panels { FishCard, Heading, Help, Tally }
import ./page/player
import ./page/surface { Surface }
import ./page/toolbar { Toolbar }
import ./rules/meadow { Meadow }

// Nothing draws the halos but bites, which a fish takes only where it dares.
claim never uses Meadow.bite except [pasture.crop]
claim never uses pasture.crop except [Fish.bite]
claim never uses Fish.bite except [Fish.swim]

view Page() {
  var keys = shortcuts.Listener()

  <main
    class="dark"
    on.keydown={
      command = @keys.press(event, commands.bindings) else return
      if command.repeats or not event.repeat { commands.run(command) }
    }
  >
    <Surface/>
    <div on.pointerup={surface.click_panel(event)}>
      <Heading/>
      if player.has_gpu == false {
        <p class="panel apology">"This page needs WebGPU."</p>
      } else if player.report is some(report) {
        <Tally report={report}/>
        if report.portrait is some(portrait) { <FishCard portrait={portrait}/> }
        <Toolbar/>
      }
      if commands.shows_help { <Help/> }
      <toasts.ToastList/>
      <tooltips.Tooltips/>
    </div>
  </main>
}

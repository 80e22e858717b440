// The words that float over the lagoon.
import widgets/dialog
import widgets/shortcuts
import ../report { Report }
import ../toy { Tool }
import ./commands
import ./player

table hint_for(tool: Tool) -> Str {
  :plant => "Tap to plant a coral head, and again to grow it."
  :lift  => "Tap a coral head to lift it out."
}

pub view Heading() {
  <header class="heading">
    <h1>"Circles in the Seagrass"</h1>
    <p>{hint_for(player.tool)}</p>
    <p>"Drag to lead the shark."</p>
    if player.shows_map {
      <p class="legend">"The gold line is as far as a calm, fairly hungry fish dares to go."</p>
    }
  </header>
}

pub view Tally(report: Report) {
  <dl class="panel tally">
    <dt>"Grass standing"</dt>
    <dd>"{report.standing.with_commas()} g"</dd>
    <dt>"+ eaten"</dt>
    <dd>"{report.eaten.with_commas()} g"</dd>
    <dt class="total">"= grown"</dt>
    <dd class="total">"{report.grown.with_commas()} g"</dd>
    <dt>"Fish in the open"</dt>
    <dd>"{report.swimming}"</dd>
    <dt>"Fish in holes"</dt>
    <dd>"{report.hiding} of {report.room}"</dd>
  </dl>
}

pub view Help() {
  <dialog.Dialog class="help" aria-label="How it works" on.close={commands.run(:help)}>
    <h2>"A map of fear"</h2>
    <p>
      "Reef fish graze only as far as they can safely dash home. Each one weighs a mouthful against "
      "its sprint to a hole that it believes has room, and against the places where a hunter could "
      "lurk: tall grass, murky water, and wherever the shark was last seen. Nothing else draws the halos."
    </p>
    <ul>
      <li>"Plant two heads a little more than a halo apart, and a corridor opens between them."</li>
      <li>"Draw a route for the shark. It keeps to it, and the grass closes in along the way."</li>
      <li>
        "Lift one of two neighbors, and then scare the crowd. Some will find their hole full."
      </li>
      <li>"Scroll or pinch to look closer."</li>
    </ul>
    <shortcuts.Sheet commands={commands.bindings}/>
    <button class="primary" on.click={commands.run(:help)}>"Back to the lagoon"</button>
  </dialog.Dialog>
}

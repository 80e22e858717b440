// The words that float over the lagoon.
import icons { Icon }
import widgets/dialog
import widgets/shortcuts
import ../gesture { Tool }
import ../report { Portrait, Report }
import ../rules/mood { utmost }
import ./commands
import ./player

table hint_for(tool: Tool) -> Str {
  :plant => "Tap to plant a coral head, and again to grow it."
  :lift  => "Tap coral or rock to lift it out."
  :watch => "Tap a fish to see what it's thinking."
  :rock  => "Tap to set a boulder."
}

table drag_hint_for(tool: Tool) -> Str {
  :plant or :watch => "Drag to lead the shark."
  :lift            => "Drag a head to move it, or use D and the arrows when the shark is over it."
  :rock            => "Drag to lay a ridge."
}

pub view Heading() {
  <header class="heading">
    <h1>"Circles in the Seagrass"</h1>
    <p>{hint_for(player.tool)}</p>
    <p>{drag_hint_for(player.tool)}</p>
    if player.report?.portrait is not none {
      <p class="legend">"The gold line is as far as this fish dares to go just now."</p>
    } else if player.shows_map {
      <p class="legend">"The gold line is as far as a calm, fairly hungry fish dares to go."</p>
    }
  </header>
}

pub view Tally(report: Report) {
  <dl class="panel tally">
    <dt>"Grass standing"</dt>
    <dd>"{report.standing.with_commas()} g"</dd>
    <dt>"+ eaten"</dt>
    <dd>"{report.eaten.with_commas()} g"</dd>
    <dt class="total">"= grown"</dt>
    <dd class="total">"{report.grown.with_commas()} g"</dd>
    <dt>"Fish in the open"</dt>
    <dd>"{report.swimming}"</dd>
    <dt>"Fish in holes"</dt>
    <dd>"{report.hiding}"</dd>
    <dt>"Room left"</dt>
    <dd>"{report.room_left}"</dd>
    <dt>"Time of day"</dt>
    <dd>{report.phase.name}</dd>
  </dl>
}

pub view FishCard(portrait: Portrait) {
  <section class="panel fish-card" aria-label="The fish that you're watching">
    <h2>{portrait.species.title}</h2>
    <button
      class="ghost icon small"
      aria-label="Stop watching"
      on.click={commands.run(:stop_watching)}
    >
      <Icon name={icons.x}/>
    </button>
    <p>{portrait.doing}</p>
    <dl>
      <dt>"Hunger"</dt>
      <dd><progress aria-label="Hunger" max={utmost} value={portrait.mood.hunger}></progress></dd>
      <dt>"Scare"</dt>
      <dd>
        <progress
          class="scare"
          aria-label="Scare"
          max={utmost}
          value={portrait.mood.scare}
        ></progress>
      </dd>
      <dt>"Range from here"</dt>
      <dd>{meters(portrait.range)}</dd>
      <dt>"Sprint home"</dt>
      <dd>{portrait.sprint.map(meters) else "nowhere"}</dd>
      <dt>"Believes there's room in"</dt>
      <dd>"{portrait.holes_trusted} of {portrait.holes_known} holes"</dd>
    </dl>
  </section>
}

fn meters(centimeters: Int) -> Text { "{(F64(centimeters) / 100).to_fixed(1)} m" }

pub view Help() {
  <dialog.Dialog class="help" aria-label="How it works" on.close={commands.run(:help)}>
    <h2 tabindex="-1" autofocus>"A map of fear"</h2>
    <p>
      "Reef fish graze only as far as they can safely dash home. Each one weighs a mouthful "
      "against its sprint to a hole that it believes has room, and against the places where a "
      "hunter could lurk: tall grass, murky water, the night, rock, and wherever the shark was "
      "last seen. Nothing else draws the halos."
    </p>
    <p>
      "Rock is solid to fish, and blocks their sight. A hole counts only if the dash to it is clear, "
      "so a wedge of grass stands behind each boulder. A hunter could lurk within 2 m of rock, so "
      "halos stop short of it. The shark passes over it unseen."
    </p>
    <ul>
      <li>"Plant two heads a little more than a halo apart, and a corridor opens between them."</li>
      <li>"Drag a route for the shark, or use D and the arrows. The grass closes in along it."</li>
      <li>
        "Lift one of two neighbors, and then scare the crowd. Some will find their hole full."
      </li>
      <li>
        "With Lift, drag a head to move it. Or press D when the shark is over it, move its outline "
        "with the arrows, and press D again."
      </li>
      <li>"With Rock, tap to set a boulder. Drag to lay a ridge, or use D and the arrows."</li>
      <li>"Scroll or pinch to look closer, and drag with the right button to pan."</li>
    </ul>
    <shortcuts.Sheet commands={commands.bindings}/>
    <button class="primary" on.click={commands.run(:help)}>"Back to the lagoon"</button>
  </dialog.Dialog>
}

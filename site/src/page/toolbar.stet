// The row of buttons along the bottom of the window.
import icons { Drawing, Icon }
import widgets/menus
import ../life/layouts { Layout }
import ./commands { Command }
import ./player
import ./surface

pub view Toolbar() {
  live orders = player.report?.orders

  <div class="panel toolbar">
    <div role="group" aria-label="What a tap does">
      <Button command={:plant} icon={icons.flower} is_on={player.tool == :plant} word="Plant"/>
      <Button command={:lift} icon={icons.shovel} is_on={player.tool == :lift} word="Lift"/>
      <Button command={:watch} icon={icons.fish} is_on={player.tool == :watch} word="Watch"/>
      <Button command={:rock} icon={icons.mountain} is_on={player.tool == :rock} word="Rock"/>
    </div>
    <div role="group" aria-label="The shark">
      <Button command={:roam} icon={icons.shuffle} is_on={@orders == :roam} word="Roam"/>
      <Button command={:send_away} icon={icons.log_out} is_on={@orders == :stay_away} word="Away"/>
    </div>
    <div role="group" aria-label="Time">
      <Button command={:pause} icon={icons.pause} is_on={player.pace == :paused}/>
      <Button command={:time_lapse} icon={icons.fast_forward} is_on={player.pace == :time_lapse}/>
    </div>
    <div role="group" aria-label="More">
      <Button command={:map} icon={icons.radar} is_on={player.shows_map} word="Fear map"/>
      <LayoutMenu/>
      <Button command={:help} icon={icons.info}/>
    </div>
  </div>
}

view LayoutMenu() {
  <menus.Menu class="ghost" aria-label="Rearrange the reefs">
    view label() {
      <Icon name={icons.shapes}/>
      <span class="word">"Reefs"</span>
    }
    for layout in Layout.all {
      <menus.MenuItem on.click={rearrange(layout)}>{layout.title}</menus.MenuItem>
    }
  </menus.Menu>
}

// The menu would hand the focus back to its button, where the up and down arrows open it again.
fn rearrange(layout: Layout) {
  player.send(:arrange(layout))
  surface.take_focus()
}

view Button(command: Command, icon: Drawing, is_on: Bool? = none, word: Str = "") {
  <button
    class="ghost"
    aria-label={command.label}
    aria-pressed={is_on}
    data-tip={command.label}
    data-tip-keys={command.keys.upper_ascii()}
    on.click={commands.run(command)}
  >
    <Icon name={icon}/>
    if not word.is_empty() { <span class="word">{word}</span> }
  </button>
}

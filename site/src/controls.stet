// The bar below the yard.
import icons { Icon }
import ./play
import ./sound
import ./yard/hand { Tool }

table advice(tool: Tool) -> Str {
  :tug   => "Drag a sheet to lift it. Click a peg to pull it, or its ring to put it back."
  :wring => "Press and hold a hanging sheet to wring it out."
  :fold  => "Press a sheet with a green check to fold it, or the basket to hang one out."
}

table wind_name(percent: Int) -> Str {
  0       => "Still"
  1..=24  => "A breath"
  25..=54 => "Breezy"
  55..=84 => "Blustery"
  else    => "A gale"
}

pub view Controls(edit shows_sheets: Bool) {
  <footer class="controls">
    <div class="segmented" role="group" aria-label="Your hands">
      <ToolButton tool={:tug}><Icon name={icons.hand}/>"Tug"</ToolButton>
      <ToolButton tool={:wring}><Icon name={icons.droplets}/>"Wring"</ToolButton>
      <ToolButton tool={:fold}><Icon name={icons.layers}/>"Fold"</ToolButton>
    </div>
    <div class="wind">
      <Icon name={icons.wind}/>
      <input
        type="range"
        min="0"
        max="100"
        step="5"
        aria-label="Wind"
        value={play.wind_percent}
        on.input={play.set_wind(value)}
      />
      <span>{wind_name(play.wind_percent)}</span>
    </div>
    <div class="words">
      // The guess changes too often for a screen reader to announce it.
      <p class="story"><span role="status">{play.latest.story}</span>" {play.latest.guess}"</p>
      <p class="muted">{advice(play.tool)}</p>
    </div>
    <div class="extras">
      <button
        class="ghost icon"
        aria-label="Sound"
        aria-pressed={sound.is_on}
        on.click={sound.toggle()}
      >
        <Icon name={if sound.is_on { icons.volume_2 } else { icons.volume_x }}/>
      </button>
      <button class="ghost" on.click={play.hang_fresh_wash()}>
        <Icon name={icons.rotate_ccw}/><span>"Fresh wash"</span>
      </button>
      <button
        class="ghost"
        aria-expanded={@shows_sheets}
        on.click={@shows_sheets = not @shows_sheets}
      >
        <Icon name={icons.list_checks}/><span>"Sheets"</span>
      </button>
    </div>
  </footer>
}

view ToolButton(tool: Tool, children: view()) {
  <button aria-pressed={play.tool == tool} on.click={play.choose_tool(tool)}>children()</button>
}

// The controls for the sea's level, under the map.
import icons { Icon }
import ./desk
import ./tide
import ./words

pub view TideBar() {
  <div class="tide">
    <button class="primary" on.click={tide.start_or_stop()}>
      if tide.is_rising {
        <Icon name={icons.pause}/>
        "Hold the sea"
      } else {
        <Icon name={icons.play}/>
        "Raise the sea"
      }
    </button>
    <div class="gauge">
      <HouseTicks/>
      <input
        type="range"
        aria-label="Sea level"
        aria-valuetext={words.meters(tide.level)}
        min="0"
        max={tide.top}
        value={Int(tide.level)}
        on.input={tide.set_level(value)}
      />
      <Scale/>
    </div>
    <p class="level"><small>"Sea level"</small><strong>{words.meters(tide.level)}</strong></p>
  </div>
}

fn percent_up(height: Int) -> F64 { F64(max(height, 0)) * 100.0 / F64(tide.top) }

// Each house stands on the scale at the level that floods it.
view HouseTicks() {
  <div class="house-ticks" aria-hidden="true">
    for house, fate in desk.outlook.fates key house {
      <span
        class="house-icon"
        class.wet={fate.level <= tide.level}
        style.left="{percent_up(fate.level)}%"
        data-tip="{desk.survey.houses[house].name}, {words.meters(fate.level)}"
      ></span>
    }
  </div>
}

view Scale() {
  <div class="scale" aria-hidden="true">
    for height in 0..=tide.top by tide.top.ceil_div(600) * 100 {
      <span style.left="{percent_up(height)}%">{words.round_meters(height)}</span>
    }
  </div>
}

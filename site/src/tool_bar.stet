// The tools, above the map.
import icons { Icon }
import ./commands
import ./hand
import ./tools { Tool }
import ./viewport

pub view ToolBar() {
  <div class="tools">
    <div class="segmented" role="group" aria-label="Tool">
      <ToolButton tool={:drag}><Icon name={icons.hand}/></ToolButton>
      <ToolButton tool={:contour}><Icon name={icons.pen_line}/></ToolButton>
      <ToolButton tool={:wall}><Icon name={icons.brick_wall}/></ToolButton>
      <ToolButton tool={:spot}><Icon name={icons.crosshair}/></ToolButton>
      <ToolButton tool={:house}><Icon name={icons.house}/></ToolButton>
    </div>
    <label class="reach" data-tip="How much of a line bends when you drag it">
      "Bend"
      <input
        type="range"
        aria-label="Length of a bend"
        min="20"
        max="160"
        step="10"
        value={hand.reach}
        on.input={hand.set_reach(value)}
      />
    </label>
    <label data-tip="Show the 4 m cells that the water spreads through">
      <input
        type="checkbox"
        role="switch"
        checked={viewport.shows_grid}
        on.change={viewport.set_shows_grid(checked)}
      />
      "Grid"
    </label>
  </div>
}

view ToolButton(tool: Tool, children: view()) {
  <button aria-pressed={tools.current == tool} on.click={commands.run(:use(tool))}>
    children()
    <span>{tool.label}</span>
  </button>
}

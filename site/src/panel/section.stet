// A section through the ground and the walls along the water's way to a house.
import ../desk
import ../map/paths
import ../rules/grid { Cell }
import ../rules/outlook { Fate }
import ../rules/route { Hurdle }
import ../rules/vector { Vector }
import ../tide
import ../words

// The drawing's size, and the part of it that the way takes up.
const width = 380.0
const height = 112.0
const plot_width = 356.0
const plot_top = 26.0
const plot_bottom = 104.0

// The scales of a section: how many cells it spans, and its lowest and highest heights.
data Frame { steps: Int, low: F64, high: F64 }

fn Frame.place(self, step: F64, level: F64) -> Vector {
  Vector {
    x: step * plot_width / F64(max(@steps - 1, 1)),
    y: plot_bottom + (plot_top - plot_bottom) * (level - @low) / (@high - @low),
  }
}

// The outline of all that's below these levels, one for each step.
fn Frame.area_under(self, levels: [F64]) -> Text {
  surface = List.filled_by(levels.size, step => @place(F64(step), levels[step]))
  beyond = [
    Vector { x: width + 2.0, y: surface[surface.size - 1].y },
    Vector { x: width + 2.0, y: height + 2.0 },
    Vector { x: -2.0, y: height + 2.0 },
    surface[0],
  ]
  paths.line(surface + beyond)
}

// The sea ends sheer at a wall that holds it back, if it has got that far.
fn Frame.sea_outline(self, sea: [F64], land: [F64], holding: Hurdle?) -> Text {
  wall = holding else return @area_under(sea)
  last = max(wall.step.ceil().to_int_clamped(0, sea.size) - 1, 0)
  if sea[last] <= land[last] { return @area_under(sea) }
  surface = List.filled_by(last + 1, step => @place(F64(step), sea[step]))
  top = @place(wall.step, sea[last])
  paths.line(
    surface
      + [top, Vector { ..top, y: height + 2.0 }, Vector { x: -2.0, y: height + 2.0 }, surface[0]]
  )
}

// How far along the way a house's spill point is.
fn spill_step(fate: Fate, way: [Cell], hurdles: [Hurdle]) -> F64 {
  entered = F64(way.find(desk.outlook.flood.arrivals[fate.cell].spill) else 0)
  hurdles.last_where(it => fate.spill.wall == it.wall and it.height == fate.level)?.step
    else entered
}

pub view Section(fate: Fate, gap: Text?) {
  live way = route.to(fate.cell, desk.outlook.flood)
  live land = @way.map(cell => F64(desk.outlook.flood.ground[cell]))
  live hurdles = route.hurdles_on(@way, desk.outlook.flood.barriers)
  live frame = Frame {
    steps: @way.size,
    low: min((@land + @hurdles.map(it => F64(it.height))).min() else 0.0, 0.0),
    high: F64(max(fate.level, 50)),
  }

  live door = @frame.place(F64(@way.size - 1), F64(fate.ground))
  live spill = @frame.place(spill_step(fate, @way, @hurdles), F64(fate.level))

  // Where the depth is negative, the land hides the sea.
  live sea = List.filled_by(
    @way.size,
    step => @land[step] + tide.water.depth_at(desk.outlook.flood, @way[step]),
  )

  <svg
    class="section"
    viewBox="0 0 {width} {height}"
    role="img"
    aria-label="The ground along the water's way"
  >
    <path
      class="sea"
      d={@frame.sea_outline(@sea, @land, @hurdles.first_where(it => it.height > tide.level))}
    />
    <path class="land" d={@frame.area_under(@land)}/>
    for i, hurdle in @hurdles key i {
      crest = @frame.place(hurdle.step, F64(hurdle.height))
      <path
        class="rampart"
        d={paths.line([crest, Vector { ..crest, y: height }])}
        data-tip="{desk.survey.walls[hurdle.wall].name}, {words.meters(hurdle.height)}"
      />
    }
    <path class="threshold" d="M0 {@spill.y}H{width}"/>
    <text x="4" y={@spill.y - 5.0}>{words.meters(fate.level)}</text>
    <path
      class="home"
      class.wet={tide.water.covers(desk.outlook.flood, fate.cell)}
      transform={paths.move_to(@door)}
      d="M-6 0V-8H-8L0 -16L8 -8H6V0Z"
    />
    if gap is some(letter) {
      <g class="saddle" transform={paths.move_to(@spill)}>
        <path d="M0 0V-6"/>
        <circle cy="-13" r="8"/>
        <text y="-13">{letter}</text>
      </g>
    }
  </svg>
}

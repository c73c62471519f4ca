// One house's fate in words, and a section through the ground along the water's way to it.
import ../desk
import ../map/paths
import ../rules/flood { Flood }
import ../rules/grid { Cell }
import ../rules/outlook { Fate }
import ../rules/route
import ../rules/sheet { Height }
import ../rules/vector { Vector }
import ../tide
import ../words

pub view Story(house: Size) {
  fate = desk.outlook.fates.get(house) else return
  name = desk.survey.houses[house].name
  gap = words.gap_name_for(house, desk.gaps)

  <section class="story" aria-label="The water's way in">
    <p>
      <strong>{name}</strong>
      " stands at {words.meters(fate.ground)}"
      if gap is some(letter) {
        ", but stays dry until the sea reaches "
        <strong>{words.meters(fate.level)}</strong>
        " and spills over "
        <span class="gap-name">"gap {letter}"</span>
        ", {meters_to_spill(fate).to_fixed(0)} m away."
      } else {
        ". No higher ground shelters it, so the sea gets there as soon as it's that high."
      }
    </p>
    <Section fate={fate} gap={gap}/>
    <button class="small" on.click={tide.replay_up_to(fate.level)}>"Watch the water arrive"</button>
  </section>
}

fn meters_to_spill(fate: Fate) -> F64 {
  grid.center_of(fate.cell).in_meters().distance_to(grid.center_of(fate.spill).in_meters())
}

const width = 380.0
const plot_width = 356.0
const plot_top = 26.0
const plot_bottom = 104.0
const base = 112.0

// The scales of a section: how many cells it spans, and its lowest and highest heights.
data Frame { steps: Int, low: Int, high: Int }

fn Frame.place(self, step: Int, height: Int) -> Vector {
  share = F64(height - @low) / F64(max(@high - @low, 1))
  Vector {
    x: F64(step) * plot_width / F64(max(@steps - 1, 1)),
    y: max(plot_bottom + (plot_top - plot_bottom) * share, 0.0),
  }
}

view Section(fate: Fate, gap: Text?) {
  live way = route.to(fate.cell, desk.outlook.flood)
  live heights = @way.map(cell => desk.outlook.flood.ground[cell])
  live frame = Frame {
    steps: @way.size,
    low: min(@heights.min() else 0, 0),
    high: max(fate.level, 50),
  }

  live wet_steps =
    @way.count(cell => tide.has_crept_to(desk.outlook.flood, cell, tide.level, tide.front))
  live door = @frame.place(@way.size - 1, fate.ground)
  live spill = @frame.place(@way.find(fate.spill) else 0, fate.level)

  <svg
    class="section"
    viewBox="0 0 {width} {base}"
    role="img"
    aria-label="The ground along the water's way"
  >
    if @wet_steps > 0 {
      // Where the sea has stopped against a slope, the ground hides the end of this.
      shore = @frame.place(@wet_steps, tide.level)
      right = if @wet_steps == @way.size { width } else { shore.x }
      <rect class="sea" y={shore.y} width={right} height={max(base - shore.y, 0.0)}/>
    }
    <path class="land" d={land(@heights, @frame)}/>
    <path class="threshold" d="M0 {@spill.y}H{width}"/>
    <text x="4" y={@spill.y - 5.0}>{words.meters(fate.level)}</text>
    <path
      class="home"
      class.wet={@wet_steps == @way.size}
      transform={paths.move_to(@door)}
      d="M-6 0V-8H-8L0 -16L8 -8H6V0Z"
    />
    if gap is some(letter) {
      <g class="saddle" transform={paths.move_to(@spill)}>
        <path d="M0 0V-6"/>
        <circle cy="-13" r="8"/>
        <text y="-13">{letter}</text>
      </g>
    }
  </svg>
}

fn land(heights: [Height], frame: Frame) -> Text {
  surface = List.filled_by(heights.size, step => frame.place(step, heights[step]))
  "{paths.line(surface)}H{width + 2.0}V{base + 2.0}H-2Z"
}

// The sea, and the low ground that it can't get to yet.
import ../desk
import ../rules/flood { Flood }
import ../rules/grid { cell_count }
import ../rules/sheet { Height }
import ../rules/waterline { Waterline }
import ../tide
import ./outline
import ./paths

// Each layer is see-through, so deeper water is darker. The depths are in centimeters.
const deeper_layers = [25.0, 60.0, 110.0, 180.0]

fn depths_of(flood: Flood, water: Waterline) -> List<F64> {
  List.filled_by(cell_count, cell => water.depth_at(flood, cell))
}

// It's positive for a cell that's below the sea's level, and has no connection to it.
fn cut_off_depths(flood: Flood, level: Height) -> List<F64> {
  List.filled_by(cell_count, cell => {
    if flood.is_wet(cell, level) { -1.0 } else { waterline.below_sea(flood, cell, level) }
  })
}

fn path_around(values: [F64], flood: Flood, level: Height) -> Text {
  paths.lines(outline.around(values, flood.barriers, level))
}

pub view Water() {
  live depths = depths_of(desk.outlook.flood, tide.water)
  live cut_off = cut_off_depths(desk.outlook.flood, tide.level)

  <defs>
    <pattern
      id="hatch"
      width="4"
      height="4"
      patternUnits="userSpaceOnUse"
      patternTransform="rotate(45)"
    >
      <path d="M2 0V4"/>
    </pattern>
  </defs>
  <path class="cut-off" d={path_around(@cut_off, desk.outlook.flood, tide.level)}/>
  <path class="water" d={path_around(@depths, desk.outlook.flood, tide.level)}/>
  for i, least in deeper_layers key i {
    <path
      class="deeper"
      d={path_around(@depths.map(depth => depth - least), desk.outlook.flood, tide.level)}
    />
  }
}

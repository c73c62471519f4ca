// Colors the ground by its height, and shades it as if the sun were at the top left.
import ../rules/grid { Cell, Ground, cell_count, columns, rows }

data Color { red: F64, green: F64, blue: F64 }
Color is vector

data Tint { height: F64, color: Color }

fn tint(height: F64, red: F64, green: F64, blue: F64) -> Tint {
  Tint { height, color: Color { red, green, blue } }
}

const tints: List<Tint> = [
  tint(-500.0, 110.0, 160.0, 140.0),
  tint(-50.0, 150.0, 192.0, 158.0),
  tint(20.0, 184.0, 212.0, 166.0),
  tint(100.0, 218.0, 229.0, 182.0),
  tint(190.0, 245.0, 238.0, 200.0),
  tint(300.0, 240.0, 214.0, 166.0),
  tint(480.0, 222.0, 178.0, 134.0),
  tint(1500.0, 190.0, 146.0, 116.0),
  tint(5000.0, 240.0, 236.0, 230.0),
]

// A coast is nearly flat, so its slopes are shaded as if they were much steeper.
const shade_per_centimeter = 0.0024

fn color_at(height: F64) -> Color {
  above = tints.partition_point(it => it.height < height).clamp(1, tints.size - 1)
  (low, high) = (tints[above - 1], tints[above])
  low.color + (high.color - low.color) * ((height - low.height) / (high.height - low.height))
}

// Taking the slope over several cells hides the creases where two slopes meet.
fn light_on(ground: Ground, cell: Cell) -> F64 {
  (column, row) = (cell % columns, cell / columns)
  var rise = 0
  for (across, down) in [(1, 1), (2, 0), (0, 2)] {
    rise += height_near(ground, column + across, row + down)
    rise -= height_near(ground, column - across, row - down)
  }

  (1.0 + F64(rise) * shade_per_centimeter / 3.0).clamp(0.82, 1.07)
}

fn height_near(ground: Ground, column: Int, row: Int) -> Int {
  ground[row.clamp(0, rows - 1) * columns + column.clamp(0, columns - 1)]
}

// One pixel for each cell, as its red, green, blue and opacity.
pub fn pixels(ground: Ground) -> List<u8> {
  var bytes = List<u8>()
  for cell in 0..cell_count {
    color = color_at(F64(ground[cell])) * light_on(ground, cell)
    for part in [color.red, color.green, color.blue, 255.0] {
      bytes.push(u8(part.round().to_int_clamped(0, 255)))
    }
  }

  bytes
}

test "level ground has its height's own tint" {
  expect pixels(List.filled(cell_count, 100))[..4] == [218, 229, 182, 255]
  expect pixels(List.filled(cell_count, -500))[..4] == [110, 160, 140, 255]
}

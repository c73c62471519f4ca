// The ground grid, painted with one pixel for each cell.
import browser
import ../desk
import ../rules/grid
import ../rules/sheet
import ../viewport
import ./relief

pub view Terrain() {
  task paint {
    restart on desk.outlook

    await next_draw()
    canvas = document.element("canvas#terrain")
    pen = canvas.get_context("2d") else return
    picture = ImageData(
      Uint8ClampedArray(relief.pixels(desk.outlook.flood.ground)),
      grid.columns,
      grid.rows,
    )
    pen.put_image_data(picture, 0, 0)
  }

  <canvas
    id="terrain"
    width={grid.columns}
    height={grid.rows}
    aria-hidden="true"
    class.blocky={viewport.shows_grid}
    style.width="{viewport.scale * 100.0}%"
    style.left="{-viewport.corner.x * 100.0 / viewport.size.x}%"
    style.top="{-viewport.corner.y * 100.0 / viewport.size.y}%"
  ></canvas>
}

pub view GridLines() { <path class="grid" d={grid_path()}/> }

fn grid_path() -> Text {
  var path = ""
  for column in 1..grid.columns {
    path.add("M{F64(column) * grid.cell_meters} 0V{sheet.depth_in_meters}")
  }

  for row in 1..grid.rows {
    path.add("M0 {F64(row) * grid.cell_meters}H{sheet.width_in_meters}")
  }

  path
}

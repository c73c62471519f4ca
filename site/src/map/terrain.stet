// The ground grid, painted with one pixel for each cell.
import browser
import ../desk
import ../rules/grid
import ./relief

pub view Terrain() {
  task paint {
    restart on desk.outlook

    await next_draw()
    canvas = document.element("canvas#terrain")
    pen = canvas.get_context("2d") else return
    picture = ImageData(
      Uint8ClampedArray(relief.pixels(desk.outlook.flood.ground)),
      grid.columns,
      grid.rows,
    )
    pen.put_image_data(picture, 0, 0)
  }

  <canvas id="terrain" width={grid.columns} height={grid.rows} aria-hidden="true"></canvas>
}

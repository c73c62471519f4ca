// How the page works, and its keys.
import widgets/dialog
import widgets/shortcuts
import ./commands
import ./nudging

pub view Help() {
  <dialog.Dialog class="help" aria-label="How it works" on.close={commands.close_help()}>
    <header>
      <h2>"How it works"</h2>
      <button on.click={commands.close_help()}>"Close"</button>
    </header>
    <p>
      "A low yard can stay dry until the sea tops a ridge several streets away. This page finds that ridge's lowest gap, for every house."
    </p>
    <h3>"Lines and spots"</h3>
    <p>
      "A contour joins points of equal height. Contours never cross, so one that you drag pushes its neighbors along. Coming from the sea, the ground rises to each higher line. A line that's no higher than the hill it's on is the rim of a hollow, and gets ticks. Lines needn't come at a fixed interval, and the map is taken as complete."
    </p>
    <p>
      "A spot is flagged if it's lower than a line that it's uphill of, or higher than one that it's downhill of. A dashed red leader points to that line. A flagged spot has no effect on the ground until you put it right."
    </p>
    <h3>"Ground and water"</h3>
    <p>
      "The sheet is 600 by 400 m, in cells of 4 m. The ground slopes evenly between lines, and bends to meet each spot. A cell has one height, so a spot or a house that's beside a line uses the nearest cell on its own side. If several unflagged spots share a cell, only the lowest counts. The sea comes in from the bottom edge only, and passes between cells that share a side."
    </p>
    <p>
      "A house floods at the level of the highest ground or wall on the lowest way to it. That place is its spill point: a gap if it's higher than the house, and otherwise the doorstep."
    </p>
    <p>
      "The grid can miss a gap that's narrower than 6 m. If your contours show that the water would get to a house sooner by such a way, or if it stands in one, the house gets a warning that it may flood at that lower level. Its flood level and the water on the map stay as the grid has them."
    </p>
    <h3>"Walls"</h3>
    <p>
      "A bank that's measured only as spots sags between them, so survey a sea wall as a wall. With Draw wall, add its corners one by one, and give the last one again to finish, or the first to close it. A corner on a spot takes that spot's place and height. One that's put or dropped on another wall's corner takes just its place, so you can close an opening by clicking its two sides. Select a wall or a corner with Drag to type its figures, or to insert or remove a corner. An inserted corner starts on the crest. Corners drag only with Draw wall."
    </p>
    <p>
      "The crest runs evenly from corner to corner, and water passes once it's level with it. A corner that's lower counts for 6 m around, so survey a gate or a notch as low corners of the wall that it's in. The grid can miss a wall that's under 6 m long in all, such as a gate that's a wall of its own, and houses may then flood sooner than shown. A caution above the houses names each such wall. A narrow opening between two walls can be missed too, with no caution. A wall changes no ground and no flag, and a house takes a cell on its own side."
    </p>
    <p>
      "If a wall sets a house's level, the table names it. Without walls is the level at which the house would flood if they were all gone. A warning is for the house's own cell. It takes no account of walls, so it can miss a narrow cut that matters only once a wall closes a lower gap."
    </p>
    <p>
      "In a CSV with the columns east, north, height and wall, the rows that name the same wall are its corners, in order. Rows of one name always join, so separate walls need separate names. Only a wall's last corner may repeat one of its places, as when it closes a ring, and any other repeat refuses the file. Rows that name none are spots."
    </p>
    <h3>"Measuring again"</h3>
    <p>
      "Open a CSV of the new measurements. A wall in it replaces every wall that has exactly its name, capitals included, so give all of its corners. Its spots at a place replace all the spots at exactly that place, to 0.1 m. Corners never replace spots, nor spots corners, and the rest of the file is added. If that would erase a spot or a wall, and the survey may not be in a file, the page asks first. A notice counts what was replaced and what's new, and one Undo takes it all back."
    </p>
    <p class="muted">
      "This is still water over a sketch of the ground. It knows nothing of waves, rain, drains or seepage, and can miss a bank that's narrower than a cell or a narrow gap that no contour shows, so don't use it to judge real flood risk."
    </p>
    <p class="muted">
      "This browser keeps your survey, but a crash can lose the latest changes. Save gives you a lasting copy."
    </p>
    <div class="columns">
      <div><h3>"Keys"</h3><shortcuts.Sheet commands={commands.all}/></div>
      <div><h3>"While the map has the focus"</h3><shortcuts.Sheet commands={nudging.all}/></div>
    </div>
  </dialog.Dialog>
}

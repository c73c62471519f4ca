// What's written round the map: its scale, the figures under the pointer, and its key.
import ../desk
import ../entries
import ../hand
import ../rules/sheet { Point }
import ../rules/sites
import ../viewport
import ../words

pub view ScaleBar() {
  live meters = if viewport.scale < 2.0 { 50 } else if viewport.scale < 4.0 { 20 } else { 10 }

  <div class="scale-bar" style.width="{F64(@meters) * 100.0 / viewport.size.x}%">"{@meters} m"</div>
}

pub view Readout() {
  point = Point.near(hand.place else return)
  cell = sites.cell_for(point, desk.outlook.zones, desk.survey.walls)

  <p class="readout">
    "Ground "
    <b>{words.meters(desk.outlook.flood.ground[cell])}</b>
    ", floods at "
    <b>{words.meters(desk.outlook.flood.arrivals[cell].level)}</b>
    <span>" · {entries.east(point)} m east, {entries.north(point)} m north"</span>
  </p>
}

pub view Key() {
  <ul class="key" aria-label="Key to the map">
    <li><span class="swatch flooded"></span>"Flooded"</li>
    <li><span class="swatch hatched"></span>"Below the sea, but cut off"</li>
    <li><span class="swatch ticked"></span>"Rim of a hollow"</li>
    <li><span class="swatch walled"></span>"Wall, with its lowest crest"</li>
    <li><span class="swatch dotted"></span>"Way in"</li>
    <li><span class="swatch pin">"A"</span>"Gap that lets water in"</li>
  </ul>
}

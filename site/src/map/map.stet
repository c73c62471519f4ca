// The sheet, with its layers from the ground up.
import ../desk
import ../rules/sheet
import ./lines
import ./marks
import ./terrain
import ./water
import ./ways

pub view SurveyMap() {
  <div class="sheet">
    <terrain.Terrain/>
    <svg
      id="map"
      viewBox="0 0 {sheet.width_in_meters} {sheet.depth_in_meters}"
      role="img"
      aria-label="Map"
    >
      <lines.Streets streets={desk.survey.streets}/>
      <water.Water/>
      <lines.ContourLines/>
      <ways.Route/>
      <marks.Spots/>
      <ways.Gaps/>
      <marks.Houses/>
    </svg>
  </div>
}

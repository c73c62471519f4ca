// The sheet, with its layers from the ground up.
import ../desk
import ../rules/sheet
import ../hand
import ./handles
import ./lines
import ./marks
import ./terrain
import ./water
import ./ways

pub view SurveyMap() {
  <div class="sheet">
    <terrain.Terrain/>
    <svg
      id="map"
      viewBox="0 0 {sheet.width_in_meters} {sheet.depth_in_meters}"
      role="img"
      aria-label="Map"
      class.adding={hand.tool != :drag}
      class.can-grab={hand.target is not none}
      class.dragging={hand.is_dragging and hand.tool != :contour}
      on.pointerdown={hand.press(event)}
      on.pointermove={hand.move(event)}
      on.pointerup={hand.lift(event)}
      on.pointercancel={hand.cancel()}
      on.pointerleave={hand.leave()}
    >
      <lines.Streets streets={desk.survey.streets}/>
      <water.Water/>
      <lines.ContourLines/>
      <ways.Route/>
      <handles.Leaders/>
      <marks.Spots/>
      <ways.Gaps/>
      <marks.Houses/>
      <handles.Grip/>
      <handles.Stroke/>
    </svg>
  </div>
}

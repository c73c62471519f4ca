// The sheet, with its layers from the ground up.
import extra/zoomable/buttons
import ../desk
import ../hand
import ../nudging
import ../tools
import ../viewport
import ./handles
import ./lines
import ./margins
import ./marks
import ./terrain
import ./water
import ./ways

// The zoom buttons each send a factor, apart from the one that sends this.
const show_all = 0.0

pub view SurveyMap() {
  <div class="sheet" class.zoomed={viewport.scale > 1.5} style.--zoom="{viewport.scale}">
    <terrain.Terrain/>
    <svg
      id="map"
      viewBox="{viewport.corner.x} {viewport.corner.y} {viewport.size.x} {viewport.size.y}"
      role="application"
      tabindex="0"
      on.keydown={nudging.hear(event)}
      aria-label="Map of {desk.survey.title}"
      class.adding={tools.current != :drag}
      class.can-grab={hand.can_grab}
      class.dragging={hand.is_dragging and tools.current != :contour}
      on.pointerdown={
        viewport.press(event)
        hand.press(event)
      }
      on.mousedown={hand.leave_focus_in_field(event)}
      on.pointermove={
        hand.move(event)
        viewport.move(event, may_pan: hand.is_free)
      }
      on.pointerup={
        viewport.lift(event)
        hand.lift(event)
      }
      on.pointercancel={
        viewport.cancel(event)
        hand.cancel()
      }
      on.pointerleave={hand.leave()}
      on.wheel={viewport.turn_wheel(event)}
    >
      <lines.Streets streets={desk.survey.streets}/>
      <water.Water/>
      if viewport.shows_grid { <terrain.GridLines/> }
      <lines.ContourLines/>
      <ways.Route/>
      <lines.Walls/>
      <handles.Leaders/>
      <marks.Houses/>
      <marks.Spots/>
      <ways.Gaps/>
      <handles.Corners/>
      <handles.NextPiece/>
      <handles.LoneCorner/>
      <handles.Grip/>
      <handles.Stroke/>
      <handles.Cursor/>
    </svg>
    <margins.ScaleBar/>
    <margins.Readout/>
    <buttons.Buttons
      can_zoom_in={viewport.scale < viewport.most_zoom}
      can_zoom_out={viewport.scale > 1.0}
      on.zoom={
        if value == show_all { viewport.show_whole_sheet() } else { viewport.zoom_by(value) }
      }
    />
  </div>
}

// What's beside the map.
import ../desk
import ./houses
import ./inspector
import ./story

pub view Panel() {
  <aside class="panel" aria-label="Findings">
    <inspector.Inspector/>
    <houses.HouseTable/>
    if desk.watched is some(house) { <story.Story house={house}/> }
  </aside>
}

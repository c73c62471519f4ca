// What's beside the map.
import widgets/tabs
import ../desk
import ./houses
import ./inspector
import ./spots
import ./story

type Listing = houses | spots

pub view Panel() {
  var listing = Listing.houses

  <aside class="panel" aria-label="Findings">
    <inspector.Inspector/>
    <tabs.Tabs
      id="listings"
      aria-label="Lists"
      items={Listing.all}
      selected={@listing}
      on.select={@listing = value}
    >
      view label(tab) {
        if tab == :houses { "Houses" } else { <SpotsLabel/> }
      }
    </tabs.Tabs>
    <tabs.Panel id="listings" class="listings">
      if @listing == :houses {
        <houses.HouseTable/>
        if desk.watched is some(house) { <story.Story house={house}/> }
      } else {
        <spots.SpotTable/>
      }
    </tabs.Panel>
  </aside>
}

view SpotsLabel() {
  live flags = desk.outlook.flag_count()

  "Spots "
  if @flags > 0 {
    <span class="badge danger">"{@flags} flagged"</span>
  } else if not desk.survey.spots.is_empty() {
    <span class="badge success">"all agree"</span>
  }
}

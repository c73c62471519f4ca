// One house's fate, in words.
import ../desk
import ../entries
import ../rules/grid
import ../rules/outlook { Fate }
import ../rules/sites
import ../tide
import ../words
import ./section { Section }

pub view Story(house: Size) {
  fate = desk.outlook.fates.get(house) else return
  site = desk.survey.houses[house]
  gap = words.gap_name_for(house, desk.gaps)

  <section class="story" aria-label="The water's way in">
    <p>
      <strong>{site.name}</strong>
      " stands at {words.meters(fate.ground)}"
      if gap is some(letter) {
        ", but stays dry until the sea reaches "
        <strong>{words.meters(fate.level)}</strong>
        " and spills over "
        <span class="gap-name">"gap {letter}"</span>
        if words.wall_name_for(fate, desk.survey.walls) is some(wall) {
          ", on {wall} at {entries.east(fate.spill.at)} m east and {entries.north(fate.spill.at)} m north"
        }
        ", {meters_to_spill(fate).to_fixed(0)} m away."
      } else {
        ". No higher ground shelters it, so the sea gets there as soon as it's that high."
      }
      if fate.without_walls is some(level) {
        " Without walls it would flood at "
        <strong>{words.meters(level)}</strong>
        "."
      }
    </p>
    if fate.warning is some(level) {
      <p class="may-flood">
        "It may flood at "
        <strong>{words.meters(level)}</strong>
        ", since the contours show a way in that's too narrow for the grid."
        if not desk.survey.walls.is_empty() { " That takes no account of walls." }
      </p>
    }
    if not desk.outlook.zones.has_in_one_zone(site.at, fate.cell) {
      <p class="flagged">
        "The lines here are closer together than a cell, so these figures are for ground on the other side of one."
      </p>
    }
    if not sites.can_reach(site.at, fate.cell, desk.survey.walls) {
      <p class="flagged">
        "No cell close by is on its side of every wall, so these figures may be for ground on the other side of one."
      </p>
    }
    <Section fate={fate} gap={gap}/>
    <button class="small" on.click={tide.replay_up_to(fate.level)}>"Watch the water arrive"</button>
  </section>
}

fn meters_to_spill(fate: Fate) -> F64 {
  grid.center_of(fate.cell).in_meters().distance_to(fate.spill.at.in_meters())
}

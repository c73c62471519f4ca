// The survey that's open, and all that's worked out from it.
import ./rules/outlook { Outlook }
import ./samples { Sample }
import ./rules/items { Item }
import ./words

pub var survey = Sample.saltby.survey()
pub live outlook = Outlook.of(@survey)

pub var selected: Item? = none

// The house whose way in is shown. It stays so while other things are selected, so that one can
// watch it while dragging a line.
var watched_house: Size = 1
pub live watched: Size? = if @watched_house < @survey.houses.size { @watched_house } else { none }
pub live gaps = @outlook.gaps()

pub fn select(item: Item?) {
  @selected = item
  if item is some(:house(house)) { @watched_house = house }
}

// The name of the gap that lets the water in to a house, if one does.
pub fn gap_name_for(house: Size) -> Text? {
  @gaps.find_where(gap => gap.houses.has(house)).map(gap => words.gap_letter(gap))
}

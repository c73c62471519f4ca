// The spots and the houses. What's in a `mark` keeps its size on the screen.
import ../desk
import ../tide
import ../words
import ./paths

pub view Spots() {
  for i, spot in desk.survey.spots key i {
    is_flagged = desk.outlook.is_flagged(i)
    <g
      class="spot"
      class.flagged={is_flagged}
      class.selected={desk.selected == :spot(i)}
      transform={paths.move_to(spot.at.in_meters())}
    >
      <g class="mark">
        <circle class="halo" r="7"/>
        if is_flagged { <path class="flag" d="M0 0V-16L11 -12L0 -8"/> }
        <circle class="dot" r="2"/>
        <text x="4">{words.figure(spot.height)}</text>
      </g>
    </g>
  }
}

pub view Houses() {
  for i, house in desk.survey.houses key i {
    is_wet = tide.water.covers(desk.outlook.flood, desk.outlook.fates[i].cell)
    <g
      class="house"
      class.wet={is_wet}
      class.selected={desk.selected == :house(i)}
      transform={paths.move_to(house.at.in_meters())}
    >
      <g class="mark">
        <circle class="halo" r="11"/>
        <path class="walls" d="M-5 -1H5V5H-5Z"/>
        <path class="roof" d="M-7 -1L0 -7.5L7 -1Z"/>
        <text y="12">{house.name}</text>
      </g>
    </g>
  }
}

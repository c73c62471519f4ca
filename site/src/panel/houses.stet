// The table of houses: when the water gets to each, and by which gap.
import fields
import icons { Icon }
import extra/data_table
import ../desk
import ../tide
import ../words

data HouseRow {
  position: Int,
  name: Text,
  ground: Int,
  level: Int,
  without_walls: Int?,
  warning: Int?,
  way_in: Text,
  wall: Text?,
}

HouseRow is fields.Fields

const columns: List<data_table.Column> = [
  data_table.column("name", "House"),
  data_table.column("ground", "Ground", numeric: true),
  data_table.column("level", "Floods at", numeric: true),
  data_table.column("way_in", "Spill point"),
]

fn row_for(house: Size) -> HouseRow {
  fate = desk.outlook.fates[house]
  HouseRow {
    position: house,
    name: desk.survey.houses[house].name,
    ground: fate.ground,
    level: fate.level,
    without_walls: fate.without_walls,
    warning: fate.warning,
    way_in: words.gap_name_for(house, desk.gaps).map(name => "Gap {name}") else "Doorstep",
    wall: words.wall_name_for(fate, desk.survey.walls),
  }
}

pub view HouseTable() {
  live rows = List.filled_by(desk.survey.houses.size, house => row_for(house))
  live table = data_table.table(
    @rows,
    row => "{row.position}",
    columns,
    default_sort: "level",
    is_paged: false,
  )

  <p class="tally" role="status">
    "At {words.meters(tide.level)}, the water has reached "
    <strong>"{tide.reached.size} of {@rows.size.with_noun("house", "houses")}"</strong>
    "."
    if tide.in_doubt > 0 {
      " "
      <b class="may-flood">"{tide.in_doubt} more may be reached."</b>
    }
  </p>
  if words.short_walls(desk.survey.walls) is some(caution) {
    <p class="may-flood short-walls" role="status">
      <Icon name={icons.triangle_alert}/>
      " {caution}"
    </p>
  }
  <data_table.Table
    table={@table}
    label="Houses"
    empty="There are no houses yet. Choose Add house above the map, and click to add one."
    cards={false}
    class="listing houses"
  >
    view cell(row, field) {
      match field {
        "name" => <HouseName house={row.position} name={row.name}/>
        "ground" => "{words.meters(row.ground)}"
        "level" => <FloodLevel
          level={row.level}
          without_walls={row.without_walls}
          warning={row.warning}
        />
        else => <SpillPoint way_in={row.way_in} wall={row.wall}/>
      }
    }
  </data_table.Table>
}

view HouseName(house: Size, name: Str) {
  live is_wet = tide.reached.has(house)

  <button
    class="plain row-link"
    aria-current={desk.watched == house}
    on.click={desk.select(:house(house))}
  >
    <span class="house-icon" class.wet={@is_wet}></span>
    {name}
  </button>
  if @is_wet { <span class="sr-only">" (reached)"</span> }
}

view FloodLevel(level: Int, without_walls: Int?, warning: Int?) {
  <b>{words.meters(level)}</b>
  if without_walls is some(sooner) {
    <div class="aside">"without walls " <span>{words.meters(sooner)}</span></div>
  }
  if warning is some(sooner) {
    <div class="may-flood">
      <span><Icon name={icons.triangle_alert}/>" may flood"</span>
      " "
      <span>"at {words.meters(sooner)}"</span>
    </div>
  }
}

view SpillPoint(way_in: Str, wall: Text?) {
  <span class.gap-name={way_in != "Doorstep"}>{way_in}</span>
  if wall is some(name) { <div class="aside wall-name">"on {name}"</div> }
}

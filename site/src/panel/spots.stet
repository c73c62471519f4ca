// The table of measured spots, with the flagged ones first.
import fields
import extra/data_table
import ../desk
import ../entries
import ../words

data SpotRow { position: Int, height: Int, east: Int, north: Int, agrees: Bool }
SpotRow is fields.Fields

const columns: List<data_table.Column> = [
  data_table.column("height", "Height", numeric: true),
  data_table.column("east", "East", numeric: true),
  data_table.column("north", "North", numeric: true),
  data_table.column("agrees", "Check"),
]

fn row_for(position: Size) -> SpotRow {
  spot = desk.survey.spots[position]
  SpotRow {
    position,
    height: spot.height,
    east: spot.at.x,
    north: -spot.at.y,
    agrees: not desk.outlook.is_flagged(position),
  }
}

pub view SpotTable() {
  live rows = List.filled_by(desk.survey.spots.size, position => row_for(position))
  live table = data_table.table(
    @rows,
    row => "{row.position}",
    columns,
    default_sort: "agrees",
    is_paged: false,
  )

  <data_table.Table
    table={@table}
    label="Spots"
    empty="There are no spots yet. Choose Add spot above the map, and click where you measured."
    cards={false}
    class="listing spots"
  >
    view cell(row, field) { <Cell position={row.position} field={field}/> }
  </data_table.Table>
}

view Cell(position: Size, field: Str) {
  spot = desk.survey.spots.get(position) else return

  match field {
    "height" => <button
      class="plain row-link"
      aria-current={desk.selected == :spot(position)}
      on.click={desk.select(:spot(position))}
    >
      {words.meters(spot.height)}
    </button>
    "east" => "{entries.east(spot.at)}"
    "north" => "{entries.north(spot.at)}"
    else => if desk.outlook.conflicts[position].first() is some(border) {
      <b class="flagged">
        if border.side == :uphill { "Too low here" } else { "Too high here" }
      </b>
    } else {
      "Agrees"
    }
  }
}

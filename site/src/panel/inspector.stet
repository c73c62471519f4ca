// The fields of whatever is selected, or else a word on what to do next.
import icons { Icon }
import ../commands
import ../desk
import ../edits
import ../entries
import ../rules/items { Item }
import ../rules/sheet { Height, Point }
import ../rules/sites
import ../rules/walls { Corner }
import ../text_field { TextField }
import ../tools
import ../walling
import ../words

pub view Inspector() {
  <section class="inspector" aria-label="Selection" tabindex="-1">
    match desk.selected {
      some(:line(line)) => <LineFields key={line} line={line}/>
      some(:spot(spot)) => <SpotFields key={spot} position={spot}/>
      some(:house(house)) => <HouseFields key={house} position={house}/>
      some(:wall(wall)) => <WallFields key={wall} position={wall} corner={none}/>
      some(:corner(wall, corner)) => <WallFields key={wall} position={wall} corner={corner}/>
      none if walling.lone_corner is some(corner) => <LoneCornerFields corner={corner}/>
      none => <Advice/>
    }
    if walling.is_drawing {
      <p class="unfinished">
        "Add the next corner, or the last one again to finish."
        <button class="small" on.click={walling.finish()}>"Finish wall"</button>
      </p>
    }
  </section>
}

view Advice() {
  live flags = desk.outlook.flag_count()

  if tools.current != :drag {
    <p>{tools.current.advice}</p>
  } else if @flags > 0 {
    <h2 class="flagged">
      <Icon name={icons.flag}/>
      "{@flags.with_noun("spot is", "spots are")} on the wrong side of a contour"
    </h2>
    <p>
      "Drag a line past each red flag to agree with the measured height, and watch what that does to the houses."
    </p>
  } else if desk.survey.spots.is_empty() {
    <h2>"Start your survey"</h2>
    <p>
      "Add measured spots and houses with the tools above the map, and draw contours among them."
    </p>
  } else {
    <h2 class="agreed"><Icon name={icons.circle_check}/>"The contours agree with every spot"</h2>
    <p>"Raise the sea to see where it gets in, or drag a line to close a gap."</p>
  }
}

view LineFields(line: Size) {
  contour = desk.survey.contours.lines.get(line) else return

  <div class="fields">
    <HeightField
      label="Contour height (m)"
      height={contour.height}
      on.enter={edits.set_height(:line(line), value)}
    />
    <RemoveButton noun="contour" item={:line(line)}/>
  </div>
  <p>
    if desk.outlook.zones.falls_beyond(line) {
      "The ground falls away on the side with the ticks."
    } else {
      "The ground rises on the side away from the sea."
    }
  </p>
}

view SpotFields(position: Size) {
  spot = desk.survey.spots.get(position) else return
  cell = desk.outlook.zones.cell_for(spot.at)
  ground = desk.outlook.flood.ground[cell]

  <div class="fields">
    <HeightField
      label="Spot height (m)"
      height={spot.height}
      on.enter={edits.set_height(:spot(position), value)}
    />
    <PlaceFields at={spot.at} on.enter={edits.set_place(:spot(position), value.0, value.1)}/>
    <RemoveButton noun="spot" item={:spot(position)}/>
  </div>
  if desk.outlook.conflicts[position].first() is some(border) {
    <p class="flagged">"It's {words.conflict(border)}, so the ground leaves it out."</p>
  } else if ground == spot.height {
    <p>"It agrees with the contours, and helps to shape the ground."</p>
  } else if desk.outlook.zones.has_in_one_zone(spot.at, cell) {
    <p>
      "It agrees with the contours, but a lower spot shares its cell. Only that one counts, so the cell is at {words.meters(ground)}."
    </p>
  } else {
    <p>
      "It agrees with the contours, but its cell is at {words.meters(ground)}, since a line shares that cell."
    </p>
  }
}

view HouseFields(position: Size) {
  house = desk.survey.houses.get(position) else return

  <div class="fields">
    <label class="main">
      "Name"
      <TextField
        id="main-field"
        maxlength="40"
        text={house.name}
        on.enter={edits.rename(:house(position), value)}
      />
    </label>
    <PlaceFields at={house.at} on.enter={edits.set_place(:house(position), value.0, value.1)}/>
    <RemoveButton noun="house" item={:house(position)}/>
  </div>
  if sites.can_reach(house.at, desk.outlook.fates[position].cell, desk.survey.walls) {
    <p>"Drag it on the map to try another site."</p>
  } else {
    <p class="flagged">
      "It can't reach a cell without meeting a wall, so it keeps its usual one."
    </p>
  }
}

// It has the fields of a corner too, if one is selected.
view WallFields(position: Size, corner: Size?) {
  wall = desk.survey.walls.get(position) else return
  is_level = wall.corners.all(it => it.height == wall.corners[0].height)

  <div class="fields">
    <label class="main">
      "Wall name"
      <TextField
        id={if corner is none { "main-field" } else { "wall-name" }}
        maxlength="40"
        text={wall.name}
        on.enter={edits.rename(:wall(position), value)}
      />
    </label>
    <label class="main">
      "All corners (m)"
      <TextField
        placeholder="Varies"
        text={if is_level { entries.height(wall.corners[0].height) } else { "" }}
        on.enter={edits.set_height(:wall(position), value)}
      />
    </label>
    <label>
      "Corner"
      <select
        value={corner.map(it => Int(it)) else -1}
        on.change={desk.select(if value < 0 { :wall(position) } else { :corner(position, value) })}
      >
        <option value="-1">"None"</option>
        for i in 0..wall.corners.size { <option value={i}>"{i + 1}"</option> }
      </select>
    </label>
    <RemoveButton noun="wall" item={:wall(position)}/>
  </div>
  if corner is some(index) {
    <CornerFields key={index} wall={position} position={index}/>
  } else {
    <p>
      "Its lowest crest is {words.meters(wall.lowest_crest())}. Choose a corner to change just that one."
    </p>
  }
}

view CornerFields(wall: Size, position: Size) {
  corner = desk.survey.walls.get(wall)?.corners.get(position) else return

  <div class="fields">
    <HeightField
      label="Crest (m)"
      height={corner.height}
      on.enter={edits.set_height(:corner(wall, position), value)}
    />
    <PlaceFields
      at={corner.at}
      on.enter={edits.set_place(:corner(wall, position), value.0, value.1)}
    />
    <button
      class="ghost icon"
      aria-label="Insert a corner"
      data-tip="Insert a corner, halfway to the next"
      on.click={edits.insert_corner(wall, position)}
    >
      <Icon name={icons.plus}/>
    </button>
    <RemoveButton noun="corner" item={:corner(wall, position)}/>
  </div>
}

view LoneCornerFields(corner: Corner) {
  <div class="fields">
    <HeightField
      label="Crest (m)"
      height={corner.height}
      on.enter={walling.set_lone_height(value)}
    />
    <PlaceFields at={corner.at} on.enter={walling.set_lone_place(value.0, value.1)}/>
  </div>
}

view HeightField(label: Str, height: Height, on.enter: Text) {
  <label class="main">
    {label}
    <TextField id="main-field" text={entries.height(height)} on.enter={on.enter(value)}/>
  </label>
}

view PlaceFields(at: Point, on.enter: (Text, Text)) {
  live east = entries.east(at)
  live north = entries.north(at)

  <label>
    "East (m)"
    <TextField inputmode="decimal" text={@east} on.enter={on.enter((value, @north))}/>
  </label>
  <label>
    "North (m)"
    <TextField inputmode="decimal" text={@north} on.enter={on.enter((@east, value))}/>
  </label>
}

view RemoveButton(noun: Str, item: Item) {
  <button
    class="ghost icon"
    aria-label="Remove this {noun}"
    data-tip="Remove this {noun}"
    on.click={
      desk.select(item)
      commands.run(:remove)
    }
  >
    <Icon name={icons.trash_2}/>
  </button>
}

# Contours and Creeping Water

Drag contour lines among surveyed heights, and see which low gap lets a rising sea reach each house, and at what level. It's a web page with no server, written in Stet. Stet's pages are experimental, and this one has been tried only in Chromium.

    stet run --watch    # serves it at http://127.0.0.1:8080, with Node 22.15 or later
    stet test           # the page tests need Chromium
    stet prove
    stet release        # writes the site to site/dist

## Using it

It opens on Saltby, a made-up village where three measured spots disagree with the map.

- **Drag a line** past each red flag. It bends round the point that you hold, and pushes along any lines in its way. One of the flags turns out to be a breach in the dunes.
- **Raise the sea,** with the button or the slider. Hatched ground is below the sea but cut off from it.
- **Choose a house** to see its flood level, its spill point, and a section along the water's way to it.
- **Heed "may flood at".** It's a lower level at which the contours let the water in, by a way that's too narrow for the grid.
- **Draw a wall** corner by corner, and give the last one again to finish. The table names the wall that sets a house's level, and gives its level without walls. In Herring Haven, under New, raising one low stretch of quay saves five houses.
- **Survey your own coast.** Draw contours, add spots and houses, or open a CSV with the columns `east`, `north` and `height`, in meters from the bottom left corner. Rows that name a `wall` in a fourth column are that wall's corners. Rows of one name always join, so separate walls need separate names. One bad row refuses the whole file, and a row with more fields than the header is bad.
- **Measure again,** and open the new CSV. Its spots replace those at the same places, and its walls those of the same names.

The survey is kept in the browser, and is the same in every tab. The last 200 changes can be undone, until the page is reloaded or another tab makes one. Save downloads the survey, or the houses' levels as CSV. New and Open ask before they erase work that may not be in a file, whether that's a whole survey or what a CSV replaces. Every tool works by the keyboard too, with a cursor that the arrows move while the map has the focus. The view follows it. Press `?` for the keys.

It models still water over interpolated ground, with no waves, rain, drains or seepage, and it can miss a bank that's narrower than a cell (4 m), or a gap that's narrower than a cell's diagonal (about 6 m). If the contours show that such a gap floods a house's cell sooner, the house gets a warning. A gap that no contour shows can still be missed. Don't use it to judge real flood risk.

Walls bring three more limits. The grid can miss a wall that's under 6 m long, such as a gate that's surveyed as a wall of its own, so houses may flood sooner than shown. A caution above the houses names each such wall. Survey a gate as low corners of the wall that it's in. With no caution, a narrow opening that isn't surveyed as low corners can be missed, such as one that's left between the ends of two walls. So can a narrow cut that matters only once a wall closes a lower gap, since warnings take no account of walls.

## The rules that it keeps

A *zone* is an area between contours, and its *borders* are the lines around it. A *cell* is a 4 m square of ground, and up to four are *close by* any place. A *crossing* is where a wall meets the straight line between the middles of two cells that are side by side.

| Rule | What's proved | What's only tested |
|-|-|-|
| Contours never cross | No point of one contour is a point of another, even of the same height, and none meets itself except to close a ring. This is checked on every drag, drawing and opened file, and the proof is that the check is sound and can't be bypassed. | That the check refuses only lines that really meet. |
| A drag never leaves a line on the other side of another | Each line keeps its height, its side of every other line, and which of its sides is uphill. This is checked on every move, which stops short if it fails. | That lines follow the pointer at all, how they bend and push, and that a drawn one follows its stroke. |
| Each place is in the right zone | A place's zone is on that place's side of every line, and its borders are just the lines with no other in between. No line cuts off the open sea. A straight walk that meets no line stays in its zone, and one due north or south that cuts a line once changes sides. Which side is uphill follows the settled rules below. | |
| A spot on the wrong side is flagged | A spot is flagged exactly when it's lower than a border that it's uphill of, or higher than one that it's downhill of. | |
| The ground agrees with the contours | No cell has a height that would be flagged if it were measured at the cell's middle. | The heights between the lines. |
| The ground agrees with the spots | A cell that has unflagged spots is exactly as high as the lowest. That leaves out a spot that has no cell close by in its own zone. | How a spot pulls the cells around, that only one lowest spot in a cell does, and that a flagged spot changes nothing. |
| A house stands on its own side of every line | Its ground is a height that wouldn't be flagged at its door, unless no cell close by is in its zone. | That there's such a cell beside a single line, and that the page warns when there's none. |
| A house stands on its own side of every wall | Its cell is the nearest of those close by that's in its zone, and whose middle it can reach without meeting a wall. If there's none, it keeps its usual cell, which may be across a wall. | That selecting it then says so. |
| No water passes a wall early | A wall holds at a crossing exactly while its crest there, and all its corners within 6 m, are at least a centimeter above the sea. No crossing is overlooked. | That 6 m is measured rightly, and that a wall that runs along the line between two cells is measured at both ends of that stretch. |
| A closed wall keeps its cells dry | No cell inside it floods below its lowest corner. If it crosses itself, that covers the parts that it goes round an odd number of times. | The other parts. |
| More wall never floods a cell sooner | On the same ground, no cell's level falls when walls are added or corners are raised. Walls change no cell's height and no flag. | |
| A short wall gets a caution | | That it names just the walls under 6 m, and that a straight gate between two higher walls is either seen or named. |
| Low ground floods only when it's connected to the sea | A cell is wet at a level exactly when some chain of cells, side by side, with none above that level and no wall holding between them, joins it to the bottom row. The water that's to be drawn has depth only in wet cells. | That the grid finds a gap of 6 m and a bank wider than 4 m, and the water's outline, which stops at a wall that holds. |
| Each house gets its level and spill point | Its level is the lowest at which its cell is wet. Its spill point is exactly that high, and is on the water's way: a cell, a crossing, or a low corner that counts for a crossing. A hollow has just one spill point, unless a wall as high as the water divides it. "Without walls" is given exactly when its cell would flood sooner with none, and is that level. | Rounding a crossing's place to 0.1 m, and the walls in the section. |
| A house is warned if the contours flood it sooner | Its warning is the lowest level at which the contours alone put its door under water, or let water spread to its cell, as the settled rules describe. It's given exactly when that's below the level that the house would have with no walls. So a narrow way in that matters only because of a wall gets no warning. The houses that may be reached are just the dry ones whose warning the sea has got to. | That the table, the story and the count show it. |
| Each house is given its own gap | A gap has just the sheltered houses that spill there, and is listed once, lowest first. No two gaps share a letter, and a house's letter is its own gap's. The report has one row for each house, in the order that they flood, with its own figures, letter, spill point, warning, wall and level without walls. | Turning figures into text and rows into CSV, and the letters on the map and in the table. |
| Raising the water never shortens the list of houses reached | Every house on the list stays on it at any higher level, and the list has just the houses whose cells are wet. | |
| A new measurement replaces the old one | At each place and under each name that's read from a CSV, the survey then has just the file's spots or walls, as often as it gives them. All else stays as it was, and in its order. Taking the file in again changes nothing. | That the order of the spots and walls changes no level, though it can settle which of two tied walls is named. The limits, Undo, and that a refused file changes nothing. |
| No measurement goes without a word | The counts of new and replacing spots and walls follow the rule under Measuring again. If an old spot or wall goes, at least one is counted as replacing or removed, unless an exact copy of it stays. | How many are counted as removed, and the notice's words. |
| Rows that are pasted twice build no wall | No wall that's read from a CSV comes back to a place before its last corner. | That other walls are taken in, and that the refusal names the wall and the place. |
| New and Open don't erase work unasked, CSVs included | Another survey or a CSV is taken in only if a check found that the survey has another copy, or there was a yes and a check found no change, or the CSV loses nothing. Opening a file changes the survey in no other way. What a CSV is said to lose is just the spots and walls that would go with no exact copy staying. | The two checks themselves. One passes a sample and what this tab last saved or opened, and the other covers the time that the question was open. That the losses are worked out for the survey that's open, the question's words, and Cancel. |

The rules about walls and water are proved for cells, and a house has its cell's figures. A new wall can give a house another cell, so the house may then flood sooner, though no cell does.

The proofs stop at the functions that work these out. They're about calls that return, and rely on Stet's libraries, some of whose claims are assumed. The one about New and Open also rests on Stet's experimental model of a page. That the page calls them with the survey that's open, what it draws, and how it reads a CSV's rows are only tested. The proofs about walks leave out the sheet's right edge, where there's never a spot, a house or a cell's middle.

Page tests read back the tables, the water, the flags, the section and the files, many of them on coasts whose figures were worked out by hand. The ground and the flags are also checked against the real heights of made-up islands. They and the warnings are checked against a plain model of generated maps, and the flood against one of generated walls.

## Settled rules

- The sheet is 600 by 400 m, in cells of 4 m. Heights are whole centimeters, from −5 to 50 m. A survey can have 500 spots, 500 houses, and 150 contours of 20,000 points in all. At those limits the page takes about 3 s to load, and 1 to 2 s to follow each move of a drag. With 30 contours a move takes about 0.1 s. Walls at their limits add about 0.06 s to that, or up to 1 s if every piece runs right across the sheet.
- The sea comes in only from the bottom edge, whose last 10 m are kept clear. The other edges are closed. A contour is a ring, or runs between those other edges.
- Coming from the sea, the ground rises toward a higher line and falls toward a lower one, and turns back for a second line of the same height. If a 2 m hill and a 4 m hill share a zone, the ground between them stays under 2 m, so the second gets a cliff.
- Uphill sides are always worked out from the heights in that way, and the map is taken as complete. So a −2 m ring in the open sea is a shoal and never a hole, and one 1 m mound between a 0 m and a 5 m line holds that whole slope under 1 m.
- Contours have no fixed interval. A 9 m spot inside a 2 m ring with no other line in it isn't flagged, even on a map that has 3 m lines elsewhere.
- A spot at a line's own height may be on either side. One that's exactly on a line counts as just south of it, or just east if the line runs north and south.
- A flagged spot is left out of the ground. One that agrees gives its cell its height, and pulls the cells around toward that. Where several give their height to one cell, only the lowest counts, there and all around, and equally low ones count once. The others stay unflagged, and selecting a higher one says that a lower spot shares its cell.
- A cell has one height, and the contours come first. A spot's or a house's cell is the one that it's in, unless that one's middle is in another zone. Then it's the nearest of the four around that's in its own. Where lines are so close that there's none, a spot has no say in its cell and a house takes its height from across a line. Selecting either says so.
- With no spot to go by, a hilltop or a hollow levels off within half a meter of its rim.
- Water arrives when it's level with the ground, and doesn't pass between corners. A house has its cell's height. If no wall or higher ground shelters it, its spill point is its doorstep.
- A zone is surely under water at a level if it, the open sea and every zone in between are each downhill of a border that's no higher. Zones that hold no cell count too. If water that started in such zones' cells would spread to a house's cell below its flood level, the house may flood at the lowest such level.
- That warning is in the table, the story and the report, and a dry house counts as one that may be reached once the sea is that high. It changes no flood level, spill point, gap, water on the map or list of houses reached. It also goes by the zone at the door, so a house in the narrow gap itself, whose cell is up on the bank, may flood as soon as that zone is surely under water.
- On the map and in the section, rising water creeps in over a moment. The figures never lag.
- A tiny ring may fail to push a line, and then stops short of it. What's checked is where the lines end up, and not the way that they took.
- Adding a spot, a house or a contour, finishing a wall and inserting a corner each ready a field to be typed over, whether by mouse, finger or keys.
- What's typed in a field counts once it's entered or the focus leaves. Escape or a reload drops it, in every field. Escape also calls off a drag, ends a wall or deselects, as it does anywhere else.
- The browser's copy needn't outlast a crash, which can lose its last minute. Save is the lasting copy.
- The report starts with a byte-order mark, and puts a `'` before a name that a spreadsheet would take for a date, a number or a formula.
- A spot can be dragged only with its own tool, so that a slip can't move a measurement.
- A ring has to enclose something. A file with one that doesn't is refused, and a survey that the browser kept from before that rule loses just that ring.
- Streets are only a backdrop. They come with the samples, and can't be drawn.

### Walls

- A wall has a name and two or more corners, each with a place and a crest height that are limited like a spot's. Successive corners can't share a place. The crest runs evenly between them. A wall has no thickness, may close or cross anything, and changes no cell's height or flag. A survey can have 50 walls, with 1,000 corners in all.
- Wherever a wall crosses or touches the straight line between the middles of two side-by-side cells, water passes only once it's level with the crest there, rounded down to a centimeter. That wall's lowest corner within 6 m counts instead, if it's lower. A wall that runs along such a line is measured at both ends of the stretch that they share.
- So every cell inside a closed wall stays dry until the sea reaches its lowest corner, and adding or raising a wall never floods any cell sooner.
- A house's cell is the nearest of the four around, in its zone, whose middle it can reach without meeting a wall. If there's none, it has the cell that it would have with no walls, and selecting it says so.
- If a wall sets a house's level, the spill point is that crossing or low corner, and is lettered like any gap. If a wall and the ground beside it would let the water in to a hollow at the same level, the wall is named.
- Where a house's cell would flood sooner with no walls, that level is given too, as "without walls".
- "May flood at" is worked out for the house's cell and its door as if no wall held the water back, so it's always below the level without walls. Where a wall gives a house another cell, the warning is for that cell, like its other figures.
- The caution about short walls goes by length alone, which is that of all a wall's pieces together. It shows while any wall is under 6 m, even one that the grid sees or that shelters nothing. It changes no figure, and isn't in the report.
- A corner that's put on a spot takes its place and height. Others start at the previous corner's height, or 1 m above the ground if first. One that's put on another corner takes its place, so that walls join. With Draw wall, a click or a tap on a corner begins a wall there or carries one on, and it's Drag that selects a corner.
- An inserted corner starts on the crest, halfway along its piece, so that inserting one doesn't raise the wall.
- Each corner that's drawn is a step to undo, and the first is kept only once there's a second. The last corner again, the first one, Finish wall, Escape or another tool ends the wall.
- Corners drag only with Draw wall. One that's dropped on a spot takes its place and height, and one that's dropped on another wall's corner takes its place and keeps its own height. If several are in reach, the nearest counts, and a spot wins a tie. A closed wall's two ends drag together, but are typed separately. An edit that would break a wall's rules is refused, with the reason.
- A wall's label is on its lowest stretch. The section draws it as high as it counts where the water crosses. The sea's scale reaches over every wall, and the pointer's readout is for its own side of one.
- In a CSV, rows with the same name in a `wall` column are one wall's corners, in file order. They always join, even with other rows in between. A wall that breaks a rule refuses the whole file.
- In a CSV, only a wall's last corner may repeat a place that the same wall has had, to 0.1 m. Any other repeat refuses the whole file, and the page names the wall and the place. Drawn walls and saved surveys may repeat places.

### Measuring again

- A CSV's wall replaces every wall that has exactly its name, whatever their corners. Capitals count, and the spaces around a name in the file don't.
- Its spots at a place replace all of the survey's spots at exactly that place, to 0.1 m. Several rows at one place are all kept, even if they're alike.
- Corners never replace spots, nor spots corners. Contours, houses, and the spots and walls that the file doesn't replace stay as they were.
- A replacement takes an old one's turn in the survey's list, and the file's other spots and walls are added at the end. The figures are those of a survey that only ever had the new measurements, and opening the file again changes nothing.
- The page asks first if a spot or a wall would go with no exact copy staying, unless the survey is a sample or is as this tab last saved or opened it. The question names those walls and counts those spots, and Cancel changes nothing. A file that's refused gets no question.
- If the survey changes while that question is open, a yes takes nothing in, and the page says so. The same goes for the question that New and Open ask about a whole survey.
- The limits apply to the result, so a full survey can be measured again. It's one step to undo, and a refused file changes nothing.
- The notice counts the file's spots and walls. One that the survey has just as it's given isn't counted. Any other is replacing if the survey has its place or its name, and new if not. If there's nothing to count, it says that the file has no new measurements.
- If the survey has both an old Town Quay and the file's, the old one goes, and the file's counts as neither new nor replacing. The notice then says "Removed 1 outdated wall", and likewise for spots.
- A file that changes the survey clears the selection, and one that changes its walls ends the wall that's being drawn.

## The code

| In site/src | |
|-|-|
| rules/ | The rules and their proofs, with no vars or views. Start at outlook.stet, which runs zones, ground, flood and leaks in turn. Zones rest on nesting, and that on sides. Walls get to the flood by way of crossings and barriers, and holding.stet has the rules that they keep. measuring.stet takes a CSV's spots and walls into a survey. |
| rules/proofs/ | The longer proofs. Those about sides read in the order depths, walks, columns. |
| desk, tide, hand, walling, viewport | The state: the survey and its history, the sea, the pointer, the wall that's being drawn, and the zoom |
| edits, nudging, commands, files | What the fields, keys and menus do |
| map/, panel/, the bars and help | The views. Each text field is a text_field, which knows about Escape. |

It uses Stet's look, icons, data_table, undo, gestures, tabs, menus, dialog, toasts, tooltips, shortcuts and the file button from uploads. From extra/zoomable it takes the zoom rules and the buttons but not the frame, which would take the drags and arrow keys that bend lines, and would enlarge the labels with the map. It leaves extra/panes, since the map keeps its shape and takes its size from the window.

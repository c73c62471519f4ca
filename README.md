# Contours and Creeping Water

This page shows at what level a rising sea reaches each house on a stretch of coast, and which low gap lets it in. It's for a coastal surveyor, who knows that a low yard can stay dry until the water tops a ridge several streets away. She drags contour lines to agree with the heights that she has measured, adds the sea walls, and reads off each house's flood level and its spill point, which is the place where the water comes over.

It's only a sketch of the ground, so don't use it to judge real flood risk. It runs in the browser with no server, and is written in Stet.

## A first run

1. Run this from the project's top folder, with Node 22.15 or later, and go to http://127.0.0.1:8080.

       stet run --watch

2. The page opens on Saltby, a made-up village. If you've worked in it before, choose Saltby under New.
3. Save these rows as `marsh.csv`, choose Open, and pick that file. Places are in meters east and north of the map's bottom left corner, and heights are in meters above today's sea. The first row measures a spot in the dunes again, and the other three are the corners of a new wall.

   ```csv
   east,north,height,wall
   186,106,2.10,
   340,160,2.00,Marsh Bank
   354,204,1.60,Marsh Bank
   370,260,2.00,Marsh Bank
   ```

4. The page says "Replaced 1 spot. Added 1 new wall." Choose Mill Cottage in the table of houses, and it tells you:

   > Mill Cottage stands at 0.41 m, but stays dry until the sea reaches 1.60 m and spills over gap A, on Marsh Bank at 354.0 m east and 204.0 m north, 260 m away. Without walls it would flood at 1.55 m.

So the cottage floods at 1.60 m, and its spill point is the wall's low corner. A test in site/src/app.tests holds these figures.

## What else you can do

- **Drag a line** past each red flag, which marks a spot that disagrees with the map. The line bends round the point that you hold, and pushes along any others in its way. In Saltby as it opens, one of the three flags turns out to be a breach in the dunes.
- **Raise the sea,** with the button or the slider. Hatched ground is below the sea but cut off from it.
- **Choose a house** to see a section along the water's way to it. If it says "may flood at", the contours let the water in at that lower level, by a way that's too narrow for the grid.
- **Draw a wall** corner by corner. In Herring Haven, under New, raising one low stretch of quay saves five houses.
- **Survey your own coast** from the blank sheet under New, by drawing contours and adding spots and houses.
- **Save** the survey, or a report of the houses' levels as CSV.
- **Work by the keyboard.** Every tool can be used with a cursor, which the arrows move while the map has the focus, and which the view follows. Press `?` for the keys.

## What's proved and what's only tested

The compiler proves these things for every survey:

- Contours never cross. That's checked on every change, and the proof is that the check is sound and can't be bypassed.
- A spot is flagged exactly when it's on the wrong side of a contour.
- Ground floods exactly when the sea has a way to it over the grid, with no higher ground or wall in between. A house's level is the lowest at which that happens to its square of the grid, and its spill point is on that way.
- Raising the sea never shortens the list of houses reached.
- New measurements replace the old ones of the same things, and leave the rest alone.

The rest of what you see is only tested. That includes the ground's height between the lines, how a line bends, how a CSV's rows are read, what the tools do, and all that the page draws and says. Nothing proves that the grid matches the real coast, and the known limits say where it may not. [The rules that it keeps](#the-rules-that-it-keeps) has the whole account.

## Known limits

**A house can look safer than it is.**

- The page models still water over interpolated ground, with no waves, rain, drains or seepage.
- The grid can miss a bank that's narrower than one of its 4 m cells, or a gap that's narrower than a cell's diagonal, which is about 6 m. Such a gap gets a warning only if the contours show it.
- The grid can miss a wall that's under 6 m long, such as a gate that's a wall of its own, so survey a gate as low corners of the wall that it's in. A caution above the houses names each wall whose pieces together are that short, even one that the grid sees or that shelters nothing. It changes no figure, and isn't in the report.
- A narrow opening that isn't surveyed as low corners, such as one that's left between the ends of two walls, can be missed with no caution.
- Warnings take no account of walls, so there's none for a narrow cut that matters only once a wall closes a lower gap.
- A house that's squeezed between a line and the sea's side of a wall can be given that wall's shelter. Selecting it says so, but the table and the report don't.
- A new spot whose height is never typed, or is refused, keeps the ground's height and can't be told from a measured one.

**A CSV can do something other than what was meant.**

- Two separate walls that are given one name are joined, which closes the opening between them, and only the map shows it.
- A wall column with any other heading, such as `wall name`, is ignored, and its corners become spots.
- A wall whose name was typed with a no-break or full-width space at an end is never replaced, so the CSV adds a second wall and the old one still holds the water back.
- A damaged CSV that still reads as good rows is taken in like any other, and can replace good measurements. It may be cut short, have a decimal comma that spills into a spare column, or have ditto marks (`"`) that swallow a row.
- A CSV can add or remove an exact copy of a spot or a wall while the page says that it has no new measurements.

**There are some rough edges.**

- In the report, a wall's name that looks like a date or a number, such as 3-4, gets no `'`, so a spreadsheet may misread it.
- A wall that has only its first corner isn't ended by a CSV, so the next click goes on from that corner.
- After Undo, or once the mouse moves off the selected line, the arrows bend it at its middle, and not where it was held.
- Opening the help drops a contour that's being drawn with the keys, and Undo can't bring that back.
- Each repeat of an arrow key that moves a line or a house is a step, so holding one for about 7 s can push everything earlier out of Undo.
- A tiny ring may fail to push a line, and then stops short of it. What's checked is where the lines end up, and not the way that they took.
- A crash can lose the last minute of the browser's copy. Save is the lasting copy.
- With as many spots, houses and contours as a survey can have, the page takes about 3 s to load, and 1 to 2 s to follow each move of a drag. With 30 contours a move takes about 0.1 s. Walls at their limits add about 0.06 s to that, or up to 1 s if every piece runs right across the sheet.
- Stet's pages are experimental, and this one has been tried only in Chromium.

## The rules that it keeps

A *zone* is an area between contours, and its *borders* are the lines around it. A *cell* is a 4 m square of ground, and up to four are *close by* any place. A *crossing* is where a wall meets the straight line between the middles of two cells that are side by side.

| Rule | What's proved | What's only tested |
|-|-|-|
| Contours never cross | No point of one contour is a point of another, even of the same height, and none meets itself except to close a ring. This is checked on every drag, drawing and opened file, and the proof is that the check is sound and can't be bypassed. | That the check refuses only lines that really meet. |
| A drag never leaves a line on the other side of another | Each line keeps its height, its side of every other line, and which of its sides is uphill. This is checked on every move, which stops short if it fails. | That lines follow the pointer at all, how they bend and push, and that a drawn one follows its stroke. |
| Each place is in the right zone | A place's zone is on that place's side of every line, and its borders are just the lines with no other in between. No line cuts off the open sea. A straight walk that meets no line stays in its zone, and one due north or south that cuts a line once changes sides. Which side is uphill follows the settled rules below. | |
| A spot on the wrong side is flagged | A spot is flagged exactly when it's lower than a border that it's uphill of, or higher than one that it's downhill of. | |
| The ground agrees with the contours | No cell has a height that would be flagged if it were measured at the cell's middle. | The heights between the lines. |
| The ground agrees with the spots | A cell that has unflagged spots is exactly as high as the lowest. That leaves out a spot that has no cell close by in its own zone. | How a spot pulls the cells around, that only one lowest spot in a cell does, and that a flagged spot changes nothing. |
| A house stands on its own side of every line | Its ground is a height that wouldn't be flagged at its door, unless no cell close by is in its zone. | That there's such a cell beside a single line, and that the page warns when there's none. |
| A house stands on its own side of every wall, if it can | Its cell is the nearest of those close by that's in its zone, and whose middle it can reach without meeting a wall. If there's none, it has the cell that it would have with no walls, which may be across a wall. | That selecting it then says so. |
| No water passes a wall early | A wall holds at a crossing exactly while its crest there, and all its corners within 6 m, are at least a centimeter above the sea. No crossing is overlooked. | That 6 m is measured rightly, and that a wall that runs along the line between two cells is measured at both ends of the stretch that they share. That the caution about short walls names the right ones, and that a straight gate between two higher walls is either seen or named. |
| A closed wall keeps its cells dry | No cell inside it floods below its lowest corner. If it crosses itself, that covers the parts that it goes round an odd number of times. | The other parts. |
| More wall never floods a cell sooner | On the same ground, no cell's level falls when walls are added or corners are raised. Walls change no cell's height and no flag. | |
| Low ground floods only when it's connected to the sea | A cell is wet at a level exactly when some chain of cells, side by side, with none above that level and no wall holding between them, joins it to the bottom row. The water that's to be drawn has depth only in wet cells. | That the grid finds a gap of 6 m and a bank wider than 4 m, and the water's outline, which stops at a wall that holds. |
| Each house gets its level and spill point | Its level is the lowest at which its cell is wet. Its spill point is exactly that high, and is on the water's way: a cell, a crossing, or a low corner that counts for a crossing. A hollow has just one spill point, unless a wall as high as the water divides it. "Without walls" is given exactly when its cell would flood sooner with none, and is that level. | Rounding a crossing's place to 0.1 m, and the walls in the section. |
| A house is warned if the contours flood it sooner | Its warning is the lowest level at which the contours alone put its door under water, or let water spread to its cell, as the settled rules describe. It's given exactly when that's below the level that the house would have with no walls. The houses that may be reached are just the dry ones whose warning the sea has got to. | That the table, the story and the count show it. |
| Each house is given its own gap | A gap has just the sheltered houses that spill there, and is listed once, lowest first. No two gaps share a letter, and a house's letter is its own gap's. The report has one row for each house, in the order that they flood, with its own figures, letter, spill point, warning, wall and level without walls. | Turning figures into text and rows into CSV, and the letters on the map and in the table. |
| Raising the water never shortens the list of houses reached | Every house on the list stays on it at any higher level, and the list has just the houses whose cells are wet. | |
| A new measurement replaces the old one | At each place and under each name that's read from a CSV, the survey then has just the CSV's spots or walls, as often as it gives them, even if they're alike. All else stays as it was, and in its order. Taking the CSV in again changes nothing. | That the order of the spots and walls changes no level, though it can settle which of two tied walls is named. The limits, Undo, and that a refused file changes nothing. |
| The notice counts what's replaced | The counts of new and replacing spots and walls follow the rule under Measuring again. If an old spot or wall goes, at least one is counted as replacing or removed, unless an exact copy of it stays. | How many are counted as removed, and the notice's words. |
| Rows that are pasted twice build no wall | No wall that's read from a CSV comes back to a place before its last corner, to 0.1 m. | That such a repeat refuses the whole file, naming the wall and the place, and that other walls are taken in. |
| Work isn't erased unasked | Another survey or a CSV is taken in only once the page has found that one of the three conditions under Erasing work holds, and opening a file changes the survey in no other way. What a CSV is said to lose is just the spots and walls that would go with no exact copy staying. | The checks that the survey has another copy, and that it hasn't changed since the question. That the losses are worked out for the survey that's open, the question's words, and Cancel. |
| A change leaves nothing selected that has gone | The selected item, the chosen house and the wall that's being drawn are known by their positions in the survey's lists. If those were in the lists before a change, any that are kept still are. | Which of them are kept, and that each is still the same thing. |

The rules about walls and water are proved for cells, and a house has its cell's figures. A new wall can give a house another cell, so the house may then flood sooner, though no cell does.

The proofs stop at the functions that work these out. They're about calls that return, and rely on Stet's libraries, some of whose claims are assumed. The one about erasing work also rests on Stet's experimental model of a page. That the page calls them with the survey that's open, what it draws, and how it reads a CSV's rows are only tested. The proofs about walks leave out the sheet's right edge, where there's never a spot, a house or a cell's middle.

Page tests read back the tables, the water, the flags, the section and the files, many of them on coasts whose figures were worked out by hand. The ground and the flags are also checked against the real heights of made-up islands. They and the warnings are checked against a plain model of generated maps, and the flood against one of generated walls.

## Settled rules

These fill in the rules that the table gives.

### The ground and the water

- The sheet is 600 by 400 m. Heights are whole centimeters, from −5 to 50 m. A survey can have 500 spots, 500 houses, 150 contours of 20,000 points in all, and 50 walls with 1,000 corners in all.
- The sea comes in only from the bottom edge, whose last 10 m are kept clear. The other edges are closed. A contour is a ring, or runs between those other edges.
- A ring has to enclose something. A file with one that doesn't is refused, and a survey that the browser kept from before that rule loses just that ring.
- Coming from the sea, the ground rises toward a higher line and falls toward a lower one, and turns back for a second line of the same height. If a 2 m hill and a 4 m hill share a zone, the ground between them stays under 2 m, so the second gets a cliff.
- Uphill sides are always worked out from the heights in that way, and the map is taken as complete. So a −2 m ring in the open sea is a shoal and never a hole, and one 1 m mound between a 0 m and a 5 m line holds that whole slope under 1 m.
- Contours have no fixed interval. A 9 m spot inside a 2 m ring with no other line in it isn't flagged, even on a map that has 3 m lines elsewhere.
- A spot at a line's own height may be on either side. One that's exactly on a line counts as just south of it, or just east if the line runs north and south.
- A flagged spot is left out of the ground. One that agrees gives its cell its height, and pulls the cells around toward that. Where several give their height to one cell, only the lowest counts, there and all around, and equally low ones count once. The others stay unflagged, and selecting a higher one says that a lower spot shares its cell.
- A cell has one height, and the contours come first. A spot's or a house's cell is the one that it's in, unless that one's middle is in another zone. Then it's the nearest of the four around that's in its own. Where lines are so close that there's none, a spot has no say in its cell and a house takes its height from across a line. Selecting either says so.
- With no spot to go by, a hilltop or a hollow levels off within half a meter of its rim.
- Water arrives when it's level with the ground, and doesn't pass between corners. A house has its cell's height. If no wall or higher ground shelters it, its spill point is its doorstep.
- A zone is surely under water at a level if it, the open sea and every zone in between are each downhill of a border that's no higher. Zones that hold no cell count too. If water that started in such zones' cells would spread to a house's cell below its flood level, the house may flood at the lowest such level.
- That warning is in the table, the story and the report, and a dry house counts as one that may be reached once the sea is that high. It changes no flood level, spill point, gap, water on the map or list of houses reached. It also goes by the zone at the door, so a house in the narrow gap itself, whose cell is up on the bank, may flood as soon as that zone is surely under water.
- On the map and in the section, rising water creeps in over a moment. The figures never lag.
- Streets are only a backdrop. They come with the samples, and can't be drawn.

### Editing

- Adding a spot, a house or a contour, finishing a wall and inserting a corner each ready a field to be typed over, whether by mouse, finger or keys.
- What's typed in a field counts once it's entered or the focus leaves. Escape or a reload drops it, in every field. Escape also calls off a drag, ends a wall or deselects, as it does anywhere else.
- A spot can be dragged only with its own tool, so that a slip can't move a measurement.
- The survey is kept in the browser, and is the same in every tab. The last 200 changes can be undone, until the page is reloaded or another tab makes one.

### Walls

- A wall has a name and two or more corners, each with a place and a crest height that are limited like a spot's. Successive corners can't share a place, though drawn walls and saved surveys may come back to one. The crest runs evenly between corners. A wall has no thickness, and may close or cross anything.
- Touching the line between two cells' middles counts as a crossing, and the crest there is rounded down to a centimeter.
- If a wall sets a house's level, the table names it, and its spill point is lettered like any gap. If a wall and the ground beside it would let the water in to a hollow at the same level, the wall is named.
- "May flood at" is worked out for the house's cell and its door as if no wall held the water back, so it's always below the level without walls. Where a wall gives a house another cell, the warning is for that cell, like its other figures.
- A corner that's put on a spot takes its place and height. Others start at the previous corner's height, or 1 m above the ground if first. One that's put on another corner takes its place, so that walls join. With Draw wall, a click or a tap on a corner begins a wall there or carries one on, and it's Drag that selects a corner.
- An inserted corner starts on the crest, halfway along its piece, so that inserting one doesn't raise the wall.
- Each corner that's drawn is a step to undo, and the first is kept only once there's a second. The last corner again, the first one, Finish wall, Escape or another tool ends the wall.
- Corners drag only with Draw wall. One that's dropped on a spot takes its place and height, and one that's dropped on another wall's corner takes its place and keeps its own height. If several are in reach, the nearest counts, and a spot wins a tie. A closed wall's two ends drag together, but are typed separately. An edit that would break a wall's rules is refused, with the reason.
- A wall's label is on its lowest stretch. The section draws it as high as it counts where the water crosses. The sea's scale reaches over every wall, and the pointer's readout is for its own side of one.

### Files

- A CSV of measurements has the columns `east`, `north` and `height`, and may have `wall`. Rows with the same name in that column are one wall's corners, in file order, and always join, even with other rows in between. The other rows are spots.
- One bad row, or one wall that breaks a rule, refuses the whole CSV. A row with more fields than the header is bad. A file that's refused changes nothing.
- The report starts with a byte-order mark. It puts a `'` before a house's name that a spreadsheet would take for a date, a number or a formula, and before a wall's name that it would take for a formula.

### Measuring again

- A CSV's wall replaces every wall that has exactly its name, whatever their corners. Capitals count, and the spaces around a name in the CSV don't.
- Its spots replace all those at exactly the same places, to 0.1 m. Corners never replace spots, nor spots corners.
- A replacement takes an old one's turn in the survey's list, and the CSV's other spots and walls are added at the end. The figures are those of a survey that only ever had the new measurements.
- The limits apply to the result, so a full survey can be measured again. It's one step to undo.
- The notice counts the CSV's spots and walls. One that the survey has just as it's given isn't counted. Any other is replacing if the survey has its place or its name, and new if not. If there's nothing to count, it says that the file has no new measurements.
- If the survey has both an old Town Quay and the CSV's, the old one goes, and the CSV's counts as neither new nor replacing. The notice then says "Removed 1 outdated wall", and likewise for spots.
- A CSV that changes the survey clears the selection. One that changes its walls also ends the wall that's being drawn, if that has two corners or more.

### Erasing work

- New and Open ask before they erase work that may not be in a file. They go ahead on any of three conditions:
  1. The survey has another copy, since it's a sample or is as this tab last saved or opened it.
  2. What's opened is a CSV that loses nothing, since no spot or wall would go without an exact copy staying.
  3. The answer is yes, and the survey didn't change while the question was open. If it did, nothing is taken in, and the page says so.
- For a CSV, the question names the walls that would go and counts the spots. Cancel changes nothing, and a file that's refused gets no question.

## The code

    stet test           # runs the tests, and those of the page need Chromium
    stet prove          # proves the claims
    stet release        # writes the site to site/dist

The program is in site/src. It has rules, which know nothing of the page, then the state that uses them, and then the views.

| To learn about | Read |
|-|-|
| Levels, spill points and warnings | Start at rules/outlook, which runs zones, ground, flood and leaks in turn. Zones rest on nesting, and that on sides. Walls get to the flood by way of crossings and barriers, and holding has the rules that they keep. |
| The longer proofs | They're in rules/proofs/. Those about sides read in the order depths, walks, columns. |
| The open survey | desk has it and its history. rules/attention has the selection and the wall that's being drawn, and says what outlasts each kind of change. |
| Changing an item | rules/editing works out the new survey. edits reads what's typed, and makes the step or says why it can't. |
| The tools | tools says what each one picks, moves and adds, and rules/picking finds what's near a place. walling draws a wall, and sketching a contour. |
| The pointer and the keys | hand follows the pointer, nudging the keys on the map, and commands the shortcuts. |
| Files | files opens, asks and saves. documents/ has a module for each format, and rules/measuring takes a CSV's measurements into a survey. |
| What's shown | The views are map/, panel/, the bars and help. tide has the sea's level, and viewport the zoom. Each text field is a text_field, which knows about Escape. |

A module's tests are beside it. Opening a CSV on the page is tested in remeasuring.tests, refusals.tests and asking.tests, and the fields in typing.tests. The page tests share the helpers in testing/, and their coasts are banks, marshes and cuts in rules/. They give places as east and north, but the points that they read back from a drawing count down from the top.

It uses Stet's look, icons, data_table, undo, gestures, tabs, menus, dialog, toasts, tooltips, shortcuts and the file button from uploads. From extra/zoomable it takes the zoom rules and the buttons but not the frame, which would take the drags and arrow keys that bend lines, and would enlarge the labels with the map. It leaves extra/panes, since the map keeps its shape and takes its size from the window.

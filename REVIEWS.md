# Reviews

## 2027-01-09, at f3cda96

I read the code and its claims, and drove the page through throwaway tests, many of them in Chromium. I tried 22 odd CSVs (other separators and line endings, stray quotes, cut short, given twice), odd names, half-typed fields, two tabs, Undo after replacing a survey, and a survey at about every limit. I also ran 960 random drags, 12,000 random strokes, and random surveys with their spots and walls in reverse order, and looked at the table at 1400 and 390 px. I found no panic, and no case that breaks a claim.

Places are (east, north) in meters. "The slumped quay" is the file in case 1 of TICKET.md, whose nine rows give Town Quay a low corner of 0.90 m.

### Bugs, worst first

1. **A wall whose name ends in a no-break space is never replaced, so its houses keep their old level.**
   - Input: in Herring Haven, select Town Quay and enter its name as `Town Quay` followed by U+00A0, as when it's pasted from a web page. Open the slumped quay with just that name, U+00A0 included, in every row. A full-width space (U+3000) does the same.
   - Right: the old wall goes, and Chandlery floods at 0.90 m, as it does when the space is an ordinary one. The ticket says that a wall "replaces every wall in the survey that has exactly its name".
   - Seen: "Added 1 new wall." There are two walls that read Town Quay, and Chandlery still floods at 1.30 m.

2. **Escape doesn't always drop what's typed, so a canceled crest is saved.**
   - Input: in Saltby, choose Draw wall and click (200, 230) and (240, 230). Crest shows 1.41. Type `7` over it, press Escape, and click Chapel in the table.
   - Right: the corner stays at 1.41 m. README.md says of what's typed in a field that "Escape or a reload drops it", and a spot's height is dropped in that way.
   - Seen: the wall ends, the field keeps the 7, and the corner is then saved at 7.00 m. Likewise, type `Oops` as the survey's name, press Escape and click Chapel, and the survey is renamed.

3. **The report doesn't keep a spreadsheet from taking a wall's name for a date or a number.**
   - Input: name a wall that sets a house's level `3-4`, `1/2`, `007` or `1.10`, and save the houses' levels as CSV.
   - Right: `'3-4` in the wall column. README.md says that the report "puts a `'` before a name that a spreadsheet would take for a date, a number or a formula".
   - Seen: the wall's name has no `'`, though a house of the same name in that row has one. A wall named `=1+1` does get one.

4. **A CSV that changes the walls doesn't end a wall that has only its first corner.** This one is minor.
   - Input: choose Draw wall, click once, open a CSV that adds a wall, and click somewhere else.
   - Right: that click starts afresh. README.md says that a file "that changes its walls ends the wall that's being drawn".
   - Seen: Finish wall still shows, and the click saves a wall from the earlier corner.

### For the owner to decide

These follow the rules as they're written, but could hurt a user. The first four make a house look safer than it is.

- **Rows of one name always join into one wall.** With the slumped quay's rows twice in one file, the last corner joins the first, which makes 542 m of wall across the harbor. The notice says "Replaced 1 wall.", and Chandlery floods at 2.40 m and not 0.90 m. Likewise, two walls of one name with a 40 m opening between them can't be measured again as they are: their own corners, in a CSV, close the opening, and a house behind goes from 0.64 m to 1.90 m. Only the map shows it.
- **A wall column with another heading is ignored.** Under `east,north,height,wall name`, the slumped quay gives "Added 9 new spots.", and Chandlery stays at 1.30 m.
- **A house on the sea's side of a wall can be given the wall's shelter.** On the coast of the ticket's case 6, with no other walls, put a 0.5 m line along north 99, a 1.90 m wall along north 101, and a house at (402, 100). It stands at 0.52 m, but floods at 1.90 m. Selecting it gives a caution, but the table and the report have none.
- **The two gaps that README.md names for walls give no warning.** A 3.8 m opening between two 1.90 m walls, from 298.1 to 301.9 east, is missed, so a house at 0.64 m floods at 1.90 m. A house behind a bank with a 2 m wide cut that's below 1 m, and a wider gap that a 2.50 m wall closes, floods at 2.50 m with no "may flood at".
- **A damaged CSV now costs old measurements.** The slumped quay, cut off after `200,96,2`, replaces the 14 corners with 2 and adds a spot. Under `east,north,height,note`, the decimal comma in `160,116,0,90` replaces a 0.45 m spot with 0.00 m. Ditto marks (`"`) as the notes of two rows in a row make the second vanish. Each gets an ordinary notice, nothing asks first, and Undo lasts only until a reload.
- **An exact copy comes or goes without a word.** On Saltby, a file with `350,202,1.56,` twice makes 19 spots, and one with it once then makes 18. Both say "That file has no new measurements." So does a file that removes one of two identical walls. No figure changes.

## 2027-01-09, at 1947993

The code hasn't changed since the review above, so I looked elsewhere, by driving the built page in Chromium with a mouse, touches and keys. I tried joining walls, pinching with each tool that adds things, the tide on every sample, odd and damaged survey files, full storage, going Back after another tab's change, tables of 300 houses, and a survey whose points are all in one contour. In 1,100 random steps nothing panicked, Undo and Redo went all the way each time, and a reload showed the same map and figures. The levels of 12,000 houses among random walls matched a model that I wrote from README.md.

"The marsh" has a 0 m line straight across at north 20, a 2 m line straight across at north 300, and the house Store at (402, 110), which stands at 0.64 m.

### Bugs, worst first

1. **After a tap adds a spot, the height that's typed is lost, and Enter adds a second, made-up spot.** It takes a touch screen with a keyboard, such as a laptop's.
   - Input: in Saltby, choose Add spot, tap (358, 230), type `1.10` and press Enter.
   - Right: there's one new spot, of 1.10 m, and Mill Cottage floods at 1.35 m, as it does after a click. The tool says "Click where you measured, and type the height."
   - Seen: the spot stays at 1.56 m, another of 0.86 m appears at (300, 200), and Mill Cottage still floods at 1.55 m. Both are saved, with no notice. Likewise, the name of a house that's added by a tap goes unheard, and a Backspace in it removes the house. A test in walling.tests expects a tap to leave the name's field without the focus, but doesn't go on to type.

2. **A mouse or a finger can't begin a wall on another wall's corner.** So the plain way to close an opening draws nothing.
   - Input: in Herring Haven, choose Draw wall. Click Town Quay's corners at (200, 96) and (404, 98), on each side of the harbor's mouth, and the second one again.
   - Right: a wall joins the two. README.md says that a corner "that's put on another corner takes its place, so that walls join", and the keyboard does begin a wall on a corner.
   - Seen: each click only selects a corner of Town Quay, and no wall is added. With a further click in between, the wall begins there, and its first piece is missing. A corner that's dropped 2 m from another wall's doesn't take its place either, though a new one would.

3. **After Undo, the arrows bend another part of the selected line.**
   - Input: in Saltby, click the 2 m line at (222, 284), just north of the 2.35 flag. Press Down twice, Ctrl+Z once, and Down four times.
   - Right: the line goes on bending where it was held, and the flag clears, as it does after five presses with no Undo.
   - Seen: the last four presses bend it at (373, 253), 150 m away. The flag stays, and The Forge goes from 1.54 m to 1.59 m. A grip that's placed with `[` or `]` is lost in the same way. So is a click's, if the mouse then moves off the line.

4. **Looking up the keys throws away a contour that's being drawn with them.** This one is minor.
   - Input: give the map the focus, press `c`, and add four corners with the arrows and Enter. Press `?` to see how to finish, and close the help.
   - Right: the corners are still there, as a wall's first corner is. README.md says "Press `?` for the keys", and the help is the only place that tells how to end the contour.
   - Seen: all four have gone, and Undo can't bring them back.

### For the owner to decide

These follow the rules as they're written, but could hurt a user. The first two can make a house look safer than it is.

- **A gate that's surveyed as a wall of its own can be missed, with no warning.** On the marsh, along north 100, put West at 1.90 m from 1 to 298 east, Gate at 0.70 m from 298 to 302, and East at 1.90 m from 302 to 599. The map shows "Gate · 0.70 m", but Store floods at 1.90 m. With the gate 0.1 m further west, or as corners of one long wall, it floods at 0.70 m. The help says to "survey a gate or a notch as low corners", and not that they have to be the same wall's.
- **A spot whose height is never given is kept as a measurement.** In Saltby, add a spot at (358, 230), and press Escape. It stays at the ground's 1.56 m, is listed as "Agrees", and can't be told from a measured one. The same goes for one whose height is refused, as `85cm` is.
- **Holding an arrow key can use up Undo.** Each repeat is a step, so 200 of them, or about 7 s at a usual rate, push out all that came before. That includes a survey that New replaced, of which the dialog says "Undo can bring it back, but only until this tab is closed or reloaded."

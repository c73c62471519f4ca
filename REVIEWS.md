# Reviews

## 2027-01-09, at f3cda96

I read the code and its claims, and drove the page through throwaway tests, many of them in Chromium. I tried 22 odd CSVs (other separators and line endings, stray quotes, cut short, given twice), odd names, half-typed fields, two tabs, Undo after replacing a survey, and a survey at about every limit. I also ran 960 random drags, 12,000 random strokes, and random surveys with their spots and walls in reverse order, and looked at the table at 1400 and 390 px. I found no panic, and no case that breaks a claim.

Places are (east, north) in meters. "The slumped quay" is the file in case 1 of TICKET.md, whose nine rows give Town Quay a low corner of 0.90 m.

### Bugs, worst first

1. **A wall whose name ends in a no-break space is never replaced, so its houses keep their old level.**
   - Input: in Herring Haven, select Town Quay and enter its name as `Town Quay` followed by U+00A0, as when it's pasted from a web page. Open the slumped quay with just that name, U+00A0 included, in every row. A full-width space (U+3000) does the same.
   - Right: the old wall goes, and Chandlery floods at 0.90 m, as it does when the space is an ordinary one. The ticket says that a wall "replaces every wall in the survey that has exactly its name".
   - Seen: "Added 1 new wall." There are two walls that read Town Quay, and Chandlery still floods at 1.30 m.

2. **Escape doesn't always drop what's typed, so a canceled crest is saved.**
   - Input: in Saltby, choose Draw wall and click (200, 230) and (240, 230). Crest shows 1.41. Type `7` over it, press Escape, and click Chapel in the table.
   - Right: the corner stays at 1.41 m. README.md says of what's typed in a field that "Escape or a reload drops it", and a spot's height is dropped in that way.
   - Seen: the wall ends, the field keeps the 7, and the corner is then saved at 7.00 m. Likewise, type `Oops` as the survey's name, press Escape and click Chapel, and the survey is renamed.

3. **The report doesn't keep a spreadsheet from taking a wall's name for a date or a number.**
   - Input: name a wall that sets a house's level `3-4`, `1/2`, `007` or `1.10`, and save the houses' levels as CSV.
   - Right: `'3-4` in the wall column. README.md says that the report "puts a `'` before a name that a spreadsheet would take for a date, a number or a formula".
   - Seen: the wall's name has no `'`, though a house of the same name in that row has one. A wall named `=1+1` does get one.

4. **A CSV that changes the walls doesn't end a wall that has only its first corner.** This one is minor.
   - Input: choose Draw wall, click once, open a CSV that adds a wall, and click somewhere else.
   - Right: that click starts afresh. README.md says that a file "that changes its walls ends the wall that's being drawn".
   - Seen: Finish wall still shows, and the click saves a wall from the earlier corner.

### For the owner to decide

These follow the rules as they're written, but could hurt a user. The first four make a house look safer than it is.

- **Rows of one name always join into one wall.** With the slumped quay's rows twice in one file, the last corner joins the first, which makes 542 m of wall across the harbor. The notice says "Replaced 1 wall.", and Chandlery floods at 2.40 m and not 0.90 m. Likewise, two walls of one name with a 40 m opening between them can't be measured again as they are: their own corners, in a CSV, close the opening, and a house behind goes from 0.64 m to 1.90 m. Only the map shows it.
- **A wall column with another heading is ignored.** Under `east,north,height,wall name`, the slumped quay gives "Added 9 new spots.", and Chandlery stays at 1.30 m.
- **A house on the sea's side of a wall can be given the wall's shelter.** On the coast of the ticket's case 6, with no other walls, put a 0.5 m line along north 99, a 1.90 m wall along north 101, and a house at (402, 100). It stands at 0.52 m, but floods at 1.90 m. Selecting it gives a caution, but the table and the report have none.
- **The two gaps that README.md names for walls give no warning.** A 3.8 m opening between two 1.90 m walls, from 298.1 to 301.9 east, is missed, so a house at 0.64 m floods at 1.90 m. A house behind a bank with a 2 m wide cut that's below 1 m, and a wider gap that a 2.50 m wall closes, floods at 2.50 m with no "may flood at".
- **A damaged CSV now costs old measurements.** The slumped quay, cut off after `200,96,2`, replaces the 14 corners with 2 and adds a spot. Under `east,north,height,note`, the decimal comma in `160,116,0,90` replaces a 0.45 m spot with 0.00 m. Ditto marks (`"`) as the notes of two rows in a row make the second vanish. Each gets an ordinary notice, nothing asks first, and Undo lasts only until a reload.
- **An exact copy comes or goes without a word.** On Saltby, a file with `350,202,1.56,` twice makes 19 spots, and one with it once then makes 18. Both say "That file has no new measurements." So does a file that removes one of two identical walls. No figure changes.

# Contours and Creeping Water

Drag contour lines among surveyed heights, and see which low gap lets a rising sea reach each house, and at what level. It's a web page with no server, written in Stet. Stet's pages are experimental, and this one has been tried only in Chromium.

    stet run --watch    # serves it at http://127.0.0.1:8080, with Node 22.15 or later
    stet test           # the page tests need Chromium
    stet prove
    stet release        # writes the site to site/dist

## Using it

It opens on Saltby, a made-up village where three measured spots disagree with the map.

- **Drag a line** past each red flag. It bends round the point that you hold, and pushes along any lines in its way. One of the flags turns out to be a breach in the dunes.
- **Raise the sea,** with the button or the slider. Hatched ground is below the sea but cut off from it.
- **Choose a house** to see its flood level, its spill point, and a section along the water's way to it.
- **Survey your own coast.** Draw contours, add spots and houses, or open a CSV with the columns `east`, `north` and `height`, in meters from the bottom left corner.

The survey is kept in the browser, and any change can be undone. Save downloads it, or the houses' levels as CSV. Press `?` for the keys.

It models still water over interpolated ground, with no waves, rain, drains or seepage, and it can miss a bank that's narrower than a cell. Don't use it to judge real flood risk.

## The rules that it keeps

| Rule | What's proved | What's only tested |
|-|-|-|
| Contours never cross | No point of one contour is a point of another, even of the same height. Every drag, drawing and opened file is checked, and the proof is that the check is sound and can't be bypassed. | That the check refuses only lines that really meet, and that it stops a line crossing itself. How lines bend and push. |
| A spot on the wrong side is flagged | A spot is flagged exactly when it's lower than a line that its zone is uphill of, or higher than one that it's downhill of. A zone is an area between contours. | Finding a point's zone, the lines that border it, and which side of each is uphill. |
| The ground agrees with the contours | No cell's height is on the wrong side of a line that borders the zone found for it. | The heights between the lines, and the spots' effect on them. |
| Low ground floods only when it's connected to the sea | On any ground grid, a cell is wet at a level exactly when some chain of cells, side by side and none above that level, joins it to the bottom row. | That the flood is run on the ground that was built. |
| Each house gets its level and spill point | Its level is the lowest at which its cell is wet. Its spill point is on such a chain, and is exactly that high. | Grouping houses by gap, and the gaps' letters. |
| Raising the water never shortens the list of houses reached | Every house on the list stays on it at any higher level, and the list has just the houses whose cells are wet. | |

The proofs are about calls that return, and say nothing of what's drawn. Page tests read back the tables, the water, the flags, the section and the files, many of them on a coast whose figures were worked out by hand. Another test traces the true contours of made-up islands, and checks the ground and the flags against their real heights.

## What the brief left open

- The sheet is 600 by 400 m, in cells of 4 m. Heights are whole centimeters, from −5 to 50 m. A survey can have 500 spots, 500 houses, and 150 contours of 20,000 points in all.
- The sea comes in only from the bottom edge, whose last 10 m are kept clear. The other edges are walls. A contour is a ring, or runs between those other edges.
- Coming from the sea, the ground rises toward a higher line and falls toward a lower one, and turns back for a second line of the same height. If a 2 m hill and a 4 m hill share a zone, the ground between them stays under 2 m, so the second gets a cliff.
- A spot at a line's own height may be on either side. A flagged spot is left out of the ground, and one that agrees pulls the ground to its height.
- With no spot to go by, a hilltop or a hollow levels off within half a meter of its rim.
- Water arrives when it's level with the ground, and doesn't pass between corners. A house has its cell's height. If no higher ground shelters it, its spill point is its doorstep.
- On the map and in the section, rising water creeps in over a moment. The figures never lag.
- A spot can be dragged only with its own tool, so that a slip can't move a measurement.
- Streets are only a backdrop. They come with the samples, and can't be drawn.

## The code

| In site/src | |
|-|-|
| rules/ | The rules and their proofs, with no vars or views. Start at outlook.stet, which runs zones, ground and flood in turn. |
| desk, tide, hand, viewport | The state: the survey and its history, the sea, the pointer, and the zoom |
| edits, nudging, commands, files | What the fields, keys and menus do |
| map/, panel/, the bars and help | The views |

It uses Stet's look, icons, data_table, undo, gestures, tabs, menus, dialog, toasts, tooltips, shortcuts and the file button from uploads. From extra/zoomable it takes the zoom rules and the buttons but not the frame, which would take the drags and arrow keys that bend lines, and would enlarge the labels with the map. It leaves extra/panes, since the map keeps its shape and takes its size from the window.

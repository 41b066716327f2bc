# Reviews

## 2027-01-07, after zoom levels (34c4a74)
**No bug found.** There are five gaps for the owner to decide, below.

I tried these, through a caller that isn't committed:
- The README's three programs, the ticket's cases 1 to 7, levels of 0 and -1, the smallest and largest float as a level, and huge zoom limits.
- 60,000 random scenes with a level, on phone and desktop screens, in map meters and in round numbers, against a checker of my own. It checked visibility, padding, the largest scale, rounding and the insets' centering. Each scene was compared with itself with no level, another number for the same levels, no gain or making room, each size of inset, and one more inset.
- 40,000 more, looking for space or a pan that would have given a dropped target an inset, and 30,000 exact fits built from a known scale.
- Times with and without a level, for up to 300,000 targets with many ties, and up to 300 panels. A level made little difference, and the slowest took 1.3 s. I didn't time the README's slowest scenes again.

### For the owner to decide
NOTES.md allows each of these, but a user could be hurt. The worst is first. Unless it says otherwise, the viewport is 800 by 600 and the limits are 0.001 and 20.

1. **An exact fit often loses a whole level.** On the README's web map, take the bounds that are on screen at level 13 around (260265, -6251310), and frame them. The answer is level 12. That happened to 4,017 of 5,000 such views, so an app that saves its bounds and restores them will usually zoom out. It also happened to 3,865 of 5,000 tiles, framed in 512 by 512 pixels. Whole numbers do it too: points at (100, 0) and (200, 0), with a panel over the left 200 pixels and a level of 6, get scale 3. Should a fit that misses a level by a rounding error get that level, as it would the least scale?
2. **A target is dropped though a small diagonal pan would give it an inset.** The least scale is 0.25, the level is 3, and insets are 200 by 150. Two targets of importance 1 go from (800, 300) to (1200, 800), and from (300, 200) to (1000, 800). They're framed at 0.75 with center (750, 500), and a point at (90000, 0) is dropped. With center (760, 470), its inset would fit at (592, 8). Making room shows it, but at 0.375. Rule 7 only promises a pan to one side, but a rounded view has space to move both ways. It's rare: 3 of my 40,000 scenes, and none without a level. Should the view also pan toward a corner?
3. **Rounding can cost an inset, or with making room, a second level.** The least scale is 0.25, insets are 200 by 150, and a panel covers the left 280 pixels. Three targets of importance 1 are at (300, 300), from (200, 600) to (1000, 1200), and from (600, 200) to (1100, 600). With no level they're framed at 0.578, and a point at (90000, 0) has an inset. With a level of 1, the scale is 0.5 and the point is dropped. With making room too, it has its inset, but the scale is 0.25. Was "more than half as close as it was" meant against the call without a level? It only holds for each view against its own scale before rounding.
4. **Rounding can undo a gain.** The targets are the ticket's town and a point at (1200, 25), and the gain is 10. With no level, or a level of 1, the scale is 8 and the point has an inset. With a level of 5, all are framed at 0.625, since 5 is only 8 times that. Should the gain be judged before rounding?
5. **A view can be between levels, and the answer doesn't say so.** This is the open question in NOTES.md. A target of 500 by 100, with a least scale of 1.1 and a level of 1, gets 1.6. A caller that looks up tiles by the scale has to test for that.

## 2027-01-07, a second look, mostly without levels (c9633b6)
**One bug found.** There are also four more gaps for the owner to decide.

I tried these, through a caller that isn't committed:
- 100,000 random scenes with no level, against a checker of my own, for the largest scale, missed insets, pans and strips, and what each inset takes. They had viewports away from the origin, floating panels, a fixed zoom, and only one side of an inset given.
- Each of those again with its panels reversed and doubled, its axes swapped, its screen moved, and its world in other units. Only two changed their scale or their drops by importance, both when the screen moved. One was a gain and one an inset with nothing to spare, as NOTES.md allows.
- Markers that fill a clear rectangle exactly, crowds with long labels, where an inset goes, and one scene with several gains.
- Times for 100,000 targets in a grid, a line, a ring, one spot and a bubble chart, with a huge limit of insets, and for a round screen of 2,160 panels. None took over 2 s. 5,000 scattered panels took 3.6 s.

Unless it says otherwise, the viewport is 800 by 600, the limits are 0.001 and 20, and the options are the defaults.

### Bug
**A marker that exactly fills its clear rectangle sends the view out to the least scale, or is dropped.** A panel covers the left 280 pixels, and the one target is a card as wide as the rest: `Target.at(100, 0, Marker.pin(520, 30))`.

| Limits | What the package does |
|-|-|
| 0.001 and 16, 17.5 or 20 | Frames it at the greatest scale, which is right |
| 0.001 and 18 | **Frames it at 0.001,** with center (-139900, -15000) |
| 0 and 16 | Frames it at 16, which is right |
| 0 and 18 | **Drops it, and gives no view** |

With a greatest scale of 18, it should be framed at 18, or very near. SPEC.md and rule 3 ask for the largest scale that fits, and rule 5 only leaves out what can't be shown. The package's own view at 17.5 is within both of those pairs of limits, and shows the card exactly, with no allowance. NOTES.md lets those rules hold "to within the rounding of floats", and the proofs leave out a fit with nothing to spare. But the notes only pass over an inset or a pan for that, and this main view is 18,000 times too far out.

- With limits of 0.001 and 18, the scale falls short for 1,873 of the 2,001 whole numbers x from -1000 to 1000.
- With limits of 0 and 18, give the card importance 1, and add a plain point at (100, 10). The point is framed and the card is dropped.
- On the README's web map, the same card got level 0, the whole world, in place of level 19, at all of 2,000 random places. It does that with no level too. So does `Marker { top: 30, right: 390 }` at the Louvre on a screen of 390 by 844 with no panels, where 389.999 gets level 19.
- It turned up by chance in 13 of my 100,000 scenes, as with a label 16 high in the 16 pixels above a floating panel. I only saw it with a padding of 0, the default.

### For the owner to decide
The worst is first.

1. **Crowds are counted without their labels, so a far larger one can be dropped.** The screen is 375 by 812, the least scale is 1, and each point has `Marker { top: 10, right: 200, bottom: 10 }`. There are 50 at (5000, 0), and 17 at each of (0, 0), (180, 0) and (360, 0). The answer frames 17 and drops 84, though it could frame the 50. NOTES.md says that crowds are counted roughly, but README.md says that the largest is framed if it's within a third of a view across, and only tests that without markers. Should markers count?
2. **A gain can do nothing where a greater one works.** There are four targets from (0, 0) to (80, 60), one from (0, 0) to (240, 180), and a point at (1000, 30). A gain of 2, 5, 8 or 10 puts the last two in an inset, and takes the scale from 0.8 to 8.55. A gain of 4 leaves it at 0.8. That follows the rule for steps, but README.md's summary says that strays move if that brings the view 4 times as close. Should a step that doesn't count still raise the bar for the next?
3. **An inset goes in a corner for a target that's almost due east.** The least scale is 0.25, and the targets are the ticket's town and a point at (90000, 25). Its inset is in the middle of the right edge. At (90000, 55), which is 0.02 degrees off, it's in the bottom right corner, and at (90000, -5) in the top right. NOTES.md says "as near to its targets' direction as there's space", but tests/directions.tests expects corners. If a bearing was meant, this is a bug.
4. **A row of dots is framed in the margin above a floating panel.** The panel is the demo's sidebar, `Rect(16, 16, 200, 568)`, and there are dots of 10 by 10 at (0, 0) and (100, 0). They're drawn 8 pixels from the top of the screen at scale 7.9, where the open map would allow 5.74. SPEC.md asks for that, and a padding would prevent it. Should README.md warn of it?

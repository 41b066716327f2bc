# Reviews

## 2027-01-07, after zoom levels (34c4a74)
**No bug found.** There are five gaps for the owner to decide, below.

I tried these, through a caller that isn't committed:
- The README's three programs, the ticket's cases 1 to 7, levels of 0 and -1, the smallest and largest float as a level, and huge zoom limits.
- 60,000 random scenes with a level, on phone and desktop screens, in map meters and in round numbers, against a checker of my own. It checked visibility, padding, the largest scale, rounding and the insets' centering. Each scene was compared with itself with no level, another number for the same levels, no gain or making room, each size of inset, and one more inset.
- 40,000 more, looking for space or a pan that would have given a dropped target an inset, and 30,000 exact fits built from a known scale.
- Times with and without a level, for up to 300,000 targets with many ties, and up to 300 panels. A level made little difference, and the slowest took 1.3 s. I didn't time the README's slowest scenes again.

### For the owner to decide
NOTES.md allows each of these, but a user could be hurt. The worst is first. Unless it says otherwise, the viewport is 800 by 600 and the limits are 0.001 and 20.

1. **An exact fit often loses a whole level.** On the README's web map, take the bounds that are on screen at level 13 around (260265, -6251310), and frame them. The answer is level 12. That happened to 4,017 of 5,000 such views, so an app that saves its bounds and restores them will usually zoom out. It also happened to 3,865 of 5,000 tiles, framed in 512 by 512 pixels. Whole numbers do it too: points at (100, 0) and (200, 0), with a panel over the left 200 pixels and a level of 6, get scale 3. Should a fit that misses a level by a rounding error get that level, as it would the least scale?
2. **A target is dropped though a small diagonal pan would give it an inset.** The least scale is 0.25, the level is 3, and insets are 200 by 150. Two targets of importance 1 go from (800, 300) to (1200, 800), and from (300, 200) to (1000, 800). They're framed at 0.75 with center (750, 500), and a point at (90000, 0) is dropped. With center (760, 470), its inset would fit at (592, 8). Making room shows it, but at 0.375. Rule 7 only promises a pan to one side, but a rounded view has space to move both ways. It's rare: 3 of my 40,000 scenes, and none without a level. Should the view also pan toward a corner?
3. **Rounding can cost an inset, or with making room, a second level.** The least scale is 0.25, insets are 200 by 150, and a panel covers the left 280 pixels. Three targets of importance 1 are at (300, 300), from (200, 600) to (1000, 1200), and from (600, 200) to (1100, 600). With no level they're framed at 0.578, and a point at (90000, 0) has an inset. With a level of 1, the scale is 0.5 and the point is dropped. With making room too, it has its inset, but the scale is 0.25. Was "more than half as close as it was" meant against the call without a level? It only holds for each view against its own scale before rounding.
4. **Rounding can undo a gain.** The targets are the ticket's town and a point at (1200, 25), and the gain is 10. With no level, or a level of 1, the scale is 8 and the point has an inset. With a level of 5, all are framed at 0.625, since 5 is only 8 times that. Should the gain be judged before rounding?
5. **A view can be between levels, and the answer doesn't say so.** This is the open question in NOTES.md. A target of 500 by 100, with a least scale of 1.1 and a level of 1, gets 1.6. A caller that looks up tiles by the scale has to test for that.

# Notes
Here "usual" means the same call with no gain, and without making room. It keeps any level. A stray is a target that's usually framed, and is set aside for a gain.

## Rules that must always hold
1. A target that's reported as framed is fully visible, with its marker, and no panel hides any of it, but for rule 9's allowance. It may touch a panel or the viewport's edge, and a panel with no area hides nothing.
2. The scale is within my zoom limits.
3. The view is as close as it can be: no one clear rectangle shows the framed targets at a larger scale. If it gives up a strip for an inset, it's as close as the rest of that rectangle allows. With a level, that's its scale before rounding.
4. Each of my targets is listed once, as framed, inset or dropped.
5. A target is left out of the main view only if it can't be shown together with the framed targets that are at least as important. Strays count as framed.
6. An inset shows the whole of each of its targets. It's inside the viewport, and doesn't overlap a panel, a framed target or another inset.
7. Once something is framed, and up to my limit, a distant target that fits in an inset isn't dropped while there's space for one along an edge of a clear rectangle. If there's no space for any, the main view pans to one side of a clear rectangle when that makes some. It's only pushed right up to a side, to free a corner or another clear rectangle, if it can't free a whole edge for that size.
8. A target is left out of an inset only if it's in an earlier one, or can't be shown there together with that inset's targets that are at least as important.
9. An exact fit counts in the main view, also beside a strip. To allow that, a framed target may reach past the viewport or under a panel by up to a millionth of a pixel. An inset gets no such allowance. It's for these three cases, which count the markers and the padding, and need only hold within a hundred million pixels of the origin.
   - Targets that are too large at my least scale by a billionth of a pixel or less are framed, counting strays as framed. They only take the allowance if no clear rectangle holds them without it.
   - Targets that are too large at a level within my limits by a ten-millionth of a pixel or less get that level. They only take it if the chosen rectangle doesn't hold them without it.
   - Markers that exactly fill the width or height of a clear rectangle, or of what a strip leaves, are framed as closely as slightly smaller ones would be. They only take it if no rectangle holds them as closely without it, to within a ten-millionth of the scale.
10. Leaving the insets' width or height to the package never drops more than asking for one of its three sizes would. To compare two answers, count the dropped targets of the highest importance, and if those tie, of the next, and so on. All insets share one size, and a size that I give is obeyed. If a gain's steps count with only some sizes, this rule still wins: each other size's extra step is tried with that size alone. It's taken only if it drops less, and never just because it's closer.
11. Making room and a gain never drop a target that's usually framed, and never drop more by importance. Nor does a level drop a target that's framed without it.
12. If any target is set aside, the main view is at least my gain times as close as usual.
13. Apart from rounding down to a level, the main view only zooms out to drop less or to show strays, and no further than one strip needs.
14. With a level, the main view's scale and each inset's are rounded down to the nearest level, unless the view would then break another rule or lose its padding. Then it keeps its scale. Rule 9 may take the main view up a hair instead. A rounded scale is exactly a level, and is more than half of what it was.

Rules 3, 5, 7, 8 and 13 hold to within the rounding of floats. Rule 6 is always exact, and so is rule 1 for a view that needs no allowance. So with no padding, an inset or a pan that has nothing at all to spare is passed over if rounding would put it over the edge. With padding, the rounding comes out of that, up to 0.01 of a pixel.

## Other rules
These add to what SPEC.md and README.md say.

### The main view
- If several clear rectangles allow the same scale, the targets go in the middle of the one with the largest area, unless they have to make way for an inset. Scales are compared exactly, so a smaller rectangle can win by rounding alone.
- A target that doesn't share the framed targets' clear rectangle isn't reported as framed, even if it happens to be visible in another. An inset may cover any target that isn't framed.
- Among targets of equal importance, those nearest to the thickest crowd of the most important targets are kept first. If that's a tie too, the earlier in the list is.
- Crowds are measured at the least scale, against the space that the padding and the marker leave in the largest clear rectangle that holds those. An inset uses its own size and padding. Mixed markers count as the average width and height of the most important targets' markers. If no space is left, only points that are in line count as a crowd.
- Of equally important points with the same marker, in crowds that can't share a view, the largest is framed if it spans at most a third of that space. They're counted roughly, on a coarse grid, so four targets in one spot can beat six that span just over that.

### Insets
- The first choice of size is the largest for which an inset has space, as things lie or with a whole edge freed, or failing that with a push to one side, which stops 0.01 of a pixel short. It stands if no size drops less. Otherwise the largest of the best sizes wins.
- To place an inset, take the line from the middle of the framed targets, as drawn with their markers, toward the center of the inset's view, after any rounding. Of the places with space, it takes the one whose middle is at the least angle from that line. Angles within a billionth of a radian tie. In a tie, or with no direction, it takes the nearest to its targets. A line under a millionth of a pixel long has no direction, and a place at the line's very start counts as a right angle.
- An inset stays where it's placed. Later ones take the space that's left, even if moving it would make more. If rounding keeps out the targets that it was placed for, it takes the next ones.
- Pans go by distance from the first inset's targets, and not by angle. So do strips that leave the same scale.

### Making room and gains
- The framed targets keep the main padding from a strip too. Insets go in any free space, which needn't be the strip.
- For a gain, the usually framed targets are ranked by the straight distance of their middles from the median of those middles. That's taken on each axis, and is the greater of two. In a tie, the later in the list is further.
- Steps are found ignoring insets. A step's strays then get insets along with the targets that are usually left out. If no step counts, each extra step is a step like any other.
- The usually framed targets and each step are tried with each size of inset, with its strip and without. If answers tie in what they drop, in scale and in having a strip, then sizes tie as above, and then the fewest strays win.
- Between strips, and between those answers, scales within a ten-millionth of each other are equal, so that rounding doesn't choose. But a strip that reaches a level beats one that doesn't. A gain has no such tolerance, so one that's met with nothing to spare can be missed by rounding.

### Levels
- The levels go up and down as far as a float can hold them exactly.
- The targets, the clear rectangle, any strip and a gain's steps are chosen before rounding, apart from the extra steps. The targets go in the middle of that rectangle, or of what the strip leaves. If they don't fit there at the level below, no other rectangle is tried. Another is only used to reach the level above.
- Insets are laid out around the rounded view, and it pans for them at that scale. An inset's size isn't rounded.
- Answers are compared by their rounded scales. One whose targets don't fit at its level still counts as that level, so it can't win by being blurred. Rule 12 compares the scales that I really get, so a gain of 3 tends to take two levels.

### The allowance
- Targets that are too large by more than rule 9 says, up to a millionth of a pixel, may count as fitting as well.
- A view that takes the allowance may keep it when it pans for an inset. Beside a strip, it leans away from the strip by as much as it's over.
- Markers that fill a clear rectangle have to be in line. The view doesn't zoom out to the tiny scale at which two such cards side by side would be within the allowance, unless that's my least. If my greatest scale is too great for a card's center to be precise, it gets the scale at which it's a hundred million pixels from the origin.

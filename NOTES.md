# Notes

## Rules that must always hold
Here "usual" means the same call with no gain, and without making room. It keeps any level. A stray is a target that's usually framed, and is set aside for a gain.

1. A target that's reported as framed is fully visible, with its marker, and no panel hides any of it. It may reach past the viewport or under a panel by up to a millionth of a pixel when the scale is exactly my least, or where rule 16 or 17 needs that.
2. The scale is within my zoom limits.
3. The view is as close as it can be: no one clear rectangle shows the framed targets at a larger scale. If it gives up a strip for an inset, it's as close as the rest of that rectangle allows. With a level, that's its scale before rounding.
4. Each of my targets is listed once, as framed, inset or dropped.
5. A target is left out of the main view only if it can't be shown together with the framed targets that are at least as important. Strays count as framed.
6. An inset shows the whole of each of its targets. It's inside the viewport, and doesn't overlap a panel, a framed target or another inset.
7. Once something is framed, and up to my limit, a distant target that fits in an inset isn't dropped while there's space for one along an edge of a clear rectangle. If there's no space for any, the main view pans to one side of a clear rectangle when that makes some. It's only pushed right up to a side, to free a corner or another clear rectangle, if it can't free a whole edge for that size.
8. A target is left out of an inset only if it's in an earlier one, or can't be shown there together with that inset's targets that are at least as important.
9. What fits exactly at my least scale is framed. Targets that are too large for a clear rectangle at that scale by a billionth of a pixel or less, with their markers and the padding, fit in it. This need only hold within a hundred million pixels of the origin. Strays count as framed.
10. Leaving the insets' width or height to the package never drops more than asking for one of its three sizes would. To compare two answers, count the dropped targets of the highest importance, and if those tie, of the next, and so on. All insets share one size, and a size that I give is obeyed.
11. Making room and a gain never drop a target that's usually framed, and never drop more by importance.
12. If any target is set aside, the main view is at least my gain times as close as usual.
13. Apart from rounding down to a level, the main view only zooms out to drop less or to show strays, and no further than one strip needs.
14. With a level, the main view's scale and each inset's are rounded down to the nearest level, unless the view would then break another rule or lose its padding. Then it keeps its scale. Rule 16 may take the main view up a hair instead. A rounded scale is exactly a level, and is more than half of what it was.
15. A level never drops a target that's framed without it.
16. Targets that fit the main view at a level within my limits get it, also beside a strip. Those that are too large by a ten-millionth of a pixel or less, with their markers and the padding, fit. This need only hold within a hundred million pixels of the origin.
17. Markers that exactly fill a clear rectangle's width or height, inside the padding, are framed as closely as slightly smaller ones would be. So are those that fill what a strip leaves. This too need only hold within a hundred million pixels of the origin.

## Other rules
- Targets are taken from the most important down, and each is kept if it fits with those kept so far. So a minor target nearby stays framed though a greater, distant one can't be.
- The main view may pan for an inset, but only zooms out for one if I ask it to make room, or give a gain. Otherwise, if the framed targets leave no space, the distant ones are dropped.
- When nothing can be framed there's no view, and no inset, even if one's smaller padding would let a target in.
- The main padding doesn't keep insets away. An inset may come within its own padding of a framed target.
- Crowds are measured against the space that the padding and the markers leave in the largest clear rectangle, at the least scale. Of equally important points with the same marker, in crowds that can't share a view, the largest is framed if it spans at most a third of that space. They're counted roughly, on a coarse grid, so four targets in one spot can beat six that span just over that.
- If the marker is too large for the largest clear rectangle, crowds are measured in the largest that holds it. If it leaves no space, only points that are in line count as a crowd. An inset measures crowds against its own size and padding.
- The first choice of size for insets is the largest for which one has space, as things lie or with a whole edge freed, or failing that with a push to one side. It stands if no size drops less. Otherwise the largest of the best sizes wins. Dropping the least comes before speed.
- Among targets of equal importance, those nearest to the thickest crowd of the most important targets are kept first. If that's a tie too, the earlier in the list is.
- If several clear rectangles allow the same scale, the targets go in the middle of the one with the largest area, unless they have to make way for an inset. Scales are compared exactly, so a smaller rectangle can win by rounding alone.
- Rules 3, 5, 7, 8 and 13 hold to within the rounding of floats. Rule 6 is always exact, and so is rule 1 for a view that needs no allowance. So with no padding, an inset or a pan that has nothing at all to spare is passed over if rounding would put it over the edge. With padding, the rounding comes out of that, up to 0.01 of a pixel. A push to one side stops 0.01 of a pixel short.
- At the least scale, rule 1's allowance is only used if no clear rectangle holds the framed targets without it. For markers that fill one, it's only used if none holds them as closely without it, to within a ten-millionth of the scale. At a level, it's only used if the chosen rectangle doesn't hold them. Then a pan for an inset may use it too. So may a view that only just fits beside a strip, which leans away from the strip by as much as it's over. Targets that are too large by more than rules 9, 16 and 17 allow, up to a millionth of a pixel, may count as fitting as well.
- Markers that fill a clear rectangle have to be in line. The view doesn't zoom out to the tiny scale at which two such cards side by side would be within the allowance, unless that's my least. If my greatest scale is too great for a card's center to be precise, it gets the scale at which it's a hundred million pixels from the origin.
- A target may touch a panel or the viewport's edge. A panel with no area hides nothing.
- A target that doesn't share the framed targets' clear rectangle isn't reported as framed, even if it happens to be visible in another.
- A target is distant when it can't be framed within the zoom limits. An inset keeps to the same limits, and chooses among the targets that are left as the main view does.
- An inset lies along an edge of a clear rectangle. Take the line from the middle of the framed targets, as drawn with their markers, toward the center of the inset's view, after any rounding. Of the places with space, the inset takes the one whose middle is at the least angle from that line. Angles within a billionth of a radian tie. In a tie, or with no direction, it takes the nearest to its targets. A line under a millionth of a pixel long has no direction, and a place at the line's very start counts as a right angle.
- Later insets take the space that's left, even if moving an earlier one would make more. Pans and strips go by distance from the inset's targets, and not by angle.
- An inset may cover a target that isn't framed. If rounding keeps out the targets that it was placed for, it stays there and takes the next ones.
- Making room gives up a strip along one edge of a clear rectangle, just deep enough for an inset and its padding. The framed targets go in the middle of the rest, and keep the main padding from the strip too. Insets go in any free space as usual, which needn't be the strip.
- Each size of inset has one strip, which leaves the largest scale. Among equals, it's the nearest to the first inset's targets.
- A gain has to be finite and at least 2, and turns on making room.
- For a gain, the usually framed targets are ranked by the straight distance of their middles from the median of those middles. That's taken on each axis, and is the greater of two. In a tie, the later in the list is further.
- Each step sets aside the fewest more of the furthest that multiply the scale by the gain, or more, ignoring insets. Steps stop before the strays would be over a third of the usually framed targets, or one would be more important than all that stay. A step's strays get insets along with the targets that are usually left out.
- If no step counts, each size of inset has one extra step. It sets aside the fewest of the furthest that meet the gain beside that size's strip, after any rounding, within the same limits. It's then a step like any other. If a step counts with only some sizes, each other size's extra step is tried with that size alone, for rule 10's sake. It's taken only if it drops less, and never just because it's closer.
- The usually framed targets and each step are tried with each size of inset, with its strip and without. An answer with strays only counts if each is in an inset, and rule 12 holds. The one that drops the least wins, then the closest, then one with no strip. Then sizes tie as above, and then the fewest strays win.
- Between strips, and between those answers, scales within a ten-millionth of each other are equal, so that rounding doesn't choose. But a strip that reaches a level beats one that doesn't. A gain gets no such allowance, so one that's met with nothing to spare can be missed by rounding.
- A level has to be finite and above 0. The levels are that number, doubled or halved any number of times, so far as a float can hold them exactly.
- The targets, the clear rectangle, any strip and a gain's steps are chosen before rounding, apart from the extra steps. The targets go in the middle of that rectangle, or of what the strip leaves. If they don't fit there at the level below, no other rectangle is tried. Another is only used to reach the level above.
- An inset gets no allowance, so one that falls short of a level by a rounding error goes to the level below.
- Insets are laid out around the rounded view, and it pans for them at that scale. An inset's size isn't rounded. Rounding can close a gap between framed targets, so a level may drop a target that has an inset without it.
- Answers are compared by their rounded scales. One whose targets don't fit at its level still counts as that level, so it can't win by being blurred. Rule 12 compares the scales that I really get, so a gain of 3 usually takes two levels.

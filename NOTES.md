# Notes

## Open questions
- **May the search for the best size of inset take over three times as long as taking the first with space?** That's the limit for a scene that drops targets, and most keep well within it. Two kinds don't, since a smaller size has far more places to try. With a limit of eight insets or more, where a quarter has space for just a few, scattered targets take up to six times as long. Thousands of framed targets among panels in two diagonal rows take nearly four times. We put dropping the least first. The alternative is to give up on a size partway, or to redesign how each inset's targets are chosen.

## Rules that must always hold
1. A target that's reported as framed is fully visible, with its marker, and no panel hides any of it. When the scale is exactly my least, it may reach past the viewport or under a panel by up to a millionth of a pixel.
2. The scale is within my zoom limits.
3. The view is as close as it can be: no one clear rectangle shows the framed targets at a larger scale.
4. Each of my targets is listed once, as framed, inset or dropped.
5. A target is left out of the main view only if it can't be shown together with the framed targets that are at least as important.
6. An inset shows the whole of each of its targets. It's inside the viewport, and doesn't overlap a panel, a framed target or another inset.
7. Once something is framed, and up to my limit, a distant target that fits in an inset isn't dropped while there's space for one along an edge of a clear rectangle. If there's no space for any, the main view pans to one side of a clear rectangle when that makes some. It's only pushed right up to a side, to free a corner or another clear rectangle, if it can't free a whole edge for that size.
8. A target is left out of an inset only if it's in an earlier one, or can't be shown there together with that inset's targets that are at least as important.
9. What fits exactly at my least scale is framed. Targets that are too large for a clear rectangle at that scale by a billionth of a pixel or less, with their markers and the padding, fit in it. This need only hold within a hundred million pixels of the origin.
10. Leaving the insets' width or height to the package never drops more than asking for one of its three sizes would. To compare two answers, count the dropped targets of the highest importance, and if those tie, of the next, and so on. All insets share one size, and a size that I give is obeyed.

## Other rules
- Targets are taken from the most important down, and each is kept if it fits with those kept so far. So a minor target nearby stays framed though a greater, distant one can't be.
- The main view may pan for an inset, but doesn't zoom out for one. If the framed targets leave no space, the distant ones are dropped.
- When nothing can be framed there's no view, and no inset, even if one's smaller padding would let a target in.
- The main padding doesn't keep insets away. An inset may come within its own padding of a framed target.
- Crowds are counted roughly, on a coarse grid, so four targets in one spot can beat six that are just over a third of a view across.
- The first choice of size for insets is the largest for which one has space, as things lie or with a whole edge freed, or failing that with a push to one side. It stands if no size drops less. Otherwise the largest of the best sizes wins.
- Among targets of equal importance, those nearest to the thickest crowd of the most important targets are kept first. If that's a tie too, the earlier in the list is.
- If several clear rectangles allow the same scale, the targets go in the middle of the one with the largest area, unless they have to make way for an inset. Scales are compared exactly, so a smaller rectangle can win by rounding alone.
- Rules 3, 5, 7 and 8 hold to within the rounding of floats. Rule 6 is always exact, and so is rule 1 above the least scale. So with no padding, an inset or a pan that has nothing at all to spare is passed over if rounding would put it over the edge. With padding, the rounding comes out of that, up to 0.01 of a pixel. A push to one side stops 0.01 of a pixel short.
- Rule 1's allowance is only used if no clear rectangle holds the framed targets without it, and then a pan for an inset may use it too. Targets that are too large by between a billionth and a millionth of a pixel may be framed as well.
- A target may touch a panel or the viewport's edge. A panel with no area hides nothing.
- A target that doesn't share the framed targets' clear rectangle isn't reported as framed, even if it happens to be visible in another.
- A target is distant when it can't be framed within the zoom limits. An inset keeps to the same limits, and chooses among the targets that are left as the main view does.
- An inset lies along an edge of a clear rectangle, as near to its targets' direction as there's space. It may cover a target that isn't framed. If rounding keeps out the targets that it was placed for, it stays there and takes the next ones.

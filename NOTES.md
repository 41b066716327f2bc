# Notes

## Open questions
- **Which targets give way?** The spec says to drop "the least important". We go from the most important down, and keep each one that fits with those kept so far. So a minor target nearby stays framed even if a greater one far away can't be. The other reading would drop everything below the first target that doesn't fit.
- **May an inset cost the main view any room?** We say no, since the scale has to be the largest that fits. The main view may pan to make way, but it never zooms out. If the framed targets still leave no space, the distant ones are dropped.
- **What's the view when nothing can be framed?** We return none, so that the caller keeps the view that it has, and don't make one up. There are no insets then either, even if one's smaller padding would let a target in.
- **Should a fit that's over by a rounding error count?** We say no, since a framed target has to be fully visible. But with no padding and a least scale of `800 / width`, a picture of that width gets no view in a viewport of 800 for about one width in twenty, such as 1,060. The alternative is to let it stick out by a billionth of a pixel, which weakens rule 1.
- **Is one large inset better than two small ones?** We take the largest size for which one has space, so a second distant target may be dropped though a smaller size would have held both. The alternative is the size that shows the most.
- **Does the main view's padding keep insets away too?** We say no: with a padding of 50, an inset may come within its own 8 pixels of a framed target. Keeping it further off would drop more targets.
- **Is a tight crowd better than a larger, looser one?** Crowds are counted on a coarse grid, so four targets in one spot can beat six that are just over a third of a view across. The alternative is a slower search for the view that holds the most.

## Rules that must always hold
1. A target that's reported as framed is fully visible, with its marker, and no panel hides any of it.
2. The scale is within my zoom limits.
3. The view is as close as it can be: no one clear rectangle shows the framed targets at a larger scale.
4. Each of my targets is listed once, as framed, inset or dropped.
5. A target is left out of the main view only if it can't be shown together with the framed targets that are at least as important.
6. An inset shows the whole of each of its targets. It's inside the viewport, and doesn't overlap a panel, a framed target or another inset.
7. Once something is framed, and up to my limit, a distant target that fits in an inset isn't dropped while there's space for one along an edge of a clear rectangle. If there's no space for any, the main view pans to one side of a clear rectangle when that makes some. All insets have the largest size for which one has space, either as things lie or with a whole edge freed. Only if no size does are the framed targets pushed right up to a side, to free a corner or another clear rectangle.
8. A target is left out of an inset only if it's in an earlier one, or can't be shown there together with that inset's targets that are at least as important.

## Other rules
- Among targets of equal importance, those nearest to the thickest crowd of the most important targets are kept first. If that's a tie too, the earlier in the list is.
- If several clear rectangles allow the same scale, the targets go in the middle of the one with the largest area, unless they have to make way for an inset. Scales are compared exactly, so a smaller rectangle can win by rounding alone.
- Rules 3, 5, 7 and 8 hold to within the rounding of floats, and rule 1 holds exactly. So with no padding, a fit that has nothing at all to spare is passed over if rounding would put it over the edge. With padding, the rounding comes out of that, up to 0.01 of a pixel. A push to one side stops 0.01 of a pixel short.
- A target may touch a panel or the viewport's edge. A panel with no area hides nothing.
- A target that doesn't share the framed targets' clear rectangle isn't reported as framed, even if it happens to be visible in another.
- A target is distant when it can't be framed within the zoom limits. An inset keeps to the same limits, and chooses among the targets that are left as the main view does.
- An inset lies along an edge of a clear rectangle, as near to its targets' direction as there's space. It may cover a target that isn't framed. If rounding keeps out the targets that it was placed for, it stays there and takes the next ones.

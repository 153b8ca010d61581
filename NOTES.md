# Notes

## Open questions
None.

## Rules that must always hold
1. No amount is ever negative, infinite or NaN. A step that would make one is retried smaller or
   refused, and a stroke that would is refused. A refused step or stroke changes nothing.
2. With reactions off, nothing but a stroke changes a total, up to rounding, however long the run.
   Nothing but a step or a stroke changes the amounts.
3. Steps are stable: spreading alone never makes a new peak or a new dip, on any grid or mesh.
4. Every cell above the threshold is in exactly one blob, even a wall, and no other cell is in any,
   not even one that's exactly at the threshold.
5. Cells above the threshold share a blob exactly when a path of such cells joins them.
6. A run never goes past its budget. Within the limits that README.md gives, no part of a surface is
   called settled while its amounts are plainly changing, or a pattern or a faint ripple is growing in it.
7. A pattern that anyone would call spots, stripes or uniform gets that label, within the limits that
   README.md gives. So plain dots are spots, plain halves are stripes and a level surface is uniform,
   wherever they lie, however much of the substance there once was, and whatever the shut cells hold.
8. A cell whose rate is 0 is a wall. Nothing spreads into it or out of it, or between two cells unless
   a path of touching cells that aren't walls joins them.
9. A seam is never a border. However a model's vertices are split, and however finely it's divided,
   it keeps its area and its number of separate pieces. Rules 2 and 8 hold across its seams, and a
   wall that's painted on its vertices still holds after dividing.
10. Every covered texel is filled, and no texel's number is outside the range of those given.
11. A stroke changes only the substance that it names, and only in the cells where its number isn't 0.
    It takes no time and is no step. One whose numbers are all 0 changes nothing, then or later.

## Other rules for reading
- A pattern has the same label whichever substance is read, since round holes are spots.
- A ring, and a band on a line or a tube, are stripes.
- A line between two halves is straight if it turns by less than 30 degrees.
- A stripe's stub that ends at a border is measured with its mirror image, so it's a spot only up to
  about twice as long as it's wide.
- A blob's roundness leaves out the zigzags of a hard edge, however thin the triangles are. Its
  `outline` includes them.

## Other rules for surfaces and spreading
- A surface has at most 2^32 cells.
- Between cells with different rates, a substance spreads at their harmonic mean.
- On a mesh, a substance can flow straight across an edge whose two facing angles add up to more than
  180 degrees, at no more than twice the rate of the edge's faster end. Nothing flows along such an
  edge, or one whose facing angles add up to exactly 180.
- On a mesh, two slow cells that are near each other may also slow a flow that would cut between them.
- A triangle that names a vertex twice is skipped, and one that's thinner than about 1e-5 of its
  length is thickened to that. A mesh is rejected if a vertex is in no triangle. Of the triangles
  whose vertices are too close, or in the same place, `:doubled_corner` names the first.
- While a mesh is weighed, no edge is flipped more than a million times plus three for each triangle.
  One that reaches that is left as it is, which can only cost accuracy or get the mesh rejected.

## Other rules for steps and settling
- A threshold, tolerance or budget that's outside its type's range panics where it's made.
- A reaction is only ever given amounts that are finite and not negative. One that jumps back and
  forth across a discontinuity makes the steps tiny, and uses up the budget.
- A reaction that switches on is placed in time to within a billionth of the run so far and its
  next step, if the accuracy can't be met sooner. If that's too short to move the amount that trips
  it, it's placed to within that amount's rounding. One that switches on as both substances start from
  nothing is placed to within 1e-50 of a step.
- Settling is looked for every 16 steps.
- A substance is at rest if going on for as long again would change it by less than 1e-12 of its
  peak, or by no more than rounding, and raise it by as little of its largest amount now. Above
  1e-12 of its peak, the change also has to be under 1% of that amount. Ripples under 1%, and a
  substance that doesn't spread, only settle that way.
- The peak for rest counts shut cells too. A stroke in any cell starts it again in every part, unless
  it only rubs a substance that has faded away, so a remnant at rest stays at rest.
- "As long again" is the whole run so far, across any strokes. For rest it's at least one step, of the
  length that it would have if a mesh's cells were even. If a reaction shortens the steps, a substance
  also has to stay at rest for the step that spreading would allow, unless changing an amount by 1e-9 of
  its peak makes its slope ten times steeper.
- A spell of balance starts again if a substance's mean, or its mean distance from that, moves by
  more than 5% of that distance (five times `imbalance`). It has to last for as long as the fastest
  spreading would take to level the pattern, and end with each substance's least slope so far.

## Other rules for models
- A vertex that no triangle names needn't have a finite position, texture coordinates or number to carry.
  One that only a dropped triangle names does count: it's checked, it's in the bounding box, it can
  link a chain, and its number can be a merged cell's least.
- Merged cells are numbered in the order of their lowest vertices, and those that dividing made come
  after them.
- A merge distance, a longest side or a margin that isn't finite is a problem. A margin needn't be whole.
- The merged surface has to be a valid mesh before it's divided. A longest side that would be lost in
  rounding is a problem: one that's under 1e-13 of the coordinates where it's needed, or makes areas
  too small for a float.
- A divided model's areas are scaled to the total that it has undivided. That only shows if it has
  triangles or pieces that are thin enough to be thickened.
- Triangles with the same three cells, like the front and back of a face, share the cells that
  dividing makes. Each counts toward the area.
- A center within about 1e-14 of a triangle's edge in the texture is on that edge, and a triangle
  that's no wider than that has no area there.
- The margin doesn't wrap around the picture's sides.
- A PNG's least and greatest numbers are those of its texels that aren't empty. A level that's
  halfway between two is rounded up.

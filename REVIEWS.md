# Reviews
Bugs 1 to 4 below have been fixed, and the owner has settled the questions. README.md and NOTES.md say
what holds today.

## 2027-01-07, at 0a71f11
Tried through callers that aren't committed.
- **Strokes:** rubbing out single spots, a half (six times over) and everything, then dabbing again.
  Also a stroke in each of 2,000 frames, faint and huge dabs, a dab that's undone, fading out in parts,
  late clocks, and 100 strokes on the divided cube (50 ms). Ten healed runs were run on for a further
  time of 30,000, and kept their blobs.
- **Models:** spheres, tubes, cones, cans, doughnuts and fans of 8 to 256 sides, flat triangles, rounded
  positions, and 20,000 random heaps of triangles. Dividing refused no valid model and left no side too
  long. On the named shapes it kept the area, and carried and baked a linear number to within 1e-12.
- **Labels:** hard and soft discs, and grown spots, on those models and on stretched sheets.

There was no panic, and no stroke changed what it shouldn't.

### Bugs, worst first
**1. A faint dab that's growing into spots is called settled, if there's a pattern elsewhere.**
- Input: a 49 by 24 grid whose column 24 is a wall for both substances. Elsewhere u's rate is 1 and
  v's is 20. u is 1, but 1.5 in cell 0, and v is 0.9. The reaction is `schnakenberg(u, v, 0.1, 0.9)`.
  It settles at time 235.7, with 8 blobs of u on the left, and the right half level. Add 0.001 to u in
  cell 624, in the middle of the right half, and run again.
- Right answer: it goes on until the right half has spots too. NOTES.md's rule 6 says that faint ripples
  and a growing pattern aren't called settled, and the dab is far above README.md's limit of 1e-11.
  With the same dab in the starting amounts, or a stroke of 0.003, it ends with 16 blobs.
- It did: `settled` after a further time of 3.2, with the same 8 blobs. Another call says `settled` and
  takes no step, so the dab never grows. Those very amounts, run with an `imbalance` of 0, have 18
  blobs after a time of 100, and u on the right then goes from 0.21 to 2.87.
- A new simulation from the painted amounts stops as early. With random noise on the left in place of
  the 1.5, a dab of 0.01 was missed too.

**2. A round dot with a hard edge reads as `stripes` on a finely sided cylinder.**
- Input: an open tube of radius 10, from y = 0 to 50, with 256 sides that are two triangles each. Take
  it as a model with a longest side of 1.6. u is 1 in the cells less than 5 from (10, 25, 0), and 0
  elsewhere. Read it.
- Right answer: `spots`. By NOTES.md's rule 7, plain dots are spots wherever they lie, and a blob's
  roundness leaves out the zigzags of a hard edge. This one has 517 cells and is far from any border, so
  README.md's warning doesn't cover it. With a soft edge it's `spots`, with a roundness of 1.00.
- It did: `stripes`, with 1 blob whose roundness is 0.40. So did all of 100 such dots at random cells,
  with a radius of 5 or of 8. With 128 sides, 41 of 100 with a radius of 5 did, and with 64 sides none.

**3. A pattern that's rubbed out in three equal strokes reads as 158 spots.**
- Input: settle README.md's first example, and keep its v as `start`. Paint v three times with
  `-min(start[i] / 3.0, simulation.amounts.v[i])`, which like README.md's eraser takes no more than a
  cell has. Read v.
- Right answer: `uniform`, with no blobs, as it is after two strokes of a half. All that's left is
  rounding, at most 2.8e-17 where there was 0.37, and anyone would call that uniform (rule 7).
- It did: `spots`, with 158 blobs where there had been 29. In 4, 5 and 10 parts there are 98, 63 and 27.
  The reading is right again once the run has settled.

### For the owner to decide
These follow from what README.md or NOTES.md says, but could hurt a user.
- **Should an eraser stop at 0?** This is NOTES.md's open question. Rounding alone can trip it: of three
  plain strokes of `-start[i] / 3.0` in bug 3, the last is refused whole.
- **Should a dab that's undone bring back a substance that had died out?** Settle the first example,
  and then again with a kill of 0.08, so that v is `uniform` at 2e-45. Add 0.5 to v in cell 0, and take
  it away. v now reads as `spots`, with 1 blob.
- **Should `carry` be the way to make a stroke on a model?** README.md suggests it, but a merged cell
  takes the least. So 1 on the four vertices of a cube's face, and 0 on the rest, becomes a stroke of
  all 0, with no warning.
- **Should a run with a very late clock take a stroke?** One cell with rates of 0, u = 1 and a reaction
  of -u^3 settles at time 8.8e23. After a dab of 1, a budget of time 1 ends `out_of_time` with u still
  1, where it should be 0.58. A call with the default budget is then refused as making u negative.
- **Are fans of thin triangles too slow?** A flat square of side 40 with 20 vertices along each side is
  cut as a fan from one corner, and divided to 1.6. Its shortest side goes from 2 to 0.03, and 40,000
  steps of the first example's reaction reach time 46. An octagon of about that size, cut and divided
  the same way, reaches 10,000 in 15,584 steps.

## 2027-01-07, at 30cd347
This looked where the review above didn't, through callers that aren't committed. No code has changed
since then, so its three bugs stand, and the numbers go on from them.
- **Pictures:** 1,500 random bakes with ties and margins matched a plain version that used exact
  fractions. Python's zlib read each PNG, and also those at a block's edge and at 8,192 by 8,192.
- **Labels:** 48 runs of four kinds of reaction, checked by eye, and 28 on grids with or without walls.
  Also caps and bands on spheres and cubes, thin slabs, fins, doubled faces and narrow strips.
- **Settling:** about 370 Gray-Scott runs from one patch. Those that settled with a pattern were run
  on with an `imbalance` of 0. Also changing the reaction between calls.
- **Units and accuracy:** on a grid, lengths from 1e-100 to 1e100 and times from 1e-12 to 1e12 gave the
  same steps and blobs. A wave on a divided sheet fades as it should, with a quarter of the error at
  half the side.
- **Awkward models:** needles, flat triangles, 10,000 triangles on one edge, sheared sheets, twisted
  tubes, and merging 250,000 close vertices. None took over 4 s to make.

There was no panic.

### Bugs
**4. Plain dots inside a frame of walls read as `stripes`, and u and v get different labels.**
- Input: a 64 by 64 grid that doesn't wrap, whose outermost cells are walls for both substances.
  Elsewhere u's rate is 0.16 and v's is 0.08. v is 0.25 where 26 <= x < 34 and 24 <= y < 32, and 0
  elsewhere, and u is 1 - 2v. Run `gray_scott(u, v, feed: 0.039, kill: 0.058)` with the default budget
  and reading.
- Right answer: `spots`. It settles as round dots of u, with no stripe among them. By NOTES.md, plain
  dots are spots wherever they lie (rule 7), and a pattern has the same label whichever substance is
  read. A 62 by 62 grid with no walls ends with exactly the same u in those cells, and both substances
  read as `spots`, with a `spot_share` of 1.00.
- It did: u is `stripes`, with a share of 0.35, while v is `spots`, with 0.55. When walls left a disc,
  a square or a band open, both substances were `stripes` in 7 of 8 runs that grew such dots, and u in
  all 8. Each was `spots` on a mesh of just the open cells.

### For the owner to decide
- **Should a lone spot that's about to grow into a stripe be `settled`?** README.md warns that a long
  pause can pass for settled, but an ordinary input gets there. Its first example, with a feed of 0.06
  and a kill of 0.065, ends `settled` and `spots` at time 609, and another call takes no step. With an
  `imbalance` of 0, it's `stripes` by time 5,000, and has 17 times as much v by 20,000. On a 48 by 48
  grid, four other lone spots that were called settled went on to become 10 to 16.
- **Should changing the reaction restart the wait, as a stroke does?** Settle the first example, and
  then switch its kill between 0.064 and 0.062, with a call for each. The first two switches take 25,392
  and 59,952 steps, and the next four all end `out_of_steps`. A new simulation from the same amounts
  settles in under 3,500 each time.
- **Should walls count as part of a pattern?** In bug 4's grid, start the patch at 20 <= x < 44, with a
  feed of 0.046 and a kill of 0.059. The open cells end level, yet both substances read as `spots`. With
  column 32 as the only wall, and no v in it, they read as `stripes`.
- **Should a `uniform` result bake to a flat picture?** A PNG is stretched from its least number to its
  greatest, however close they are. On a cube like README.md's, with a kill of 0.08, v dies out at 7e-41
  and reads as `uniform`, but its PNG uses all 256 levels.
- **Should a vertex in the middle of another triangle's side join the two?** Today that leaves a crack,
  with no warning, and dividing doesn't close it. Take a square of side 20 whose left half is two
  triangles, and whose right half is two squares that share a vertex at (10, 10). Divided to 0.5, a dot
  there is two blobs. With u = 1 on the left and a rate of 1, 3.8 crosses in a time of 10, where 33
  does if the left half has that vertex too.

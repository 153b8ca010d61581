# Reviews

## 2027-01-07, at 0a71f11
Tried through callers that aren't committed.
- **Strokes:** rubbing out single spots, a half (six times over) and everything, then dabbing again.
  Also a stroke in each of 2,000 frames, faint and huge dabs, a dab that's undone, fading out in parts,
  late clocks, and 100 strokes on the divided cube (50 ms). Ten healed runs were run on for a further
  time of 30,000, and kept their blobs.
- **Models:** spheres, tubes, cones, cans, doughnuts and fans of 8 to 256 sides, flat triangles, rounded
  positions, and 20,000 random heaps of triangles. Dividing refused no valid model and left no side too
  long. On the named shapes it kept the area, and carried and baked a linear number to within 1e-12.
- **Labels:** hard and soft discs, and grown spots, on those models and on stretched sheets.

There was no panic, and no stroke changed what it shouldn't.

### Bugs, worst first
**1. A faint dab that's growing into spots is called settled, if there's a pattern elsewhere.**
- Input: a 49 by 24 grid whose column 24 is a wall for both substances. Elsewhere u's rate is 1 and
  v's is 20. u is 1, but 1.5 in cell 0, and v is 0.9. The reaction is `schnakenberg(u, v, 0.1, 0.9)`.
  It settles at time 235.7, with 8 blobs of u on the left, and the right half level. Add 0.001 to u in
  cell 624, in the middle of the right half, and run again.
- Right answer: it goes on until the right half has spots too. NOTES.md's rule 6 says that faint ripples
  and a growing pattern aren't called settled, and the dab is far above README.md's limit of 1e-11.
  With the same dab in the starting amounts, or a stroke of 0.003, it ends with 16 blobs.
- It did: `settled` after a further time of 3.2, with the same 8 blobs. Another call says `settled` and
  takes no step, so the dab never grows. Those very amounts, run with an `imbalance` of 0, have 18
  blobs after a time of 100, and u on the right then goes from 0.21 to 2.87.
- A new simulation from the painted amounts stops as early. With random noise on the left in place of
  the 1.5, a dab of 0.01 was missed too.

**2. A round dot with a hard edge reads as `stripes` on a finely sided cylinder.**
- Input: an open tube of radius 10, from y = 0 to 50, with 256 sides that are two triangles each. Take
  it as a model with a longest side of 1.6. u is 1 in the cells less than 5 from (10, 25, 0), and 0
  elsewhere. Read it.
- Right answer: `spots`. By NOTES.md's rule 7, plain dots are spots wherever they lie, and a blob's
  roundness leaves out the zigzags of a hard edge. This one has 517 cells and is far from any border, so
  README.md's warning doesn't cover it. With a soft edge it's `spots`, with a roundness of 1.00.
- It did: `stripes`, with 1 blob whose roundness is 0.40. So did all of 100 such dots at random cells,
  with a radius of 5 or of 8. With 128 sides, 41 of 100 with a radius of 5 did, and with 64 sides none.

**3. A pattern that's rubbed out in three equal strokes reads as 158 spots.**
- Input: settle README.md's first example, and keep its v as `start`. Paint v three times with
  `-min(start[i] / 3.0, simulation.amounts.v[i])`, which like README.md's eraser takes no more than a
  cell has. Read v.
- Right answer: `uniform`, with no blobs, as it is after two strokes of a half. All that's left is
  rounding, at most 2.8e-17 where there was 0.37, and anyone would call that uniform (rule 7).
- It did: `spots`, with 158 blobs where there had been 29. In 4, 5 and 10 parts there are 98, 63 and 27.
  The reading is right again once the run has settled.

### For the owner to decide
These follow from what README.md or NOTES.md says, but could hurt a user.
- **Should an eraser stop at 0?** This is NOTES.md's open question. Rounding alone can trip it: of three
  plain strokes of `-start[i] / 3.0` in bug 3, the last is refused whole.
- **Should a dab that's undone bring back a substance that had died out?** Settle the first example,
  and then again with a kill of 0.08, so that v is `uniform` at 2e-45. Add 0.5 to v in cell 0, and take
  it away. v now reads as `spots`, with 1 blob.
- **Should `carry` be the way to make a stroke on a model?** README.md suggests it, but a merged cell
  takes the least. So 1 on the four vertices of a cube's face, and 0 on the rest, becomes a stroke of
  all 0, with no warning.
- **Should a run with a very late clock take a stroke?** One cell with rates of 0, u = 1 and a reaction
  of -u^3 settles at time 8.8e23. After a dab of 1, a budget of time 1 ends `out_of_time` with u still
  1, where it should be 0.58. A call with the default budget is then refused as making u negative.
- **Are fans of thin triangles too slow?** A flat square of side 40 with 20 vertices along each side is
  cut as a fan from one corner, and divided to 1.6. Its shortest side goes from 2 to 0.03, and 40,000
  steps of the first example's reaction reach time 46. An octagon of about that size, cut and divided
  the same way, reaches 10,000 in 15,584 steps.

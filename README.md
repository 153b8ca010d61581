# turing
This package grows spots and stripes, like those on an animal's coat, on a grid or a triangle mesh.
It's for making textures, and for showing how such patterns arise.

You describe two substances, u and v: how much of each there is at the start, how fast they spread and
how they react. The package picks stable time steps, and runs until the pattern settles or your budget
ends. It returns the amounts, the blobs above a threshold, and a label, which is `spots`, `stripes` or
`uniform`. You can also paint into a run, and bake the pattern to a texture for an exported model.

The next three sections show those jobs. After them come [the warnings](#what-to-watch-out-for),
[the details](#the-details) and [what's proved](#whats-proved-and-what-isnt).

## Growing a pattern
Make a program, and add this package to it:

```sh
stet new coat tool empty
cd coat
stet add PATH/TO/THIS/FOLDER local/turing
```

Put this in src/main.stet, and run it with `stet build && tmp/main`:

```stet
import random
import local/turing { Budget, Reading, Simulation, Substance, Surface }

fn main() {
  // Start with a ragged patch of v in a sea of u.
  var rng = random.new(1)
  v = List.filled_by(64 * 64, i => if i % 64 < 8 and i / 64 < 8 { rng.float() / 2.0 } else { 0.0 })
  var simulation = Simulation.new(
    Surface.grid(64, 64, wrap: :both),
    Substance { rate: :everywhere(0.16), amounts: v.map(amount => 1.0 - 2.0 * amount) },
    Substance { rate: :everywhere(0.08), amounts: v },
  )

  outcome = simulation.run(
    (_cell, a, b) => turing.gray_scott(a, b, feed: 0.03, kill: 0.062),
    Budget { steps: 50_000 },
    Reading { substance: :v },
  )

  // outcome.amounts.v[y * 64 + x] is a texture that tiles.
  Console.print("{outcome.ending}: {outcome.pattern.label}, {outcome.pattern.blobs.size} blobs")
}
```

This prints `settled: spots, 29 blobs`. The reaction's `feed` and `kill` decide what grows, so a feed of
0.029 and a kill of 0.057 give a maze of stripes.

To see some patterns, run `stet build demo/main.stet -o tmp/demo && tmp/demo` in this package's folder.
It draws a leopard's coat, a zebra's and a tapering tail in the terminal.

## Painting into a run
A stroke adds a number to one substance in each cell. Positive numbers dab some in, negative ones rub
some out, and 0 leaves a cell alone. To rub out half of the spots and watch them heal, add this to the
end of the first example's `main`:

```stet
  // This eraser takes up to 1 from each cell on the left, but never more than the cell has.
  eraser =
    List.filled_by(64 * 64, i => if i % 64 < 32 { -min(1.0, outcome.amounts.v[i]) } else { 0.0 })
  simulation.paint(:v, eraser)
  for _ in 0..3 {
    Console.print("{simulation.pattern(Reading { substance: :v }).blobs.size} blobs")
    _ = simulation.advance(
      (_cell, a, b) => turing.gray_scott(a, b, feed: 0.03, kill: 0.062),
      Budget { time: 1000.0 },
    )
  }
```

This goes on to print 17, 19 and 23 blobs.

## Baking a texture for a model
`Model.new` merges the vertices that an exporter split along the seams, and divides the triangles so
that there's room for a pattern. You run its surface like any other, and bake the amounts.

This example saves cube.png, and it won't build until your program is allowed to. So put it in
src/main.stet and run `stet needs --fix`, which adds `may edit cube.png` to your package.stet. Then run
it as before.

```stet
import io
import vectors { vec3 }
import local/turing { Budget, Model, Reading, Simulation, Substance, Vertex }

fn main() {
  // A cube as it's exported. Each face has its own four vertices, and its own patch of the texture.
  axes = [vec3(24.0, 0.0, 0.0), vec3(0.0, 24.0, 0.0), vec3(0.0, 0.0, 24.0)]
  var vertices = List<Vertex>(), triangles = List<[Int; 3]>()
  for face in 0..6 {
    (column, row, first) = (F64(face % 3), F64(face / 3), vertices.size)
    triangles.extend([[first, first + 1, first + 2], [first, first + 2, first + 3]])
    for (a, b) in [(0.0, 0.0), (1.0, 0.0), (1.0, 1.0), (0.0, 1.0)] {
      position = axes[face % 3] * row + axes[(face + 1) % 3] * a + axes[(face + 2) % 3] * b
      (s, t) = ((column + 0.05 + 0.9 * a) / 3.0, (row + 0.05 + 0.9 * b) / 3.0)
      vertices.push(Vertex { position, s, t })
    }
  }

  model = Model.new(vertices, triangles, longest_side: 1.6)
  v = model.positions.map(p => if (p - vec3(0.0, 2.0, 5.0)).length() < 5.0 { 0.25 } else { 0.0 })
  var simulation = Simulation.new(
    model.surface,
    Substance { rate: :everywhere(0.16), amounts: v.map(amount => 1.0 - 2.0 * amount) },
    Substance { rate: :everywhere(0.08), amounts: v },
  )

  outcome = simulation.run(
    (_cell, a, b) => turing.gray_scott(a, b, feed: 0.03, kill: 0.062),
    Budget { time: 10_000.0 },
    Reading { substance: :v },
  )

  io.save("cube.png", model.bake(outcome.amounts.v, 512, 512).png())
  Console.print("{outcome.pattern.label}, {outcome.pattern.blobs.size} blobs")
}
```

This prints `spots, 23 blobs`. In cube.png, a spot that's cut by one face's edge goes on in the next face.

## What to watch out for
### When a run settles
- Settling is a judgment from the run so far, so a pattern that pauses for long enough can pass for
  settled. A lone spot can do that before it grows into a stripe, as the first example's does with a
  feed of 0.06 and a kill of 0.065. A smaller `imbalance` helps: there, give `Simulation.new` a
  `Tolerances { imbalance: 0.001 }`.
- Each change of reaction between calls can double the wait to settle. A new simulation from the same
  amounts avoids that.
- Some patterns drift forever, too fast to count as settled, and end by their budget.
- Change that's about 1e12 times slower than the fastest spreading, or than the same substance's
  fastest reaction, passes for rest. So starting noise of 1e-11, or a dab of 1e-10 in one cell, may
  never grow.
- A finished pattern can hide a faint ripple that's growing, so long as that changes by less than 1% of
  the pattern's fastest spreading. That can't happen if walls or gaps cut the two apart, but a door, a
  line of slow cells or a wall for just one substance isn't enough. To let such a ripple grow, give an
  `imbalance` of 0 and a budget of time.

### When you read a pattern
- A diagonal line of single cells that don't touch is `spots`.
- A hard-edged shape at a border can be misread if it's only a few cells across, or is in a ragged
  corner of a mesh. On a mesh, the side of a wall is a ragged border.
- A dot or a stripe on long, thin triangles can be misread if it's less than about three of their
  lengths across, however many cells it has. To shorten them, give `Model.new` a smaller longest side.

### When you paint
- An eraser mustn't take more than a cell has, or the whole stroke fails.
- A strong dab can lift the default threshold above the pattern for a while, since that's halfway to the
  largest amount. Then only the dab is read, so a maze can be `spots`. To read the pattern, keep
  `pattern.threshold` from just before the dab, and give it as the `Reading`'s `threshold`. Or run on
  until the dab has spread.
- The clock can't count a step under about 2e-16 of its time. If a stroke sets off a reaction that's
  faster than that, the next call may be refused, where a new simulation would go on.
- A stroke that `model.carry` takes from just one side of a seam is lost on the seam, since a merged cell
  takes the least of its vertices' numbers. Give the number to the vertices on both sides, or make the
  stroke from `model.positions`.

### When you use a mesh or a model
- `Surface.mesh` takes a texture seam for a border. So give an exported model to `Model.new`, which
  merges seams and a sphere's poles.
- A vertex in the middle of another triangle's side doesn't join the two. It leaves a crack, with no
  warning, and dividing doesn't close it. Split that triangle at the vertex.
- A corridor between walls that's one vertex wide may be closed.
- A `uniform` result still bakes at full contrast, since a PNG is stretched from its least number to its
  greatest, however close they are. Look at the label before you save one.
- Row 0 of a picture is on top, so t runs down the PNG. If your t runs up, give `1 - t`.

## The details
NOTES.md has the finer rules that aren't given here.

### Surfaces and substances
| Call | What it does |
|-|-|
| `Surface.grid(width, height, wrap, spacing)` | It makes square cells, which are numbered row by row and touch along their sides, but not at their corners. `wrap` is `:neither` (the default), `:x`, `:y` or `:both`. |
| `Surface.mesh(vertices, triangles)` | It makes a cell for each vertex, and they touch along the triangles' sides. Obtuse triangles, borders, fins and either winding are fine. A mesh is rejected if a triangle's shortest side is under a millionth of its longest, since its steps would be too short to get anywhere. |
| `surface.total(amounts)` | It adds up a substance. An amount is per unit of area, and `surface.areas` has the areas. |
| `Substance { rate, amounts }` | The rate is `:everywhere(rate)` or `:by_cell(rates)`. A cell whose rate is 0 is a wall, and nothing spreads past a line of walls that touch. A line of slow cells holds a substance back. |

### Running
| Call | What it does |
|-|-|
| `Simulation.new(surface, u, v, tolerances)` | It checks the input. Like the surfaces, it fails with a `Problem` that says what's wrong. `Tolerances { accuracy, imbalance }` makes the steps or the settling stricter or looser. |
| `simulation.run(reaction, budget, reading)` | It returns the `ending` (`:settled`, `:out_of_steps` or `:out_of_time`), the `amounts` and the `pattern`. Call it again to go on. |
| `simulation.advance(reaction, budget)`, `simulation.pattern(reading)` | These are the two halves of `run`. For an animation, advance by `Budget { time: 10.0 }` for each frame, and draw `simulation.amounts`. |
| `simulation.paint(which, numbers)` | It adds a number for each cell to `:u` or `:v`. |

- **A reaction** is `(cell, u, v) => (u's rate of change, v's)`, so it can vary by place.
  `gray_scott`, `schnakenberg` and `no_reaction` are ready-made.
- **A budget** is a number of steps (100,000 by default), a span of simulated time, or both.
- **A step** that would make an amount negative, infinite or NaN, or isn't accurate enough, is retried
  at half its length. If no length works, the call fails with a `Refusal`, and the simulation keeps
  its last good amounts. In a step, an amount under 2.2e-308, the smallest normal float, becomes 0.
- **Settled** means that nothing is changing, or that spreading and reaction have canceled to within
  1% for the latter half of the run, while the pattern has neither grown nor faded. That 1% is the
  `imbalance`. The pattern may still be sliding slowly.
- **Each part has to have settled,** if walls or gaps cut the surface into parts that neither substance
  flows between. Each is judged by its own cells and peaks, and all have to pass at the same moment, so
  they may take longer than any would alone. Cells that exchange nothing with any other count as one
  part.

### Reading a pattern
- **A reading** chooses the substance (u by default) and the threshold (by default, halfway between
  the smallest amount and the largest). Each blob has its `cells`, `area`, `outline` and `roundness`.
- **The label** is `uniform` if the amounts are flat, have died out or nowhere cross the threshold.
  It's `spots` if most of the outline goes around blobs or holes that are at most about three times
  as long as they're wide, and otherwise `stripes`. `pattern.spot_share` shows how close that was.
- **Amounts are flat** if they differ by at most 1% of the largest, which is the reading's
  `least_contrast`. If they're flat or have died out, the default threshold is the largest amount in any
  cell, even a shut one, so there are no blobs unless you give a threshold.
- **A shut cell** is a wall for both substances, and the others are open. If every cell is shut, they
  all count as open. The label, `spot_share`, the default threshold, and whether the amounts are flat or
  have died out go by the open cells alone, with a shut cell's side as a border. Blobs and their
  measurements take no notice of walls.
- **At a border,** a disc that's cut or grazed is a spot, so long as its center is on the surface. Two
  halves with a straight line between them are stripes, at any angle. So is a corner that's cut off
  straight, unless it has under a tenth of the area beyond the cut. Then it goes by its length and width.

### Strokes
- **You can paint** any cell of any surface, even a wall, before the first step or between any two
  calls. The amounts and the pattern show it at once. The clock and the counts of steps and retries
  stay as they were, and a stroke that's all 0 changes nothing.
- **A stroke is a `Problem`,** and changes nothing, if its length is wrong, a number isn't finite, or
  it would leave an amount negative or infinite. Those are checked in that order, and a problem with a
  cell names the first that has it.
- **The next call goes on from the painted amounts,** also if the run had settled. A balance from before
  the stroke doesn't count. The next has to last for the latter half of the time since the run last
  settled, or since its start if it never has.
- **The next step's length is chosen afresh,** as at the start. One that's as short as the clock can count
  only has to be accurate beside the peaks from before the stroke, so a run that's wiped clean can start
  again.

### Dying out
What's left of a substance may be very uneven, but it isn't a pattern. Only the open cells count here,
and what a stroke does in shut ones has no say. A dab is a stroke that adds to any open cell, even if it
rubs out others.

- **A substance that fades away** has died out once it's under a millionth of its peak. It's fading if
  its largest amount would lose a quarter by going on at the last step's pace for as long again, and is
  under half of any remnant at which it has stopped before.
- **A steady pattern** is read down to 1e-12 of the peak. Below that it counts as having died out too, and
  passes for settled even if it's still falling. To go further, start a new simulation from its amounts.
- **A stroke starts the peak again** from the painted amounts, so a faint dab shows, and that substance is
  no longer fading. The other keeps its history. But rubbing alone doesn't bring back one that has died
  out.
- **A substance that's rubbed out** has died out while no cell has more than 1e-12 of the most that there
  has been since it was last dabbed, or since the start. That counts the amounts that the dab left, and
  every step since. Nothing can tell rounding from a real amount so small, so this includes an amount of
  1 beside a rubbed-out 1e20, and one that's rubbed to just above the limit and then falls below it.
  It's read again once it's dabbed, or grows back above the limit. Only the reading changes: the amounts
  stay exactly as painted, and the run follows them.

### Models and pictures
| Call | What it does |
|-|-|
| `Model.new(vertices, triangles, merge_distance, longest_side)` | Vertices that are no farther apart than the merge distance become one cell, also by a chain of them, at the lowest-numbered one. By default that's a millionth of the bounding box's diagonal. Triangles that collapse are dropped, and vertices that no triangle names are ignored. If you give a longest side, each triangle with a longer one is divided in its own plane. |
| `model.surface`, `model.positions`, `model.cells` | These are the surface to run, each cell's position, and each vertex's cell, or none. |
| `model.carry(numbers)` | It turns a number for each vertex, such as a painted rate or a stroke, into one for each cell. A merged cell takes the least, so a wall that's painted on one side of a seam holds. A cell that dividing made takes the linear blend of its triangle's three. |
| `model.bake(numbers, width, height, margin)` | It turns a number for each cell into a `Picture`, from 1 to 8,192 texels each way. |
| `picture.texels` | Texel (x, y) is number `y * width + x`, and is none if it's empty. Its center is at s = (x + 0.5) / width and t = (y + 0.5) / height. |
| `picture.png()` | It returns an 8-bit gray PNG, from 0 for the least number to 255 for the greatest. Empty texels are 0, and so is a picture whose numbers are equal. It isn't compressed. |

- **A texel is covered** if its center is in a triangle's texture coordinates, or on an edge, and
  takes the blend of the cells around that point. Where triangles overlap, the first listed wins. What
  lies outside 0 to 1 is cut off.
- **The margin** is 4 texels by default. Within it, an uncovered texel copies the nearest covered one,
  or the lowest-numbered of those, so that filtering doesn't show seams.
- **Dividing can make up to 2,000,000 cells in all,** counting the model's own. It makes about 2.5 for
  each square of the longest side. Beyond that it fails with `:too_many_cells`: at once if it's far
  over, and in about 3 seconds if it's close.
- **A `Problem`** names a vertex or a triangle by your own number for it.

### Speed
- On four cores, a step takes 5 to 10 ns a cell on a grid, and about 35 ns on a mesh.
- The fastest cell sets the step for all, so halving the spacing takes four times the steps, and so does
  halving a mesh's shortest edges. Dividing keeps a model's own short sides, and makes more where many
  thin triangles meet at a point, so such a model still takes short steps.
- On a mesh, each substance whose rates differ by more than a factor of two makes `Simulation.new`
  repeat the work of `Surface.mesh`. That work can grow as the square of a fan of long, thin triangles:
  an ellipse that's one fan of 16,000 takes about 15 s.
- A stroke takes about 3 ns a cell, or 15 ns on a grid of 16 million or one that's cut into tiny parts.
- Taking a model of 200,000 triangles and baking it at 2,048 by 2,048 takes about a second. Dividing into
  nearly 2,000,000 cells takes about 9 s and 2 GB, and the largest picture 10 to 20 s and 1 GB.

## What's proved, and what isn't
A proof covers every input, and a test only those that it tries. `stet prove` checks the proofs, and
`stet test --scripts` runs the tests.

### Proved
These are proved of the calls that return or fail. They don't rule out a panic.
- **Blobs.** Every cell above the threshold is listed in exactly one blob, once. No other cell is
  listed, and no blob is empty. Two such cells share a blob exactly when a path of such cells joins
  them. A threshold that you ask for is the one that's used.
- **Touching.** A grid has the width, height and wrap that you asked for. Its cells touch exactly
  along their sides, including those that wrap, and a mesh's along the sides of the triangles that it
  kept. Which it keeps is only tested.
- **Valid amounts.** A simulation never holds an amount that's negative, infinite or NaN. That's
  because every step and stroke is checked as it runs. The proof shows that the check covers every
  cell and can't be skipped, and that a refused step leaves the amounts and the time alone.
- **Conservation, flow by flow.** Whatever flows out of a cell flows into exactly one cell, as the
  very same number, unless the rate between them overflows. Flows are turned into amounts by the same
  areas that `surface.total` uses. `advance` changes the amounts only by the steps that it counts, and
  a step only by those flows and the reaction, except that an amount under 2.2e-308 becomes 0. That a
  total therefore stays the same, up to rounding, is only tested.
- **Step length.** No step is longer than the stable limit that was worked out for either substance.
  That those limits are right is only tested.
- **Budgets.** A call never takes more steps or simulated time than its budget, and it only says that
  it ran out of one when it has. Each step moves the clock by its own length. Times are rounded, so a
  budget under about 1e-16 of the clock runs out at once.
- **Settled.** A call only says so if each substance is at rest or in balance at that moment, in each
  part of the surface. Every cell is in some part. That the parts are the right ones is only tested.
  - At rest: at its present pace, for as long again, no cell would change by more than a trace of the
    substance's peak, or rise by more than a trace of the most that the part has now.
  - In balance: there's a pattern in that part, and none of its cells changes faster than `imbalance`
    times the fastest spreading in it.

  It isn't proved that a settled pattern has stopped growing. The checks for that are only tested, as
  are keeping track of the peak and how far ahead a short run looks.
- **`run`** keeps all that `advance` and `pattern` promise, and returns the simulation's own amounts
  and their pattern. A new simulation starts from the amounts and the tolerances that you gave.
- **Strokes.** `paint` adds each number to the substance that you name. The other substance, each
  cell whose number is 0, the clock, the counts, the rates and the tolerances stay exactly as they
  were. It fails exactly when the length is wrong, a number isn't finite or an amount would be negative
  or infinite. A stroke that fails or is all 0 leaves the whole simulation as it was. Which cell a
  problem names is only tested.
- **`Surface.mesh` always comes to an end.** That's because it limits how often it flips each edge.
  That real meshes stay far below the limit is only tested.
- **Baking.** No texel's number is outside the range of those that you gave, even by rounding. The
  picture has the size that you asked for, and `bake` fails exactly when its size, its margin or your
  numbers are invalid.
- **Carrying.** Given a finite number for every vertex, `carry` succeeds, and each vertex's cell gets
  the least of the numbers of the vertices that have that cell. Which cell a vertex has is only tested.

The proofs hold for any reaction. `stet prove` says that they're "only for the closures that this
program passes", but proved.stet passes one that looks its answers up in an arbitrary table, and any
reaction acts like some table during a call. That last step is an argument, which Stet doesn't check.

### Only tested
- With reactions off, each total stays the same up to rounding, and there's no new peak or dip.
  That's tried on generated grids and crumpled meshes, and totals also on a million cells and over
  60,000 steps.
- After a stroke, totals keep what it added, a faint dab isn't read as having died out, and the run
  settles again, but not on its old balance. Nor does it settle while a ripple grows that was painted
  on level amounts, even if there's a finished pattern in another part.
- What's rubbed out has died out by the rule above, on generated rubs, dabs and growth.
- Walls hold, on grids, on generated meshes and on one of 160,000 vertices. On generated meshes, slow
  cells let through no more than their rate allows.
- A substance spreads at the right speed, and a mesh has the right areas. Runs match exact solutions:
  decay, and waves that fade on a line and on a sphere. Reactions that switch on are followed, in any
  units, and at any accuracy if the run starts on the switch.
- A blob has the right area, outline and roundness. The default threshold, and what's flat or has died
  out, follow the rules above.
- A room is read as it would be without the shut cells around it, whatever they hold.
- The labels are right on drawn and grown patterns, on generated discs and halves at borders and walls,
  and on generated dots and stripes on long, thin triangles.
- A mesh is rejected as pinched exactly when it has a triangle with too short a side.
- Merging, which texels are covered and what they get, and margins are each compared with a slow, plain
  version on generated input. A PNG's bytes are compared with what Python's zlib gives.
- Dividing leaves no side too long, the pieces tile their triangle, and numbers are blended linearly.
  Generated models that are split and divided keep their area, their pieces, their walls and their
  totals.
- Good input is accepted, steps are retried before they're refused, and a run which has stopped changing
  does settle. Generated runs with known ends (a leaky tank, a growing ripple, a substance that comes
  back, tiny cells, a very fast reaction) only settle at those ends.

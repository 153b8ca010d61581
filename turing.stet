// Runs two reacting, spreading substances over a grid or a mesh, and says whether they made spots,
// stripes or neither. README.md has an example.

pub module

import ./amounts
import ./cells
import ./grid
import ./model
import ./pace
import ./pattern
import ./picture
import ./problem
import ./simulation
import ./stepper
import ./substance
import ./surface
import ./watch

pub type PictureSide = picture.PictureSide

// Where the substances live.
pub type Surface = surface.Surface
pub type Wrap = grid.Wrap
pub type Edge = cells.Edge

// An exported model, which gives a surface, and its texture.
pub type Model = model.Model
pub type Vertex = model.Vertex
pub type Picture = picture.Picture

// The substances.
pub type Substance = substance.Substance
pub type Rate = substance.Rate
pub type Which = amounts.Which
pub type Pair<T> = amounts.Pair<T>

// Running them.
pub type Simulation = simulation.Simulation
pub type Budget = simulation.Budget
pub type Timespan = simulation.Timespan
pub type Ending = simulation.Ending
pub type Tolerances = simulation.Tolerances
pub type Accuracy = pace.Accuracy
pub type Imbalance = watch.Imbalance

// What they made.
pub type Outcome = simulation.Outcome
pub type Pattern = pattern.Pattern
pub type Label = pattern.Label
pub type Blob = pattern.Blob
pub type Reading = pattern.Reading
pub type Threshold = pattern.Threshold
pub type Contrast = pattern.Contrast

// Failures: input that's rejected, and a step that can't be taken.
pub type Problem = problem.Problem
pub type Refusal = stepper.Refusal

// Some well-known reactions. Each returns how fast it changes u and v.

// Turns the reactions off, so that the substances only spread.
pub fn no_reaction(_cell: Int, _u: F64, _v: F64) -> (F64, F64) { (0.0, 0.0) }

// Gray and Scott's: v eats u to make more of itself, while u is fed in and v is drained. Start from
// u = 1 and v = 0 with a few patches of v, and have u spread twice as fast.
pub fn gray_scott(u: F64, v: F64, feed: F64, kill: F64) -> (F64, F64) {
  eaten = u * v * v
  (feed * (1.0 - u) - eaten, eaten - (feed + kill) * v)
}

// Schnakenberg's: u eats v to make more of itself, while they're fed in at the rates a and b. Start
// from u = a + b and v = b / (a + b)^2 with a little noise, and have v spread much faster.
pub fn schnakenberg(u: F64, v: F64, a: F64, b: F64) -> (F64, F64) {
  eaten = u * u * v
  (a - u + eaten, b - eaten)
}

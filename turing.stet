// Runs two reacting, spreading substances over a grid or a mesh, and says whether they made spots,
// stripes or neither. README.md has an example.

pub module

import ./amounts
import ./cells
import ./grid
import ./pace
import ./problem
import ./settling
import ./simulation
import ./stepper
import ./substance
import ./surface

// Where the substances live.
pub type Surface = surface.Surface
pub type Wrap = grid.Wrap
pub type Edge = cells.Edge

// The substances.
pub type Substance = substance.Substance
pub type Rate = substance.Rate
pub type Which = amounts.Which
pub type Pair<T> = amounts.Pair<T>

// Running them.
pub type Simulation = simulation.Simulation
pub type Budget = simulation.Budget
pub type Timespan = simulation.Timespan
pub type Ending = simulation.Ending
pub type Tolerances = simulation.Tolerances
pub type Accuracy = pace.Accuracy
pub type Imbalance = settling.Imbalance

// Failures: input that's rejected, and a step that can't be taken.
pub type Problem = problem.Problem
pub type Refusal = stepper.Refusal

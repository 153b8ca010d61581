// Runs two reacting, spreading substances over a grid or a mesh, and says whether they made spots,
// stripes or neither. README.md has an example.

pub module

import ./cells
import ./grid
import ./problem
import ./surface

pub type Surface = surface.Surface
pub type Wrap = grid.Wrap
pub type Edge = cells.Edge
pub type Problem = problem.Problem

// Grows three patterns, and draws each in the terminal with its label.

import math { tau }
import random
import turing { Budget, Outcome, Rate, Reading, Simulation, Substance, Surface }
import vectors { vec3 }

const width = 72
const height = 36

fn main() {
  // Both substances spread faster toward the right, which makes the spots there larger.
  larger = List.filled_by(width * height, cell => 0.08 + 0.16 * F64(cell % width) / F64(width))
  show("Leopard", gray_scott(:by_cell(larger), :by_cell(larger.map(x => x / 2.0)), 0.03, 0.062), :v)
  show("Zebra", gray_scott(:everywhere(0.12), :everywhere(0.06), 0.029, 0.057), :v)
  show("A tapering tail, unrolled", tail(), :u)
}

// Grows a pattern from scattered patches, on a grid whose top and bottom are joined.
fn gray_scott(u_rate: Rate, v_rate: Rate, feed: F64, kill: F64) -> Outcome {
  var rng = random.new(1)
  v = List.filled_by(width * height, cell => {
    is_in_patch = cell % width % 24 < 6 and cell / width % 18 < 6
    if is_in_patch { 0.5 * rng.float() } else { 0.0 }
  })

  var simulation = Simulation.new(
    Surface.grid(width, height, wrap: :y),
    Substance { rate: u_rate, amounts: v.map(amount => 1.0 - 2.0 * amount) },
    Substance { rate: v_rate, amounts: v },
  )

  simulation.run((_, a, b) => turing.gray_scott(a, b, feed, kill), reading: Reading {
    substance: :v,
  })
}

// Grows a pattern from noise on a cone. Where that's too thin for spots, they turn into rings.
fn tail() -> Outcome {
  rows = 16
  vertices = List.filled_by(width * rows, vertex => {
    along = F64(vertex % width)
    radius = 3.6 - 2.8 * along / F64(width)
    angle = tau * F64(vertex / width) / F64(rows)
    vec3(along, radius * angle.cos(), radius * angle.sin())
  })

  var triangles = List<[Int; 3]>()
  for vertex in 0..vertices.size {
    below = (vertex + width) % vertices.size
    if vertex % width > 0 {
      triangles.extend([[vertex - 1, vertex, below], [vertex - 1, below, below - 1]])
    }
  }

  var rng = random.new(1)
  var simulation = Simulation.new(
    Surface.mesh(vertices, triangles),
    Substance { rate: :everywhere(1.0), amounts: vertices.map(_ => 1.0 + 0.1 * rng.float()) },
    Substance { rate: :everywhere(14.0), amounts: vertices.map(_ => 0.9) },
  )

  simulation.run((_, u, v) => turing.schnakenberg(u, v, 0.1, 0.9), Budget { time: 300.0 })
}

// Each character is two cells, one above the other.
fn show(title: Str, outcome: Outcome, which: turing.Which) {
  pattern = outcome.pattern
  Console.print(
    "{title}: {pattern.label} ({pattern.blobs.size.with_noun("blob", "blobs")}, {outcome.ending})"
  )

  is_above = outcome.amounts.of(which).map(amount => amount > pattern.threshold)
  for start in 0..is_above.size by 2 * width {
    var line = ""
    for cell in start..start + width {
      line.add(half_blocks(is_above[cell], is_above[cell + width]))
    }

    Console.print(line)
  }

  Console.print("")
}

table half_blocks(upper: Bool, lower: Bool) -> Str {
  true  | true  => "█"
  true  | false => "▀"
  false | true  => "▄"
  false | false => " "
}

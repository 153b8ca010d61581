// Carrying numbers from a model's vertices to its cells.

import random
import turing { Budget, Substance, Vertex }
import vectors { vec3 }
import ../fixtures/exports
import ./helpers { spread }

test "a merged cell takes the least of its vertices' numbers" {
  model = exports.three_blades().model(merge_distance: 0.1)
  carried = model.carry([5.0, 1.0, -1.0, 2.0, 3.0, 4.0, 7.0, 8.0, 9.0])
  expect carried == [2.0, 1.0, -1.0, 3.0, 4.0, 8.0, 9.0]
}

test "each cell has the number of one of its own vertices, and none has less" (seed: u16) {
  var rng = random.new(seed)
  given = exports.split(exports.crumpled(seed), seed)
  numbers = given.vertices.map(_ => rng.normal())
  model = given.model()
  named = List.filled_by(72, vertex => vertex).filter(v => given.triangles.any(t => t.has(v)))
  for cell, number in model.carry(numbers) {
    own = named.filter(vertex => given.vertices[vertex].position == model.positions[cell])
    expect own.map(vertex => numbers[vertex]).min() == number
  }
}

test "there has to be a finite number for each vertex that a triangle names" {
  var cube = exports.cube(2.0)
  cube.vertices.push(Vertex { position: vec3(0.0, 0.0, 0.0), s: 0.0, t: 0.0 })
  model = cube.model()
  expect model.carry([1.0; 8]) fails :not_one_per_vertex(8, 25)
  expect model.carry([1.0; 26]) fails :not_one_per_vertex(26, 25)

  var numbers = [1.0; 25]
  numbers[24] = each(F64.nan(), -F64.infinity())
  expect model.carry(numbers) == [1.0; 8]
  numbers[17] = numbers[24]
  expect model.carry(numbers) fails :bad_number_at_vertex(17)
}

test "a wall that's painted on one side of a seam holds, and without it the seam is open" {
  model = exports.two_squares().model()
  amounts = model.positions.map(p => F64(Int(p.x < 9.0)))
  walled = model.carry([1.0, 0.0, 0.0, 1.0, 1.0, 1.0, 1.0, 1.0])
  end = spread(
    model.surface,
    Substance { rate: :by_cell(walled), amounts },
    Substance { rate: :by_cell(model.carry([1.0; 8])), amounts },
    Budget { time: 100.0 },
  )

  expect end.u == amounts and end.v.all(amount => amount > 0.1)
}

// README.md warns of this.
test "a stroke that's carried from just one side of a seam is lost on the seam" {
  model = exports.two_squares().model()
  stroke = model.carry([1.0, 1.0, 1.0, 1.0, 0.0, 0.0, 0.0, 0.0])
  expect stroke == model.positions.map(p => F64(Int(p.x == 0.0)))
  expect stroke.size == 6 and stroke.sum() == 2.0
}

// Baking a number for each cell into the texels that a model covers.

import random
import turing { Model, Picture, Vertex }
import vectors { vec3 }
import ../fixtures/exports { Export }
import ./helpers { is_close, pattern_of }

// Returns a picture of numbers that are given by vertex, with no margin.
fn bake(model: Model, numbers: [F64], width: Int, height: Int) -> Picture {
  model.bake(model.carry(numbers), width, height, margin: 0.0)
}

fn drawn(picture: Picture) -> Text {
  picture.texels.map(texel => texel.map(number => "{number}") else "-").join(" ")
}

test "a square's texels are the blend at their centers, even on its diagonal" {
  model = exports.unit_square().model(longest_side: each(none, 0.3))
  numbers = model.positions.map(p => p.x + 2.0 * p.y)
  picture = model.bake(numbers, 4, 2)
  expect picture.width == 4 and picture.height == 2 and picture.texels.size == 8
  for i, expected in [0.625, 0.875, 1.125, 1.375, 1.625, 1.875, 2.125, 2.375] {
    expect picture.texels[i] is some(number) and is_close(number, expected)
  }

  expect picture.png().contains([0, 0, 36, 73, 109, 0, 146, 182, 219, 255])

  for i, texel in model.bake(numbers, 49, 49, margin: 0.0).texels {
    expect texel is some(number) and is_close(number, (F64(i % 49 + 2 * (i / 49)) + 1.5) / 49.0)
  }
}

test "a picture has the detail that dividing added" {
  model = exports.unit_square().model(longest_side: 0.1)
  for i, texel in model.bake(model.positions.map(p => p.x * p.x), 20, 20, margin: 0.0).texels {
    expect texel is some(number) and number.is_near(((F64(i % 20) + 0.5) / 20.0).powi(2), 0.0025)
  }
}

// README.md warns of this.
test "amounts that read as uniform still bake at full contrast" {
  model = exports.unit_square().model()
  amounts = model.positions.map(p => if p.x == 0.0 { 1.0 } else { 1.001 })
  expect pattern_of(model.surface, amounts).label == :uniform

  // A row begins with a 0, which says that it isn't filtered.
  expect model.bake(amounts, 4, 1).png().contains([0, 0, 85, 170, 255])
}

// The first carries 1, and the second 3.
fn far_squares(left: F64, margin: F64 = 0.0) -> Text {
  (across, down) = (vec3(1.0, 0.0, 0.0), vec3(0.0, 1.0, 0.0))
  var given = Export {}
  given.add_square(vec3(0.0, 0.0, 0.0), across, down, 0.0, 0.2)
  given.add_square(vec3(100.0, 0.0, 0.0), across, down, left, 1.5)
  model = given.model()
  drawn(model.bake(model.carry([1.0, 1.0, 1.0, 1.0, 3.0, 3.0, 3.0, 3.0]), 10, 1, margin))
}

test "what's outside the picture is cut off, and the first triangle wins an overlap" {
  expect far_squares(0.7) == "1 1 - - - - - 3 3 3"
  expect far_squares(0.1) == "1 1 3 3 3 3 3 3 3 3"
}

test "an empty texel copies the nearest covered one within the margin, or the first of two" {
  expect far_squares(0.7, margin: 2.0) == "1 1 1 1 - 3 3 3 3 3"
  expect far_squares(0.7, margin: 3.0) == "1 1 1 1 1 3 3 3 3 3"
}

test "the margin is 4 texels unless it's given, and is measured straight" {
  model = laid_out([(0.0, 0.0), (0.2, 0.0), (0.0, 0.2)]).model()
  texels = model.bake([1.0; 3], 6, 6).texels
  expect List.filled_by(6, y => texels[6 * y..][..6].count(t => t == 1.0)) == [5, 4, 4, 3, 1, 0]
}

test "a center on an edge is covered, though neither is exact as a float" {
  expect far_squares(0.55) == "1 1 - - - 3 3 3 3 3"
  expect far_squares(0.55 + 1e-12) == "1 1 - - - - 3 3 3 3"
}

// Returns one triangle for each three texture coordinates, apart from the others in space.
fn laid_out(coordinates: [(F64, F64)]) -> Export {
  var given = Export {}
  for z in 0..coordinates.size / 3 {
    given.add_triangle([vec3(0.0, 0.0, F64(z)), vec3(2.0, 0.0, F64(z)), vec3(0.5, 1.0, F64(z))])
  }

  for i, (s, t) in coordinates { given.vertices[i] = Vertex { ..given.vertices[i], s, t } }
  given
}

test "a triangle that's dropped, or is a line or a point in the texture, covers nothing" {
  whole = [(-1.0, -1.0), (3.0, -1.0), (-1.0, 3.0)]
  line = each([(0.05, 0.15), (0.15, 0.25), (0.85, 0.95)], [(0.25, 0.25); 3])
  var given = laid_out(whole[..] + line + whole)
  given.vertices[1].position = given.vertices[0].position
  picture = bake(given.model(), [1.0, 1.0, 1.0, 2.0, 2.0, 2.0, 3.0, 3.0, 3.0], 10, 10)
  expect picture.texels.all(texel => texel == 3.0)
}

test "texture coordinates can be as large as any float" {
  far = each(1e9, 1e17, 1e200, F64.max_value())
  given = laid_out([(-far, -far), (far, far), (far, -far)])
  expect drawn(bake(given.model(), [2.0, 2.0, 2.0], 3, 3)) == "2 2 2 - 2 2 - - 2"
}

test "no texel is outside the range that was given, however narrow or wide it is" (seed: u16) {
  var rng = random.new(seed)
  (low, high) = each((0.1, 0.1), (0.1, 0.1.nextafter(1.0)), (-F64.max_value(), F64.max_value()))
  model = exports.split(exports.crumpled(seed), seed).model(longest_side: 2.0)
  numbers = model.positions.map(_ => if rng.below(2) == 0 { low } else { high })
  for texel in model.bake(numbers, 9, 7).texels {
    if texel is some(number) { expect low <= number <= high }
  }
}

// Works in whole numbers, as the corners are on a lattice of half texels. That puts many centers
// exactly on an edge.
fn plain_texel(corners: [(Int, Int)], numbers: [F64], x: Int, y: Int) -> F64? {
  for first in 0..corners.size by 3 {
    weights = [0, 1, 2].map(k => {
      (from, to) = (corners[first + (k + 1) % 3], corners[first + (k + 2) % 3])
      (to.0 - from.0) * (2 * y + 1 - from.1) - (to.1 - from.1) * (2 * x + 1 - from.0)
    })

    if weights.sum() != 0 and weights.all(weight => weight * weights.sum() >= 0) {
      return [0, 1, 2].sum(k => F64(weights[k]) * numbers[first + k]) / F64(weights.sum())
    }
  }

  none
}

test "each texel is what trying every triangle in turn gives" (seed: u16) {
  var rng = random.new(seed)
  (width, height) = (1 + rng.below(11), 1 + rng.below(11))
  corners = List.filled_by(12, _ => (rng.below(2 * width + 7) - 3, rng.below(2 * height + 7) - 3))
  numbers = corners.map(_ => 1.0 + rng.float())
  var given = laid_out(corners.map(((x, y)) => (F64(x) / F64(2 * width), F64(y) / F64(2 * height))))
  for edit triangle in given.triangles { rng.shuffle(edit triangle) }

  picture = bake(given.model(longest_side: each(none, 0.6)), numbers, width, height)
  for i, texel in picture.texels {
    match plain_texel(corners, numbers, i % width, i / width) {
      some(expected) => expect texel is some(number) and is_close(number, expected)
      none => expect texel is none
    }
  }
}

test "a picture needs a size from 1 to 8,192, a real margin, and a finite number for each cell" {
  model = exports.cube(2.0).model()
  (width, height) = each((0, 4), (4, 0), (-1, -1), (8193, 1), (1, 8193), (Int.max_value(), 2))
  expect model.bake([1.0; 8], width, height) fails :bad_picture_size(_, _)
  expect model.bake([1.0; 8], 8192, 1) succeeds
  expect model.bake([1.0; 8], 1, 8192) succeeds
  expect model.bake([1.0; 8], 4, 4, each(-0.5, F64.nan(), F64.infinity())) fails :bad_margin(_)
  expect model.bake([1.0; 24], 4, 4) fails :not_one_per_cell(24, 8)

  var numbers = [1.0; 8]
  numbers[5] = each(F64.nan(), F64.infinity())
  expect model.bake(numbers, 4, 4) fails :bad_number_in_cell(5)
}

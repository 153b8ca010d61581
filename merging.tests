import random
import vectors { vec3 }

fn leaders_of_all(positions: [Vec3<F64>], reach: F64) -> List<Size> {
  find_leaders(positions, List.filled_by(positions.size, vertex => vertex), reach)
}

// Passes the lowest number between every pair that's close enough, until it has gone everywhere.
fn plain_leaders(positions: [Vec3<F64>], chosen: [Size], reach: F64) -> List<Size> {
  var leaders = List<Size>.filled_by(positions.size, vertex => vertex)
  for _ in chosen {
    for a in chosen {
      for b in chosen {
        is_close = (positions[a] - positions[b]).length_squared() <= reach * reach
        if is_close { leaders[a] = min(leaders[a], leaders[b]) }
      }
    }
  }

  leaders
}

// Whole numbers make many pairs that are exactly the distance apart.
test "the groups are those that comparing every pair finds, in any units" (seed: u16) {
  var rng = random.new(seed)
  (side, reach) = (2 + rng.below(14), F64(rng.below(8)) / 2.0)
  positions = List.filled_by(30, _ => {
    vec3(F64(rng.below(side)), F64(rng.below(side) - 3), F64(rng.below(3)))
  })

  chosen = List<Size>.filled_by(30, vertex => vertex).filter(vertex => vertex % 7 != seed % 7)
  expected = plain_leaders(positions, chosen, reach)
  expect find_leaders(positions, chosen, reach) == expected

  unit = each(1e-200, 1e200)
  expect find_leaders(positions.map(p => p * unit), chosen, reach * unit * 1.000001) == expected
}

test "a distance of 0 merges only equal positions, however near the others are" {
  next = 1.0.nextafter(2.0)
  positions = [0.0, 1.0, -0.0, next, 5e-324, 1.0, 1e308, -1e308].map(x => vec3(x, 0.0, 0.0))
  expect leaders_of_all(positions, 0.0) == [0, 1, 0, 3, 4, 1, 6, 7]
}

test "two crowds that are just out of reach aren't compared pair by pair" {
  var rng = random.new(1)
  positions = List.filled_by(40_000, vertex => {
    vec3(1.02 * F64(vertex % 2), 0.0, 0.0) + vec3(rng.float(), rng.float(), rng.float()) * 0.01
  })

  expect leaders_of_all(positions, 1.0) == List<Size>.filled_by(40_000, vertex => vertex % 2)
  expect leaders_of_all(positions, 1.02).all(leader => leader == 0)
}

// Meshes for the other tests to use.

import math { pi, tau }
import random
import turing { Surface }
import vectors { Vec3, vec3 }

pub data Shape { points: List<Vec3<F64>>, triangles: List<[Int; 3]> }

pub fn Shape.surface(self) -> Surface { Surface.mesh(@points, @triangles) }

// Returns a flat sheet of points that are 1 apart, and then each moved by up to `jitter` along x
// and y. Every square is cut along the diagonal that leads away from point 0.
pub fn sheet(side: Size, jitter: F64, seed: u16) -> Shape {
  var rng = random.new(seed)
  points = List.filled_by(side * side, i => {
    moved = vec3(2.0 * rng.float() - 1.0, 2.0 * rng.float() - 1.0, 0.0) * jitter
    vec3(F64(i % side), F64(i / side), 0.0) + moved
  })

  var triangles = List<[Int; 3]>()
  for i in 0..points.size - side {
    if i % side < side - 1 {
      triangles.extend([[i, i + 1, i + side + 1], [i, i + side + 1, i + side]])
    }
  }

  Shape { points, triangles }
}

// Returns an open tube along the z axis, as rings of `around` points with sides about 1 long.
pub fn tube(rings: Size, around: Size) -> Shape {
  radius = F64(around) / tau
  points = List.filled_by(rings * around, i => {
    angle = tau * F64(i % around) / F64(around)
    vec3(radius * angle.cos(), radius * angle.sin(), F64(i / around))
  })

  var triangles = List<[Int; 3]>()
  for i in 0..points.size - around {
    beside = i - i % around + (i + 1) % around
    triangles.extend([[i, beside, beside + around], [i, beside + around, i + around]])
  }

  Shape { points, triangles }
}

// Returns a globe of radius 1, whose triangles get thin toward its poles.
pub fn globe(rings: Size) -> Shape {
  around = 2 * rings
  Shape { points, triangles } = tube(rings, around)
  var bent = points.map(point => {
    latitude = pi * (point.z + 1.0) / F64(rings + 1)
    outward = point.xy().normalize_or_zero() * latitude.sin()
    Vec3.of(outward, latitude.cos())
  })

  var caps = List<[Int; 3]>()
  for (z, ring) in [(1.0, 0), (-1.0, (rings - 1) * around)] {
    for i in 0..around { caps.push([bent.size, ring + i, ring + (i + 1) % around]) }
    bent.push(vec3(0.0, 0.0, z))
  }

  Shape { points: bent, triangles: triangles + caps }
}

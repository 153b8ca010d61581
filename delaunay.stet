// Works out how much area each vertex of a mesh has, and how freely substances flow between them.
//
// The usual cotangent weights go negative across obtuse triangles, and then spreading runs uphill
// and no step is small enough to keep amounts from going negative. So the surface is first cut into
// better triangles, which have the same vertices and cover the same shape (its intrinsic Delaunay
// triangulation). The work is done on a closed surface that has a front and a back for each
// triangle, so borders, fins and inconsistent winding need no special cases. See Sharp and Crane,
// "A Laplacian for Nonmanifold Triangle Meshes" (2020).

import math { pi }
import vectors { Vec3 }
import ./cells { Link }

// Every edge is lengthened alike until each triangle's two shorter sides exceed its longest by this
// fraction, which gives a flat triangle angles to work with. Other meshes are left as they are.
const least_slack = 1e-10

// An edge isn't flipped for less than this many radians, or rounding could flip it back and forth.
const angle_tolerance = 1e-7

// Exact flips always come to an end, but nothing shows that rounded ones can't go in a circle. So
// an edge is left as it is after one flip for each edge there is, and this many more. The fan of an
// ellipse, which is a bad case, flips none more than once for every 15 edges.
const spare_flips = 1_000_000

// A weight below this is the rounding of 0, as on the diagonal of a rectangle.
const least_weight = 1e-12

pub data Weights { areas: List<F64>, links: List<Link> }

// Each triangle has to have three different corners. The vertices' spreading rates, if they're
// given, limit the links' rates, and don't change the areas.
pub fn weights(vertices: [Vec3<F64>], triangles: [[Size; 3]], rates: [F64]? = none) -> Weights {
  var cover = Cover.new(vertices, triangles, rates)
  cover.add_slack()
  cover.flip_until_delaunay(most_flips: cover.lengths.size + spare_flips)

  var areas = List.filled(vertices.size, 0.0), conductances = Map<(Size, Size, u64), F64>()
  for edge, length in cover.lengths {
    (a, b) = (cover.origins[2 * edge], cover.origins[2 * edge + 1])

    // This is half of the usual weight, since the cover has everything twice.
    weight = (cover.facing(2 * edge).cotangent() + cover.facing(2 * edge + 1).cotangent()) / 4.0
    areas[a] += weight * length * length / 4.0
    areas[b] += weight * length * length / 4.0

    // This is the most that the harmonic mean of the bottleneck and another rate can be.
    most_rate = 2.0 * cover.bottlenecks[edge]
    if a != b and most_rate > 0.0 and weight > least_weight {
      conductances.get_or_insert((min(a, b), max(a, b), most_rate.bits()), 0.0) += weight
    }
  }

  links = conductances.map(((a, b, bits), conductance) => Link {
    a,
    b,
    conductance,
    most_rate: F64.from_bits(bits),
  })

  Weights { areas, links }
}

// A closed surface of triangles, which are known only by the lengths of their edges. Edge e has the
// halves 2e and 2e + 1, which run opposite ways, each around one triangle.
type Cover {
  lengths: List<F64>,
  // The lowest rate on the way from one end of each edge to the other, by the mesh's own edges.
  bottlenecks: List<F64>,
  // The vertex that each half starts from, and the half that follows it around its triangle.
  origins: List<Size>,
  next: List<Size>,
}

fn Cover.new(vertices: [Vec3<F64>], triangles: [[Size; 3]], rates: [F64]?) -> Cover {
  // Side k of triangle t runs from its corner k to the next, and is number 3t + k.
  var sides_along = Map<(Size, Size), List<Size>>()
  for t, corners in triangles {
    for k in 0..3 {
      (a, b) = (corners[k], corners[(k + 1) % 3])
      sides_along.get_or_insert((min(a, b), max(a, b)), []).push(3 * t + k)
    }
  }

  // The triangles along one of the mesh's edges are glued in a ring, each to the next.
  var lengths = List<F64>(), bottlenecks = List<F64>(), origins = List<Size>()
  var fronts = List<Size>.filled(3 * triangles.size, 0)
  var backs = List<Size>.filled(3 * triangles.size, 0)
  for (low, high), sides in sides_along {
    first = lengths.size
    for i, side in sides {
      lengths.push((vertices[high] - vertices[low]).length())
      bottlenecks.push(rates.map(each => min(each[low], each[high])) else F64.infinity())
      origins.extend([low, high])
      (upward, downward) = (2 * (first + i), 2 * (first + (i + 1) % sides.size) + 1)
      runs_upward = triangles[side / 3][side % 3] == low
      (fronts[side], backs[side]) = if runs_upward {
        (upward, downward)
      } else {
        (downward, upward)
      }
    }
  }

  var next = List<Size>.filled(origins.size, 0)
  for side in 0..fronts.size {
    following = side - side % 3 + (side + 1) % 3
    next[fronts[side]] = fronts[following]
    next[backs[following]] = backs[side]
  }

  Cover { lengths, bottlenecks, origins, next }
}

fn Cover.add_slack(edit self) {
  var extra = 0.0
  for half in 0..@next.size {
    Corner { opposite, left, right } = @facing(half)
    extra = max(extra, least_slack * opposite - (left + right - opposite))
  }

  for edit length in @lengths { length += extra }
}

// No one edge is flipped more than `most_flips` times.
fn Cover.flip_until_delaunay(edit self, most_flips: Size) {
  var doubtful = List.filled_by(@lengths.size, edge => edge)
  var flips_left = List<Size>.filled(@lengths.size, most_flips)
  while doubtful.pop() is some(edge) {
    decreases (flips_left.sum(), doubtful.size)

    if flips_left[edge] == 0 { continue }
    (half, twin) = (2 * edge, 2 * edge + 1)
    if @facing(half).angle() + @facing(twin).angle() > pi + angle_tolerance {
      @flip(half, twin)
      flips_left[edge] -= 1
      for around in [@next[half], @next[@next[half]], @next[twin], @next[@next[twin]]] {
        doubtful.push(around / 2)
      }
    }
  }
}

// Replaces the edge from a to b with one between c and d, which are the corners that face it.
fn Cover.flip(edit self, a_to_b: Size, b_to_a: Size) {
  (b_to_c, a_to_d) = (@next[a_to_b], @next[b_to_a])
  (c_to_a, d_to_b) = (@next[b_to_c], @next[a_to_d])

  // Lay the two triangles flat, and measure across their angles at a.
  angle = @facing(b_to_c).angle() + @facing(d_to_b).angle()
  (ac, ad) = (@lengths[c_to_a / 2], @lengths[a_to_d / 2])
  @lengths[a_to_b / 2] = (ac - ad).hypot(2.0 * (ac * ad).sqrt() * (angle / 2.0).sin())

  // The new edge is a shortcut for going around by a or by b, and is as fast as the better way.
  @bottlenecks[a_to_b / 2] = max(
    min(@bottlenecks[c_to_a / 2], @bottlenecks[a_to_d / 2]),
    min(@bottlenecks[b_to_c / 2], @bottlenecks[d_to_b / 2]),
  )

  (d_to_c, c_to_d) = (a_to_b, b_to_a)
  @origins[d_to_c] = @origins[d_to_b]
  @origins[c_to_d] = @origins[c_to_a]
  for ring in [[d_to_c, c_to_a, a_to_d], [c_to_d, d_to_b, b_to_c]] {
    for k in 0..3 { @next[ring[k]] = ring[(k + 1) % 3] }
  }
}

// A corner of a triangle, given by the side that faces it and the two that meet at it.
data Corner { opposite: F64, left: F64, right: F64 }

fn Cover.facing(self, half: Size) -> Corner {
  Corner {
    opposite: @lengths[half / 2],
    left: @lengths[@next[half] / 2],
    right: @lengths[@next[@next[half]] / 2],
  }
}

fn Corner.angle(self) -> F64 { @scaled_sine().atan2(@scaled_cosine()) }
fn Corner.cotangent(self) -> F64 { @scaled_cosine() / @scaled_sine() }

// This and the sine are both multiplied by 2 * left * right.
fn Corner.scaled_cosine(self) -> F64 {
  (long, short) = (max(@left, @right), min(@left, @right))
  (long - @opposite) * (long + @opposite) + short * short
}

// This is Kahan's form of Heron's formula, which stays accurate for thin triangles.
fn Corner.scaled_sine(self) -> F64 {
  var sides = [@opposite, @left, @right]
  sides.sort()
  (c, b, a) = (sides[0], sides[1], sides[2])

  // Rounding can take a flat triangle just past flat.
  slack = max(c - (a - b), 0.0)
  ((a + (b + c)) * slack).sqrt() * ((c + (a - b)) * (a + (b - c))).sqrt()
}

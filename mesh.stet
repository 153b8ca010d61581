// A surface of triangles, with a cell around each vertex.

import math
import vectors { Vec3 }
import ./cells { Edge, Link, max_cells }
import ./delaunay
import ./problem { Problem }

// A triangle's shortest side has to be this fraction of its longest. Two cells with next to no
// distance between them make the steps so short that a run gets nowhere.
const least_side = 1e-6

pub type Mesh {
  vertices: List<Vec3<F64>>,
  triangles: List<[Size; 3]>,
  pub readonly areas: List<F64>,
  links: List<Link>,
}
  claim every corners in @triangles {
    corners[0] != corners[1] and corners[1] != corners[2] and corners[2] != corners[0]
  }

// If a total is given, the areas are scaled to add up to it.
pub fn Mesh.new(vertices: [Vec3<F64>], given: [[Int; 3]], total: F64? = none) -> Mesh
    fails Problem {
  if not (1 <= vertices.size <= max_cells) { fail :bad_vertex_count(vertices.size) }
  for index, vertex in vertices {
    if not [vertex.x, vertex.y, vertex.z].all(x => x.is_finite()) { fail :bad_vertex(index) }
  }

  var triangles = List<[Size; 3]>()
  for index, corners in given {
    if not corners.all(corner => 0 <= corner < vertices.size) { fail :missing_corner(index) }

    // Strips and the poles of spheres often have such triangles, and they cover nothing.
    if sides(corners).any(((a, b)) => a == b) { continue }

    if is_pinched(vertices[corners[0]], vertices[corners[1]], vertices[corners[2]]) {
      fail :doubled_corner(index)
    }

    triangles.push([corners[0], corners[1], corners[2]])
  }

  var found = delaunay.weights(vertices, triangles)
  if total is some(wanted) {
    scale = wanted / math.exact_sum(found.areas)
    for edit area in found.areas { area *= scale }
  }

  for index, area in found.areas {
    if not (F64.smallest_normal() <= area <= F64.max_value()) { fail :no_area(index) }
  }

  Mesh { vertices, triangles, areas: found.areas, links: found.links }
}

fn is_pinched(a: Vec3<F64>, b: Vec3<F64>, c: Vec3<F64>) -> Bool {
  var lengths = [b - a, c - b, a - c].map(side => side.x.hypot(side.y).hypot(side.z))
  lengths.sort()
  lengths[0] == 0.0 or lengths[0] < least_side * lengths[2]
}

// Returns the links for a substance that spreads at these rates. A link may cut across the mesh's
// edges, and so could jump a line of slow cells. Only the flips that made it can tell, so they're
// redone, unless the rates are too alike for any link to be limited.
pub fn Mesh.links_for(self, rates: [F64]) -> List<Link> {
  slowest = rates.min() else panic("a mesh has at least one vertex")
  if rates.all(rate => rate <= 2.0 * slowest) { return @links }
  delaunay.weights(@vertices, @triangles, rates).links
}

fn sides<T: Plain>(corners: [T; 3]) -> [(T, T); 3] {
  [(corners[0], corners[1]), (corners[1], corners[2]), (corners[2], corners[0])]
}

spec fn is_side(edge: Edge, corners: [Size; 3]) -> Bool {
  edge.a < edge.b and corners.has(edge.a) and corners.has(edge.b)
}

// These are the edges that the caller drew, where the links may cut across them.
pub fn Mesh.edges(self) -> List<Edge> {
  claim every edge: Edge {
    result.has(edge) == @triangles.any(corners => is_side(edge, corners))
  }

  var edges = Set<Edge>()
  for done, corners in @triangles {
    invariant every edge: Edge {
      edges.has(edge) == @triangles[..done].any(each => is_side(edge, each))
    }

    for (a, b) in sides(corners) { edges.add(Edge { a: min(a, b), b: max(a, b) }) }
  }

  edges.keys()
}

pub fn Mesh.each_facet(self, visit: fn([Size], [Vec3<F64>])) {
  for corners in @triangles {
    visit(corners, [@vertices[corners[0]], @vertices[corners[1]], @vertices[corners[2]]])
  }
}

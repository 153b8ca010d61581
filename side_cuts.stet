// Chooses where the new cells go along a side.
//
// Even gaps are best, except in a sliver. Its long sides run so close together that a cell on one
// could land beside a cell on the other, or right on it, and a run would then take tiny steps.

// A cell is in the way if it's within this fraction of the gap between even cuts.
pub const elbow_room = 0.125

// Returns the shares of the way at which to cut a side, in order, so that no part is over 1 / count
// of it. The obstacles are the shares at which other cells lie beside it, in order.
pub fn cuts(count: Int, obstacles: [F64]) -> List<F64> {
  even = evenly(count)
  if even.all(share => clearance(share, obstacles) >= elbow_room / F64(count)) { return even }

  // With half as many parts again, each cut can move by a quarter of one.
  more = (3 * count).ceil_div(2)
  evenly(more).map(share => clearest_near(share, 0.25 / F64(more), obstacles))
}

fn evenly(count: Int) -> List<F64> { List.filled_by(count - 1, i => F64(i + 1) / F64(count)) }

fn clearance(share: F64, obstacles: [F64]) -> F64 {
  next = obstacles.partition_point(obstacle => obstacle < share)
  var least = F64.infinity()
  if next > 0 { least = share - obstacles[next - 1] }
  if next < obstacles.size { least = min(least, obstacles[next] - share) }
  least
}

// The share only moves if an obstacle is within the leeway.
fn clearest_near(share: F64, leeway: F64, obstacles: [F64]) -> F64 {
  (low, high) = (share - leeway, share + leeway)
  var choices: List<F64> = [share, low, high]
  for i in max(obstacles.partition_point(obstacle => obstacle < low), 1)..obstacles.size {
    middle = (obstacles[i - 1] + obstacles[i]) / 2.0
    if middle > high { break }
    if middle > low { choices.push(middle) }
  }

  choices.max_by(choice => min(clearance(choice, obstacles), leeway)) else panic("there are three")
}

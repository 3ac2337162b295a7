// Finds the nearest point that's behind some flat walls, by Goldfarb and Idnani's dual method.
//
// It starts from the given point, and lets the wall that it's furthest past push it back. The walls
// that it already touches hold it, until one of them would have to pull.
import ./vector { add_times, dot }

// The points x for which `normal · x` is at most `limit`.
pub data Wall { normal: List<F64>, limit: F64 }

// Each wall has pushed the point back by its force times its normal.
pub data Nearest { point: List<F64>, forces: List<F64> }

fn Wall.overshoot(self, point: [F64]) -> F64 { dot(@normal, point) - @limit }

// Splits a vector into a share of each touching wall's normal, and a rest that runs along them all.
// This is Gram and Schmidt's method, on rows that end with the shares that were taken from them.
fn split(vector: [F64], walls: [Wall], touching: [Int]) -> (List<F64>, List<F64>) {
  size = vector.size
  var units = List<List<F64>>()
  for k, w in touching {
    var row = walls[w].normal + List.filled(touching.size, 0.0)
    row[size + k] = -1.0
    for unit in units { add_times(edit row, -dot(unit[..size], row), unit) }
    length = dot(row[..size], row).sqrt()
    for edit x in row { x /= length }
    units.push(row)
  }

  var rest = vector + List.filled(touching.size, 0.0)
  for unit in units { add_times(edit rest, -dot(unit[..size], rest), unit) }
  shares = rest.split_off(size)
  (shares, rest)
}

// Returns none if the walls leave no room.
pub fn nearest(start: [F64], walls: [Wall]) -> Nearest? {
  var point = copy start, forces = List.filled(walls.size, 0.0), touching = List<Int>()

  // It takes a few rounds for each axis, unless rounding has it go in circles.
  for _ in 0..=20 * start.size {
    var furthest: Int? = none, most = 1e-12
    for w, wall in walls {
      overshoot = wall.overshoot(point)
      if overshoot > most and not touching.has(w) {
        furthest = w
        most = overshoot
      }
    }

    at = furthest else return Nearest { point, forces }
    wall = walls[at]
    loop {
      (shares, rest) = split(wall.normal, walls, touching)
      give = dot(rest, rest)
      can_move = give > 1e-22 * dot(wall.normal, wall.normal)
      var push = if can_move { wall.overshoot(point) / give } else { F64.infinity() }
      var leaving: Int? = none
      for k, share in shares {
        if share > 0.0 and forces[touching[k]] / share < push {
          push = forces[touching[k]] / share
          leaving = k
        }
      }

      if not push.is_finite() { return none }
      add_times(edit point, -push, rest)
      for k, share in shares { forces[touching[k]] -= push * share }
      forces[at] += push
      forces[touching.remove(leaving else break)] = 0.0
    }

    touching.push(at)
  }

  none
}

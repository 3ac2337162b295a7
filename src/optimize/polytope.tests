// Small whole numbers make many walls parallel, repeated, or meet in one corner.
type Small = Int where -3 <= it <= 3
type Room = Int where 0 <= it <= 2

fn floats(numbers: [Small]) -> List<F64> { numbers.map(n => F64(n)) }

// A point is the nearest exactly if it's behind every wall, and the walls that it touches have
// pushed it all the way from the start.
test "it finds the nearest point, if there's any" (
  start: [Small; 4],
  inside: [Small; 4],
  drawn: List<([Small; 4], Room)>,
) {
  walls = drawn.map(((normal, room)) => Wall {
    normal: floats(normal),
    limit: dot(floats(normal), floats(inside)) + F64(room),
  })

  found = nearest(floats(start), walls) else panic("there's a point inside")
  var back = copy found.point
  for w, wall in walls {
    overshoot = wall.overshoot(found.point)
    expect overshoot < 1e-9 and found.forces[w] > -1e-9
    expect (overshoot * found.forces[w]).abs() < 1e-9
    add_times(edit back, found.forces[w], wall.normal)
  }

  for i, x in back { expect x.is_near(F64(start[i]), 1e-9) }
}

test "walls that meet leave a point, and walls that cross leave none" {
  (gap, has_room) = each((0.0, true), (-1e-6, false))
  walls = [
    Wall { normal: [1.0, 0.0], limit: 1.0 },
    Wall { normal: [0.0, 1.0], limit: 1.0 },
    Wall { normal: [-1.0, -1.0], limit: gap - 2.0 },
  ]

  expect (nearest([5.0, -7.0], walls) is not none) == has_room
}

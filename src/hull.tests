import ./geometry { max_coordinate }
import ./plain { Peg }

test "a hull keeps the farthest point from any segment" (pegs: List<Peg>, from: Peg, to: Peg) {
  points = pegs.map(peg => peg.point())
  shortcut = Shortcut { from: from.point(), to: to.point() }
  expect shortcut.max_deviation(around(points)) == shortcut.max_deviation(points)
}

test "a hull keeps the farthest point for any coordinates" (
  points: List<Point>,
  shortcut: Shortcut,
) {
  expect shortcut.max_deviation(around(points)) == shortcut.max_deviation(points)
}

type Exponent = Int where 0 <= it <= 18
type Sweep = Int where 1 <= it <= 70

test "passing over arcs gives just what measuring every point does" (
  size: Exponent,
  sweep: Sweep,
  flatness: Exponent,
  from: u8,
  to: u8,
  elsewhere: Point,
) {
  // A part of an ellipse, which may touch the edges of the grid.
  (width, height) = (F64(Int(10).pow(size)), F64(Int(10).pow(max(size - flatness, 0))))
  points = List.filled_by(256, at => {
    angle = F64(at * sweep) / 2560.0
    Point {
      x: (width * angle.cos()).to_int_clamped(-max_coordinate, max_coordinate),
      y: (height * angle.sin()).to_int_clamped(-max_coordinate, max_coordinate),
    }
  })

  hull = Hull(points)
  for end in [points[to], points[from], elsewhere] {
    shortcut = Shortcut { from: points[from], to: end }
    most = hull.max_deviation(shortcut)
    expect points.any(point => shortcut.deviation(point) == most)
    expect not points.any(point => shortcut.deviation(point).exceeds(most))
  }
}

expect around(List.filled_by(25, i => Point { x: i % 5, y: i / 5 })).size == 4

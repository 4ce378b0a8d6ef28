import ./plain { Peg }

test "a hull keeps the farthest point from any segment" (pegs: List<Peg>, from: Peg, to: Peg) {
  points = pegs.map(peg => peg.point())
  shortcut = Shortcut { from: from.point(), to: to.point() }
  expect shortcut.max_deviation(around(points)) == shortcut.max_deviation(points)
}

test "it does so anywhere on the grid" (points: List<Point>, shortcut: Shortcut) {
  expect shortcut.max_deviation(around(points)) == shortcut.max_deviation(points)
}

expect around(List.filled_by(25, i => Point { x: i % 5, y: i / 5 })).size == 4

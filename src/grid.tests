type Near = Int where -1_000_000 <= it <= 1_000_000

fn expect_plain_frame(xs: [Coordinate], ys: [Coordinate]) {
  var differences = List<Int>(), offsets = List<Int>()
  for values in [xs, ys] {
    for at in 1..values.size {
      differences.push((values[at] - values[at - 1]).abs())
      offsets.push((values[at] - values[0]).abs())
    }
  }

  zeros = steps.count(step => differences.all(each => each % step == 0)) - 1
  found = frame(xs, ys)
  expect found.grid.zeros == zeros
  expect found.longest * steps[zeros] == differences.max()
  expect found.spread * steps[zeros] == offsets.max()

  (inner_xs, inner_ys) = (xs[1..xs.size - 1], ys[1..ys.size - 1])
  expect found.inside.west == inner_xs.min() and found.inside.east == inner_xs.max()
  expect found.inside.south == inner_ys.min() and found.inside.north == inner_ys.max()
}

test "a frame has the coarsest grid that fits" (
  xs: [Near; 5],
  ys: [Near; 5],
  twos: Zeros,
  fives: Zeros,
  origin: i32,
) {
  step = Int(2).pow(twos) * Int(5).pow(fives)
  expect_plain_frame(xs.map(x => origin + x * step), ys.map(y => y * step))
}

test "a frame's grid is the coarsest even at the ends of the range" (
  xs: [Coordinate; 3],
  ys: [Coordinate; 3],
  twos: Zeros,
) {
  expect_plain_frame(xs.map(x => x / (1 << twos) * (1 << twos)), ys.map(y => y / 512 * 512))
}

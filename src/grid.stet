// The coarsest decimal grid that some points lie on. A survey to the millimetre moves in steps of a
// million of our units, and counting those steps keeps its numbers small.
import cpu/simd512
import ./geometry { Bounds, Coordinate, Point }

part lemmas/grid

// A step is ten to the power of `zeros`.
pub data Grid { zeros: Zeros }

pub type Zeros = Int where 0 <= it <= 9
pub type Step = Int where 1 <= it <= 1_000_000_000

const steps: List<Step> = List.filled_by(10, zeros => Int(10).pow(zeros))

// Multiplying by these, modulo 2^64, divides a multiple of a power of five by that power.
const inverses: List<Int> = List.filled_by(10, zeros => {
  var inverse = 1
  for _ in 0..zeros { inverse = inverse *% Int.wrap(u64(0xcccc_cccc_cccc_cccd)) }
  inverse
})

pub fn Grid.step(self) -> Step { steps[@zeros] }

// Only for a length that's a whole number of steps.
pub inline fn Grid.count(self, length: Int) -> Int {
  claim if length % @step() == 0 { result * @step() == length } by { count_is_exact(self, length) }

  (length >> @zeros) *% inverses[@zeros]
}

// Whether the values are whole numbers of steps apart, with at most `longest` between neighbors.
pub spec fn Grid.holds(self, values: [Coordinate], longest: Int) -> Bool {
  every at in 1..values.size { @spans(values[at] - values[at - 1], longest) }
}

// The same, with at most `spread` between the first and any other.
pub spec fn Grid.holds_from_first(self, values: [Coordinate], spread: Int) -> Bool {
  every at in 0..values.size { @spans(values[at] - values[0], spread) }
}

// Whether a length is a whole number of steps, and at most this many.
pub spec fn Grid.spans(self, length: Int, most: Int) -> Bool {
  opaque
  length % @step() == 0 and (length / @step()).abs() <= most
}

// What the points of a stretch have in common.
pub data Frame {
  grid: Grid,
  inside: Bounds,  // around all but the two ends
  longest: Int,    // the most steps between neighbors, along either axis
  spread: Int,     // the most steps from the first point, likewise
}

pub fn frame(xs: [Coordinate], ys: [Coordinate]) -> Frame {
  require xs.size == ys.size, xs.size > 2
  claim result.grid.holds(xs, result.longest) and result.grid.holds(ys, result.longest)
  claim result.grid.holds_from_first(xs, result.spread)
    and result.grid.holds_from_first(ys, result.spread)
  claim every at in 1..xs.size - 1 { result.inside.has(Point { x: xs[at], y: ys[at] }) }

  (x, y) = (Column.of(xs), Column.of(ys))
  var grid = Grid { zeros: min((x.bits | y.bits).trailing_zeros(), 9) }
  proof zeros_of_either(x.bits, y.bits)
  while grid.zeros > 0 and not (grid.fits(xs) and grid.fits(ys)) {
    invariant grid.zeros <= (x.bits | y.bits).trailing_zeros()

    grid.zeros -= 1
  }

  (longest, spread) = (max(x.longest, y.longest), max(x.spread(xs), y.spread(ys)))
  proof {
    column_is_on_grid(grid, xs, x)
    column_is_on_grid(grid, ys, y)
    column_fits(grid, xs, x, longest, spread)
    column_fits(grid, ys, y, longest, spread)
  }

  Frame {
    grid,
    inside: Bounds { west: x.least, south: y.least, east: x.most, north: y.most },
    longest: grid.count(longest),
    spread: grid.count(spread),
  }
}

// `bits` has every bit that's set in the difference between some neighbors.
data Column { least: Coordinate, most: Coordinate, longest: Int, bits: Int }

spec fn Column.describes(self, values: [Coordinate], end: Int) -> Bool {
  require 1 <= end < values.size

  (every at in 1..end { @least <= values[at] <= @most })
    and (every at in 1..=end { (values[at] - values[at - 1]).abs() <= @longest })
    and (any at in 1..=end { (values[at] - values[at - 1]).abs() == @longest })
    and (any at in 1..=end { values[at] == @least })
    and (any at in 1..=end { values[at] == @most })
    and (every at in 1..=end {
      (values[at] - values[at - 1]).trailing_zeros() >= @bits.trailing_zeros()
    })
}

fn Column.spread(self, values: [Coordinate]) -> Int {
  (first, last) = (values[0], values[values.size - 1])
  max(max(@most, last) - first, first - min(@least, last))
}

simd fn Column.of(values: [Coordinate]) -> Column {
  require values.size > 2
  claim result.describes(values, values.size - 1)

  simd512.enable()
  first = values[1] - values[0]
  var least = values[1], most = values[1], longest = first.abs(), bits = first
  for at in 1..values.size - 1 {
    invariant any i in 1..=at { (values[i] - values[i - 1]).abs() == longest }

    (value, difference) = (values[at], values[at + 1] - values[at])
    proof zeros_of_either(bits, difference)
    (least, most) = (min(least, value), max(most, value))
    (longest, bits) = (max(longest, difference.abs()), bits | difference)
  }

  Column { least, most, longest, bits }
}

// The differences have to be multiples of two to the power of `zeros` already. One that isn't a
// whole number of steps then counts as more of them than an Int has room for.
simd fn Grid.fits(self, values: [Coordinate]) -> Bool {
  claim if result {
    every at in 1..values.size {
      @count(values[at] - values[at - 1]).abs() <= Int.max_value() / @step()
    }
  }

  simd512.enable()
  var least = 0, most = 0
  for at in 1..values.size {
    count = @count(values[at] - values[at - 1])
    (least, most) = (min(least, count), max(most, count))
  }

  limit = Int.max_value() / @step()
  -limit <= least and most <= limit
}

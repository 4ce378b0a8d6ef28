part of grid

type Length = Int where -2_000_000_000_000_000_000 <= it <= 2_000_000_000_000_000_000

proof fn count_is_exact(grid: Grid, length: Int) {
  require Int.min_value() <= length <= Int.max_value()
  claim if length % grid.step() == 0 {
    ((length >> grid.zeros) *% inverses[grid.zeros]) * grid.step() == length
  }
}

proof fn small_count_is_exact(grid: Grid, length: Length) {
  require grid.zeros <= length.trailing_zeros()
  require grid.zeros == 0 or grid.count(length).abs() <= Int.max_value() / grid.step()
  claim length % grid.step() == 0

  prove length % (1 << grid.zeros) == 0
}

proof fn zeros_of_either(a: Int, b: Int) {
  claim (a | b).trailing_zeros() == min(a.trailing_zeros(), b.trailing_zeros())
}

spec fn Grid.divides(self, length: Int) -> Bool {
  opaque
  length % @step() == 0
}

proof fn multiples_add_up(grid: Grid, a: Int, b: Int) {
  require grid.divides(a), grid.divides(b)
  claim grid.divides(a + b), grid.divides(-a), grid.divides(0)
}

proof fn column_is_on_grid(grid: Grid, values: [Coordinate], column: Column) {
  require values.size > 2,
    column.describes(values, values.size - 1),
    grid.zeros <= column.bits.trailing_zeros()
  require grid.zeros == 0 or grid.fits(values)
  claim every at in 1..values.size { grid.divides(values[at] - values[at - 1]) }
  claim every at in 0..values.size { grid.divides(values[at] - values[0]) }
  claim grid.divides(column.longest), grid.divides(column.spread(values))

  prove every at in 1..values.size { grid.divides(values[at] - values[at - 1]) } by {
    small_count_is_exact(grid, values[at] - values[at - 1])
  }

  prove every at in 0..values.size { grid.divides(values[at] - values[0]) } by {
    offset_is_on_grid(grid, values, at)
  }

  prove every at in 1..values.size {
    grid.divides(values[at - 1] - values[at]) and grid.divides(values[0] - values[at])
  } by {
    multiples_add_up(grid, values[at] - values[at - 1], values[at] - values[0])
  }
}

proof fn offset_is_on_grid(grid: Grid, values: [Coordinate], end: Int) {
  require 0 <= end < values.size,
    every at in 1..values.size { grid.divides(values[at] - values[at - 1]) }
  decreases end
  claim grid.divides(values[end] - values[0])

  if end > 0 { offset_is_on_grid(grid, values, end - 1) }
}

proof fn spans_within(grid: Grid, length: Int, most: Int) {
  require grid.divides(length), grid.divides(most), length.abs() <= most <= Int.max_value()
  claim grid.spans(length, grid.count(most))
}

proof fn column_fits(grid: Grid, values: [Coordinate], column: Column, longest: Int, spread: Int) {
  require values.size > 2, column.describes(values, values.size - 1)
  require every at in 1..values.size { grid.divides(values[at] - values[at - 1]) }
  require every at in 0..values.size { grid.divides(values[at] - values[0]) }
  require grid.divides(longest), column.longest <= longest <= Int.max_value()
  require grid.divides(spread), column.spread(values) <= spread <= Int.max_value()
  claim grid.holds(values, grid.count(longest)), grid.holds_from_first(values, grid.count(spread))

  prove every at in 1..values.size {
    grid.spans(values[at] - values[at - 1], grid.count(longest))
  } by {
    spans_within(grid, values[at] - values[at - 1], longest)
  }

  prove every at in 0..values.size { grid.spans(values[at] - values[0], grid.count(spread)) }
}

fn points(heights: [Int]) -> List<Point> { heights.map(y => Point { x: 0, y }) }

expect between(5, points([1, 2, 3]), points([1, 9, 9, 3]))
  == Splice { start: 6, removed: 1, added: 2 }

expect between(5, points([1]), points([1, 1])) == Splice { start: 6, removed: 0, added: 1 }

test "a splice leaves out only points that stay the same" (
  old_bits: List<Bool>,
  new_bits: List<Bool>,
) {
  had = points(old_bits.map(bit => Int(bit)))
  wanted = points(new_bits.map(bit => Int(bit)))
  splice = between(1, had, wanted)
  head = splice.start - 1
  expect had[..head] + wanted[head..head + splice.added] + had[head + splice.removed..] == wanted
}

test "a point reads back exactly as it was printed" (point: Point) {
  expect read_point(point_text(point)) == point
}

test "numbers keep their value, whatever their spelling" {
  expect read_point(" 1.50\t-2e3 corner ") is some(point)
    and point_text(point) == "1.5 -2000 corner"
  expect read_point("0.000000001 -0") == Point { x: 1, y: 0 }
  expect point_text(Point { x: -geometry.max_coordinate, y: -1 }) == "-1000000000 -0.000000001"
}

test "blank rows and comments hold no point" { expect read_point(each("", " \t", "# 1 2")) is none }

test "a row that isn't X Y or X Y corner is refused" {
  expect read_point(each("1", "1,2", "1 2 3", "1 2 Corner", "1 2 corner 3")) fails :not_a_point
  expect read_point([0xff, ' ', '1']) fails :not_a_point
}

test "a number that can't be kept exactly is refused" {
  number = each("0.0000000001", "1000000000.000000001", "-1e10", "1e999", "nan", "inf", "x")
  expect read_point("{number} 0") fails :bad_number
  expect read_point("0 {number}") fails :bad_number
}

// Consecutive points of a line, kept in columns so that loops over them can use vectors.
import ./geometry { Coordinate, Point }

// A sheet doesn't record which of its points are corners.
pub data Sheet { xs: List<Coordinate> = [], ys: List<Coordinate> = [] }

pub fn Sheet.size(self) -> Size { @xs.size }

pub fn Sheet.point(self, at: Size) -> Point { Point { x: @xs[at], y: @ys[at] } }

pub fn Sheet.push(edit self, point: Point) {
  @xs.push(point.x)
  @ys.push(point.y)
}

// A slow and obvious version of a line's history, for the other tests to compare with. It keeps
// each revision whole, and says of each point where it came from.
import ./geometry { Point }
import ./notation

// A point, with the revision that brought it and its row in that one's file.
pub data Tagged { point: Point, revision: Size, row: Size }

pub type Surveys { pub readonly revisions: List<List<Tagged>> }

fn tagged(points: [Point], revision: Size) -> List<Tagged> {
  List.filled_by(points.size, row => Tagged { point: points[row], revision, row })
}

pub fn Surveys.new(points: [Point]) -> Surveys { Surveys { revisions: [tagged(points, 1)] } }

pub fn Surveys.latest(self) -> [Tagged] { @revisions[@revisions.size - 1] }

pub fn Surveys.replace(edit self, first: Size, last: Size, points: [Point]) {
  had = @latest()
  @revisions.push(had[..first - 1] + tagged(points, @revisions.size + 1) + had[last..])
}

pub fn Surveys.restore(edit self, number: Size) { @revisions.push(@revisions[number - 1]) }

// The numbers that each shared point has in revision `a` and in revision `b`.
pub fn Surveys.shared(self, a: Size, b: Size) -> List<(Int, Int)> {
  var pairs = List<(Int, Int)>()
  for at, each in @revisions[a - 1] {
    if @revisions[b - 1].find(each) is some(other) { pairs.push((at + 1, other + 1)) }
  }

  pairs
}

pub fn Surveys.points(self, number: Size) -> List<Point> {
  @revisions[number - 1].map(each => each.point)
}

pub fn Surveys.diff(self, a: Size, b: Size) -> Text {
  (in_a, in_b) = (@points(a), @points(b))
  var blocks = List<Text>(), before = (0, 0)
  for after in @shared(a, b) + [(in_a.size + 1, in_b.size + 1)] {
    var gone = numbers_between(before.0, after.0), come = numbers_between(before.1, after.1)

    // The second turn is from the end, and leaves the numbers in order again.
    for _ in 0..2 {
      while gone.first() is some(i) and come.first() is some(j) and in_a[i - 1] == in_b[j - 1] {
        _ = (gone.remove(0), come.remove(0))
      }

      gone.reverse()
      come.reverse()
    }

    block = rows("-", in_a, gone) + rows("+", in_b, come)
    if not block.is_empty() { blocks.push(block) }
    before = after
  }

  blocks.join("\n")
}

fn numbers_between(low: Int, high: Int) -> List<Int> {
  List.filled_by(high - low - 1, at => low + 1 + at)
}

fn rows(mark: Str, points: [Point], numbers: [Int]) -> Text {
  numbers.map(number => "{mark} {number} {notation.point_text(points[number - 1])}\n").join("")
}

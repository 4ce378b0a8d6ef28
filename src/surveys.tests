// A slow and obvious version of a line's history, for the other tests to compare with. It keeps
// each revision whole, and says of each point where it came from.
import ./geometry { Point }

// A point, with the revision that brought it and its row in that one's file.
pub data Tagged { point: Point, revision: Size, row: Size }

pub type Surveys { pub readonly revisions: List<List<Tagged>> }

fn tagged(points: [Point], revision: Size) -> List<Tagged> {
  List.filled_by(points.size, row => Tagged { point: points[row], revision, row })
}

pub fn Surveys.new(points: [Point]) -> Surveys { Surveys { revisions: [tagged(points, 1)] } }

pub fn Surveys.latest(self) -> [Tagged] { @revisions[@revisions.size - 1] }

pub fn Surveys.replace(edit self, first: Size, last: Size, points: [Point]) {
  had = @latest()
  @revisions.push(had[..first - 1] + tagged(points, @revisions.size + 1) + had[last..])
}

pub fn Surveys.restore(edit self, number: Size) { @revisions.push(@revisions[number - 1]) }

// The numbers that each shared point has in revision `a` and in revision `b`.
pub fn Surveys.shared(self, a: Size, b: Size) -> List<(Int, Int)> {
  var pairs = List<(Int, Int)>()
  for at, each in @revisions[a - 1] {
    if @revisions[b - 1].find(each) is some(other) { pairs.push((at + 1, other + 1)) }
  }

  pairs
}

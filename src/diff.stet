// Compares two revisions of a line, A and B. It reads only the gaps between the points they share.
import io
import ./catalog { Line }
import ./damage { Damaged }
import ./lookup { Lookup }
import ./page_file { PageFile }
import ./printing { Printer }
import ./ranking { Vertex }
import ./sharing { Pairing }

// The points from number `start` up to, but not including, `end`.
data Part { start: Size, end: Size }

fn Part.is_empty(self) -> Bool { @start >= @end }

// What A has, and what B has in its place.
data Gap { a: Part, b: Part }

// `shared` has the pairings from A to B.
pub fn print<E>(
  edit pages: PageFile,
  a: Line,
  b: Line,
  shared: [Pairing],
  edit printer: Printer,
  add: fn([u8]) fails E | Damaged | io.Error,
) {
  var in_a = Lookup(a), in_b = Lookup(b), has_printed = false
  for gap in gaps(shared, a.size(), b.size()) {
    left = trimmed(edit pages, edit in_a, edit in_b, gap)
    if left.a.is_empty() and left.b.is_empty() { continue }

    if has_printed { printer.add_blank() }
    has_printed = true
    for number in left.a.start..left.a.end {
      printer.add_marked("- ", Vertex { number, point: in_a.point(edit pages, number) }, add)
    }

    for number in left.b.start..left.b.end {
      printer.add_marked("+ ", Vertex { number, point: in_b.point(edit pages, number) }, add)
    }
  }
}

// The gaps before, between and after the pairings. Some may have no points.
fn gaps(shared: [Pairing], a_size: Size, b_size: Size) -> List<Gap> {
  var found = List<Gap>(), a: Size = 1, b: Size = 1
  for pairing in shared {
    found.push(Gap {
      a: Part { start: a, end: pairing.from },
      b: Part { start: b, end: pairing.to },
    })

    (a, b) = (pairing.from + pairing.size, pairing.to + pairing.size)
  }

  found.push(Gap { a: Part { start: a, end: a_size + 1 }, b: Part { start: b, end: b_size + 1 } })
  found
}

// Drops the points that are equal in A and B from the gap's start, and then from its end.
fn trimmed(edit pages: PageFile, edit in_a: Lookup, edit in_b: Lookup, gap: Gap) -> Gap {
  var a = gap.a, b = gap.b
  while not (a.is_empty() or b.is_empty())
      and in_a.point(edit pages, a.start) == in_b.point(edit pages, b.start) {
    a.start += 1
    b.start += 1
  }

  while not (a.is_empty() or b.is_empty())
      and in_a.point(edit pages, a.end - 1) == in_b.point(edit pages, b.end - 1) {
    a.end -= 1
    b.end -= 1
  }

  Gap { a, b }
}

// The proof of a view says nothing unless real stores meet its conditions, so these try them.
import system { FakeDisk }
import ./catalog { Line }
import ./filing { Layout }
import ./helpers { save_correction, saved, small_pages, tiny_pages }
import ./page { Link }
import ./plain
import ./ranking { Span }
import ./scan { Bracket }
import ./section { Section }
import ./store { Store }
import ./view

with Fs, Disk, FileInfo, FileControl = FakeDisk.new()

// Each page of a line, by its stretch and its link.
fn pages_of(edit pages: PageFile, line: Line) -> List<(Stretch, Link)> {
  var found = List<(Stretch, Link)>(), pending: List<Section> = [Section.of(line)]
  while pending.pop() is some(section) {
    if section.branch is :empty { continue }
    if section.branch is :stored(link) { found.push((section.stretch, link)) }

    halves = section.divide(edit pages)
    pending.extend([halves.after, halves.before])
  }

  found
}

// Each answer that a leaf's outlines can give, with the least reach that gives it.
fn outlined(edit pages: PageFile, stretch: Stretch, link: Link) -> List<(u32, List<Vertex>)> {
  :leaf(summary) = link.kind else return []
  var answers = List<(u32, List<Vertex>)>()
  outlines = summary.outlines
  for at, level in outlines.levels {
    saved = if at == 0 {
      copy outlines.first
    } else {
      pages.read_outline(link.address, outlines, at)
    }

    reaches = List.filled_by(level.count, row => saved.load_le32(4 * row))
    for reach in reaches.filter(each => each > level.floor) + [level.floor] {
      distance = F64(F32.from_bits(reach))
      var kept = List<Vertex>()
      expect outlines.select(
        at,
        saved,
        stretch,
        Bracket { near: distance, far: distance },
        edit kept,
      )
      answers.push((reach, kept))
    }
  }

  answers
}

test "imports and corrections write pages that agree with the line" (
  seed: u64,
  is_tiny: Bool,
  is_corrected: Bool,
) {
  layout = if is_tiny { tiny_pages } else { small_pages }
  var points = plain.wander(seed, 70).map(point => Point { ..point, y: point.y * 60 })
  var line = saved(points, layout)
  if is_corrected {
    added = points[40..45].map(point => Point { ..point, y: -point.y })
    line = save_correction(Span { first: 40, last: 43 }, added, layout).line
    points = points[..39] + added + points[43..]
  }

  prove view.is_line_of(points, line)
  var store = Store.open("s")
  for (stretch, link) in pages_of(edit store.pages, line) {
    branch = store.pages.read_page(stretch, link)
    prove is_branch_of(points, stretch, branch)

    :leaf(summary) = link.kind else continue
    track = store.pages.read_track(stretch, link.address, summary)
    whole = store.pages.read_leaf(stretch, link)
    sheet = whole.sheet()
    prove is_leaf_of(points, track), is_leaf_of(points, whole), sheet.is_ranked(sheet.whole())
    for (reach, kept) in outlined(edit store.pages, stretch, link) {
      prove every part in promise.segments_of(stretch.first, kept + [stretch.last]) {
        is_flat(points, stretch, part, reach)
      }
    }
  }
}

test "a leaf that's long enough for all three outlines agrees with the line" {
  points = plain.wander(5, 270).map(point => Point { x: point.x, y: point.y })
  line = saved(points, Layout {})
  var store = Store.open("s")
  answers = outlined(edit store.pages, line.whole, line.root else panic("it has a page"))
  expect answers.size > 10
  for (reach, kept) in answers {
    prove every part in promise.segments_of(line.whole.first, kept + [line.whole.last]) {
      is_flat(points, line.whole, part, reach)
    }
  }
}

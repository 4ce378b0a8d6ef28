// Checks a whole store: every page, every split and the use of every block.
import ./catalog { Line }
import ./filing { Layout }
import ./geometry { Point }
import ./page
import ./search { Search }
import ./space { Extent }
import ./store { Damaged, Section, Store, extent }
import ./view { Request }

pub fn check_store(edit store: Store) {
  catalog = copy store.catalog
  var extents = store.other_extents()
  for name, line in catalog.lines { extents.append(check_line(edit store, name, line)) }

  if not tile(extents, catalog.space.end) {
    fail Damaged { what: "a block is lost, or used twice" }
  }
}

// Compares the stored hierarchy with the splits that an import would choose. Returns where the
// line's pages are.
fn check_line(edit store: Store, name: Str, line: Line) -> List<Extent> {
  var index = search.index_of(all_points(edit store, line), Layout {}.run_points)
  var extents = List<Extent>(), pending: List<Section> = [Section.of(line)]
  while pending.pop() is some(section) {
    stretch = section.stretch
    if section.branch is :stored(link) {
      branch = store.read_page(stretch, link)
      if page.link_to(branch, link.address, link.kind) != link {
        fail Damaged { what: "a link in {name} doesn't match its page" }
      }

      extents.push(extent(link.address))
      pending.push(Section { stretch, branch })
    } else if section.branch is not :empty {
      halves = store.divide(section)
      if halves.split != Search(stretch).finish(edit index) {
        fail Damaged { what: "point {halves.split.vertex.number} of {name} is ranked wrongly" }
      }

      pending.push(halves.after)
      pending.push(halves.before)
    }
  }

  extents
}

fn all_points(edit store: Store, line: Line) -> List<Point> {
  var points: List<Point> = [line.whole.first.point]
  view.each_run(edit store, line, Request {}, (_, to) => points.append(to.map(each => each.point)))
  points
}

// Whether the extents cover each block below `end` exactly once.
fn tile(extents: [Extent], end: Size) -> Bool {
  var next = 0
  for each in extents.sorted_by(each => each.start) {
    if each.start != next { return false }
    next = each.end
  }

  next == end
}

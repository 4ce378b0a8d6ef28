import ./filing { Layout }
import ./ranking { Split }
import ./store { Line, Section, Store }

pub const tiny_pages: Layout = Layout { leaf_points: 3, upper_points: 2, run_points: 2 }

// The splits of a stored line, in preorder.
pub fn stored_splits(edit store: Store, line: Line) -> List<Split> {
  var splits = List<Split>(), pending: List<Section> = [line.section()]
  while pending.pop() is some(section) {
    if section.branch is :empty { continue }
    halves = store.divide(section)
    splits.push(halves.split)
    pending.push(halves.after)
    pending.push(halves.before)
  }

  splits
}

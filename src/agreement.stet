// What it means for the pages that a view reads to hold a line. A view is proved right if they do.
// That imports and corrections write such pages is only tested.
import ./geometry { Point }
import ./leaf { Leaf }
import ./outline { Outlines, reach_of }
import ./page { Branch }
import ./page_file { PageFile }
import ./promise { is_stretch_of }
import ./ranking { Stretch, Vertex }
import ./scan

// Whether no point inside the stretch outranks `top`.
pub spec fn is_top(surveyed: [Point], stretch: Stretch, top: Point) -> Bool {
  is_stretch_of(surveyed, stretch) and every at in stretch.first.number..stretch.last.number - 1 {
    stretch.yields(surveyed[at], top)
  }
}

pub spec fn is_branch_of(surveyed: [Point], stretch: Stretch, branch: Branch) -> Bool {
  is_stretch_of(surveyed, stretch) and match branch {
    :empty => stretch.inner_count() == 0
    :stored(link) => is_top(surveyed, stretch, link.top)
      and every at in stretch.first.number..stretch.last.number - 1 {
        link.bounds.has(surveyed[at])
      }
    :split(split, before, after) => is_top(surveyed, stretch, split.vertex.point)
      and is_branch_of(surveyed, stretch.until(split.vertex), before)
      and is_branch_of(surveyed, stretch.since(split.vertex), after)
  }
}

// Whether a leaf has the line's points, none of which is a corner.
pub spec fn is_leaf_of(surveyed: [Point], leaf: Leaf) -> Bool {
  first = leaf.stretch.first.number
  is_stretch_of(surveyed, leaf.stretch) and every at in 1..=leaf.stretch.inner_count() {
    point = surveyed[first + at - 1]
    leaf.has(at, point.x, point.y) and not point.is_corner
  }
}

// Whether a part of a leaf is empty, or else its farthest point is measured as within this reach.
pub spec fn is_flat(surveyed: [Point], whole: Stretch, part: Stretch, reach: Int) -> Bool {
  opaque
  is_stretch_of(surveyed, part)
    and whole.first.number <= part.first.number
    and part.last.number <= whole.last.number
    and (part.inner_count() == 0 or any top in surveyed[part.first.number..part.last.number - 1] {
      not top.is_corner
        and is_top(surveyed, part, top)
        and reach_of(scan.squared_distance(part.shortcut(), top)) <= reach
    })
}

// For any reach from a level's floor up, its points above that reach cut the leaf into flat parts.
pub spec fn is_outline_of(
  surveyed: [Point],
  stretch: Stretch,
  outlines: Outlines,
  level: Int,
  saved: [u8],
) -> Bool {
  opaque
  0 <= level < 3 and every reach: u32 {
    every kept: List<Vertex> {
      rows = outlines.levels[level].count
      if reach >= outlines.levels[level].floor
          and outlines.are_above(rows, saved, stretch.first, reach, rows, kept) {
        every part in promise.segments_of(stretch.first, kept + [stretch.last]) {
          is_flat(surveyed, stretch, part, reach)
        }
      }
    }
  }
}

pub spec fn trees_agree(surveyed: [Point]) -> Bool {
  every PageFile.read_page(_, stretch, _) returned branch {
    is_branch_of(surveyed, stretch, branch)
  }
}

// Whether all that has been read so far agrees with the line.
pub spec fn pages_agree(surveyed: [Point]) -> Bool {
  trees_agree(surveyed)
    and (every PageFile.read_track returned leaf { is_leaf_of(surveyed, leaf) })
    and (every PageFile.read_leaf returned leaf { is_leaf_of(surveyed, leaf) })
    and (every Leaf.sheet returned sheet { sheet.is_ranked(sheet.whole()) })
    and every Outlines.select(outlines, level, saved, stretch) returned _ {
      is_outline_of(surveyed, stretch, outlines, level, saved)
    }
}

// Walks down a stored line's hierarchy, wherever its pages begin and end.
import ./agreement { is_branch_of, trees_agree }
import ./catalog { Line }
import ./geometry { Point }
import ./page { Branch }
import ./page_file { PageFile }
import ./ranking { Split, Stretch }

part lemmas/section

// A stretch together with its hierarchy.
pub data Section { stretch: Stretch, branch: Branch }

pub data Halves { split: Split, before: Section, after: Section }

pub fn Section.of(line: Line) -> Section {
  Section {
    stretch: line.whole,
    branch: if line.root is some(link) { :stored(link) } else { :empty },
  }
}

// Goes one level down a hierarchy, and reads a page if that's needed. A hierarchy can be as deep as
// its line is long, so walk it with a list of pending sections, and not by recursion.
pub fn Section.divide(take self, edit pages: PageFile) -> Halves {
  claim if succeeds {
    (stretch, vertex) = ((old self).stretch, result.split.vertex)
    result.before.stretch == stretch.until(vertex) and result.after.stretch == stretch.since(vertex)
  }

  claim every surveyed: List<Point> {
    if succeeds
        and trees_agree(surveyed)
        and is_branch_of(surveyed, (old self).stretch, (old self).branch) {
      is_branch_of(surveyed, result.before.stretch, result.before.branch)
        and is_branch_of(surveyed, result.after.stretch, result.after.branch)
    }
  }

  Section { stretch, branch } = take self
  match take branch {
    :empty => panic("a stretch that's divided has a point inside it")
    :stored(link) => Section { stretch, branch: pages.read_page(stretch, link) }.divide(edit pages)
    :split(split, before, after) => Halves {
      split,
      before: Section { stretch: stretch.until(split.vertex), branch: before },
      after: Section { stretch: stretch.since(split.vertex), branch: after },
    }
  }
}

// Finds a stored line's points by their numbers. It holds the pages on the way to the last one, so
// that points which are near each other are found without reading those again.
import ./catalog { Line }
import ./geometry { Point }
import ./page { Branch, Link }
import ./page_file { PageFile }
import ./ranking { Stretch }
import ./section { Section }
import ./sheet { Sheet }

pub type Lookup {
  pub readonly whole: Stretch,
  path: List<Section>,  // the link to the top page, and then the tree pages from there down
  leaf: Sheet = Sheet {},
}

pub fn Lookup.new(line: Line) -> Lookup { Lookup { whole: line.whole, path: [Section.of(line)] } }

pub fn Lookup.point(edit self, edit pages: PageFile, number: Size) -> Point {
  require @whole.first.number <= number <= @whole.last.number

  if number == @whole.first.number { return @whole.first.point }
  if number == @whole.last.number { return @whole.last.point }

  // A leaf's sheet doesn't say whether its ends are corners, so those come from the pages above.
  while not (@leaf.first < number < @leaf.first + @leaf.size() - 1) {
    lowest = @path[@path.size - 1]
    if not (lowest.stretch.first.number < number < lowest.stretch.last.number) {
      _ = @path.pop()
      continue
    }

    match locate(lowest.stretch, lowest.branch, number) {
      :here(point) => return point
      :below(stretch, link) => if link.kind is :leaf(_) {
        @leaf = pages.read_leaf(stretch, link).sheet()
      } else {
        @path.push(Section { stretch, branch: pages.read_page(stretch, link) })
      }
    }
  }

  @leaf.point(number - @leaf.first)
}

type Place = here(Point) | below(Stretch, Link)

fn locate(stretch: Stretch, branch: Branch, number: Size) -> Place {
  match branch {
    :empty => panic("the point is inside the stretch")
    :stored(link) => :below(stretch, link)
    :split(split, before, after) => {
      vertex = split.vertex
      if number < vertex.number { return locate(stretch.until(vertex), before, number) }
      if number > vertex.number { return locate(stretch.since(vertex), after, number) }
      :here(vertex.point)
    }
  }
}

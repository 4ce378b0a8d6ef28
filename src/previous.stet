// The hierarchy that a line had before a correction. It's read a page at a time, as it's needed,
// and remembered by stretch.
import ./catalog { Line }
import ./page { Branch, Link }
import ./ranking { Span, Split, Stretch }
import ./store { Section, Store }

pub type Previous { splits: Map<Span, Split>, pub readonly links: Map<Span, Link> }

pub fn Previous.new(line: Line) -> Previous {
  var previous = Previous { splits: Map(), links: Map() }
  previous.learn(line.whole, Section.of(line).branch)
  previous
}

fn Previous.learn(edit self, stretch: Stretch, branch: Branch) {
  match branch {
    :empty => {}
    :stored(link) => @links[stretch.span()] = link
    :split(split, before, after) => {
      @splits[stretch.span()] = split
      @learn(stretch.until(split.vertex), before)
      @learn(stretch.since(split.vertex), after)
    }
  }
}

// Returns none if the stretch wasn't a branch. A branch is a half of the split at one of its own
// ends, so it's known as soon as both of those have been read.
pub fn Previous.split(edit self, edit store: Store, stretch: Stretch) -> Split? {
  if not @splits.has(stretch.span()) and @links.get(stretch.span()) is some(link) {
    @learn(stretch, store.read_page(stretch, link))
  }

  @splits.get(stretch.span())
}

// Splits a branch for as long as `divides` says to, and returns the pieces in order.
pub fn Previous.pieces(
  edit self,
  edit store: Store,
  whole: Stretch,
  divides: fn(Span, Link?) -> Bool,
) -> List<Stretch> {
  var pieces = List<Stretch>(), pending: List<Stretch> = [whole]
  while pending.pop() is some(stretch) {
    if stretch.inner_count() > 0 and divides(stretch.span(), @links.get(stretch.span())) {
      split = @split(edit store, stretch) else panic("each half of a branch is a branch")
      pending.push(stretch.since(split.vertex))
      pending.push(stretch.until(split.vertex))
    } else {
      pieces.push(stretch)
    }
  }

  pieces
}

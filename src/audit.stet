// Checks a whole store: every page of every revision, every split of the latest ones, and the use
// of every block.
import ./catalog { History, Line, Origin }
import ./damage { Damaged }
import ./filing { Layout }
import ./geometry { Shortcut }
import ./history { Revisions }
import ./leaf
import ./page { Link }
import ./page_file { PageFile, extent }
import ./ranking { Stretch, Vertex }
import ./search { Index, Parts, Search }
import ./section { Section }
import ./sheet { Sheet, checked_count, count_of }
import ./sieve
import ./space { Extent }
import ./store { Store }

pub fn check_store(edit store: Store) {
  catalog = copy store.catalog
  var extents = store.other_extents()
  for name, kept in catalog.lines {
    var audit = Audit { name }
    audit.check_line(edit store.pages, kept.latest.line)
    audit.check_history(edit store.pages, kept)
    extents.append(take audit.extents)
  }

  if not tile(extents, catalog.space.end) {
    fail Damaged { what: "a block is lost, or used twice" }
  }
}

// Compares a line's stored hierarchy with the splits that an import would choose, and notes where
// its pages are. It holds the corners, and the points of one leg between them at a time.
type Audit { name: Str, extents: List<Extent> = [], checked: Map<Size, Use> = Map() }

// A page counts its points from its stretch's first, so revisions can only share it if they agree
// on all of this.
data Use { link: Link, ends: Shortcut, inner_count: Int }

fn Use.new(stretch: Stretch, take link: Link) -> Use {
  Use { link, ends: stretch.shortcut(), inner_count: stretch.inner_count() }
}

fn Audit.note_page(edit self, stretch: Stretch, link: Link) {
  @extents.push(extent(link.address))
  @checked[link.address.block] = Use(stretch, link)
}

fn Audit.check_history(edit self, edit pages: PageFile, kept: History) {
  @extents.append(kept.pages.map(address => extent(address)))
  var revisions = Revisions(kept)
  for number in kept.first..=kept.last() {
    revision = revisions.get(edit pages, number)
    if not follows(edit pages, edit revisions, revision.line, revision.origin) {
      fail Damaged { what: "revision {number} of {@name} doesn't follow from its history" }
    }

    if revision.note is some(address) {
      _ = history.read_note(edit pages, address)
      @extents.push(extent(address))
    }

    @check_unshared_pages(edit pages, revision.line)
  }
}

// Whether a revision could have come about as its origin says.
fn follows(edit pages: PageFile, edit revisions: Revisions, line: Line, origin: Origin) -> Bool {
  is_first = line.revision == revisions.history.first
  match origin {
    :imported | :carried_over => is_first
    :replaced(span, count) => {
      if is_first { return false }

      had = revisions.get(edit pages, line.revision - 1).line.size()
      1 <= span.first <= span.last <= had
        and line.size() == had - (span.last - span.first + 1) + count
    }
    :restored(number) => revisions.history.first <= number < line.revision
      and revisions.get(edit pages, number).line == Line { ..line, revision: number }
  }
}

// Stops at each page that has been checked, since so have all of those below it.
fn Audit.check_unshared_pages(edit self, edit pages: PageFile, line: Line) {
  var pending: List<Section> = [Section.of(line)]
  while pending.pop() is some(section) {
    if section.branch is :empty { continue }
    if section.branch is :stored(link) {
      if @checked.get(link.address.block) is some(known) {
        if known != Use(section.stretch, link) { fail @wrong_link() }
        continue
      }

      if link.kind is :leaf(_) {
        _ = @check_leaf(edit pages, section.stretch, link)
        continue
      }
    }

    halves = @opened(edit pages, section).divide(edit pages)
    pending.push(halves.after)
    pending.push(halves.before)
  }
}

fn Audit.check_line(edit self, edit pages: PageFile, line: Line) {
  var corners = List<Vertex>(), pending: List<Section> = [Section.of(line)]
  while pending.pop() is some(section) {
    top = section.branch.top() else continue
    if not top.is_corner {
      @check_leg(edit pages, section)
      continue
    }

    halves = @opened(edit pages, section).divide(edit pages)
    corners.push(halves.split.vertex)
    pending.push(halves.after)
    pending.push(halves.before)
  }

  if corners.is_empty() { return }

  var parts = Parts(Layout {}.bucket_points)
  corners.sort_by_int(corner => corner.number)
  parts.add_vertices(corners)
  @check_splits(edit pages, Section.of(line), parts.finish(), of_corners: true)
}

fn Audit.check_leg(edit self, edit pages: PageFile, leg: Section) {
  if leg.branch is :stored(link) and link.kind is :leaf(_) {
    _ = @check_leaf(edit pages, leg.stretch, link)
    return
  }

  var sheet = Sheet.starting(leg.stretch.first, 1), pending: List<Section> = [leg]
  while pending.pop() is some(section) {
    if section.branch is :empty {
      sheet.push(section.stretch.last.point)
    } else if section.branch is :stored(link) and link.kind is :leaf(_) {
      points = @check_leaf(edit pages, section.stretch, link)
      sheet.extend(points, 1, points.size())
    } else {
      halves = @opened(edit pages, section).divide(edit pages)
      if halves.split.vertex.point.is_corner { fail @ranked_wrongly(halves.split.vertex.number) }

      pending.push(halves.after)
      pending.push(halves.before)
    }
  }

  var parts = Parts(Layout {}.bucket_points)
  end = sheet.size() - 1
  parts.add_strips(leg.stretch.first.number + 1, Frozen.of(sheet), 1, end)
  @check_splits(edit pages, leg, parts.finish(), of_corners: false)
}

// Reads and checks any page that the section links to.
fn Audit.opened(edit self, edit pages: PageFile, take section: Section) -> Section {
  :stored(link) = section.branch else return section
  branch = pages.read_page(section.stretch, link)
  if page.link_to(branch, link.address, link.kind) != link { fail @wrong_link() }

  @note_page(section.stretch, link)
  Section { stretch: section.stretch, branch }
}

// Checks the splits in tree pages that are at corners, or those that aren't.
fn Audit.check_splits(
  self,
  edit pages: PageFile,
  top: Section,
  take index: Index,
  of_corners: Bool,
) {
  var pending: List<Section> = [top]
  while pending.pop() is some(section) {
    if section.branch.top()?.is_corner != of_corners { continue }
    if section.branch is :stored(link) and link.kind is :leaf(_) { continue }

    stretch = section.stretch
    halves = section.divide(edit pages)
    if halves.split != Search(stretch).finish(edit index) {
      fail @ranked_wrongly(halves.split.vertex.number)
    }

    pending.push(halves.after)
    pending.push(halves.before)
  }
}

fn Audit.check_leaf(edit self, edit pages: PageFile, stretch: Stretch, link: Link) -> Sheet {
  found = pages.read_leaf(stretch, link)
  var sheet = found.sheet()
  stored = sheet.choices.take()
  sieve.rank_whole(edit sheet)
  if stored != sheet.choices {
    // The two agree on every split before this one, and so on its stretch.
    slot = stored.common_prefix(sheet.choices).size
    var twig = sheet.whole()
    while twig.slot != slot {
      count = count_of(stored[twig.slot])
      twig = if slot < twig.slot + count { twig.before(count) } else { twig.after(count) }
    }

    fail @ranked_wrongly(sheet.first + twig.start + checked_count(stored[slot], twig.inner_count()))
  }

  wanted = leaf.encode(sheet)
  if link != page.link_to_leaf(wanted, link.address) or found.saved != wanted.saved {
    fail @wrong_link()
  }

  @note_page(stretch, link)
  sheet
}

fn Audit.ranked_wrongly(self, number: Size) -> Damaged {
  Damaged { what: "point {number} of {@name} is ranked wrongly" }
}

fn Audit.wrong_link(self) -> Damaged {
  Damaged { what: "a link in {@name} doesn't match its page" }
}

// Whether the extents cover each block below `end` exactly once.
fn tile(extents: [Extent], end: Size) -> Bool {
  var next = 0
  for each in extents.sorted_by(each => each.start) {
    if each.start != next { return false }
    next = each.end
  }

  next == end
}

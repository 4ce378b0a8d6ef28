// Finds the line, the revision and the points that a command names, or else refuses the command.
import ./arguments { ViewOptions }
import ./catalog { Catalog, History, Line }
import ./history { Revisions }
import ./page_file { PageFile }
import ./ranking { Span }

// The command can't be carried out as it was given.
pub data Refused { why: Text }

pub fn find_line(catalog: Catalog, name: Str) -> History {
  catalog.lines.get(name) else fail Refused { why: "there's no line named {name}" }
}

pub fn kept_number(kept: History, number: Int) -> Size {
  // Only a revision that isn't kept is refused, and no other is taken in its place.
  claim fails == (number < kept.first or number > kept.latest.line.revision)
  claim if succeeds { result == number }

  if kept.keeps(number) { return number }

  which = if kept.first == kept.last() {
    "only revision {kept.first} is"
  } else {
    "revisions {kept.first} to {kept.last()} are"
  }

  fail Refused { why: "there's no revision {number}: {which} kept" }
}

// Returns the latest if there's no number.
pub fn find_revision(edit pages: PageFile, take history: History, number: Int?) -> Line {
  claim if succeeds and number is some(wanted) { result.revision == wanted }

  var revisions = Revisions(history)
  kept = kept_number(revisions.history, number else revisions.history.last())
  revisions.get(edit pages, kept).line
}

pub fn refuse_if_changed(latest: Line, revision: Int?) {
  if revision is some(expected) and expected != latest.revision {
    fail Refused { why: "the line is at revision {latest.revision}, not {expected}" }
  }
}

pub fn refuse_if_beyond(line: Line, number: Int) {
  if number > line.size() {
    fail Refused { why: "the line has only {line.size()} points" }
  }
}

// Returns none unless a stretch was asked for.
pub fn span_to_view(line: Line, options: ViewOptions) -> Span? {
  // Only a number beyond the line's end is refused, and no other is taken in its place.
  claim if line.size() >= 1 {
    fails == (max(options.first else 1, options.last else 1) > line.size())
  }

  claim if succeeds {
    (result is none) == (options.first is none and options.last is none)
  }

  claim if succeeds and result is some(span) {
    span.first == (options.first else 1) and span.last == (options.last else line.size())
  }

  if options.first is none and options.last is none { return none }

  (first, last) = (options.first else 1, options.last else line.size())
  refuse_if_beyond(line, max(first, last))
  Span { first, last }
}

// Ranks a corrected sheet, keeping each choice that still holds from the leaves that it came from.
import ./ranking { Span, Stretch }
import ./sheet { Choice, Sheet, Twig, checked_count, count_of, is_repeated }
import ./sieve
import ./splice { Splice }

// The hierarchy of a leaf before the correction, with the old number of its first point.
pub data Former { first: Size, choices: [Choice] }

pub data Tally {
  rechecked: Size = 0,  // branches whose old split only had to be compared with the added points
  reranked: Size = 0,   // branches that were searched afresh
}

// `formers` are in order along the line.
pub fn rank(edit sheet: Sheet, change: Splice, formers: [Former], edit tally: Tally) {
  sheet.choices = List.filled(sheet.size() - 2, 0)
  (added_from, added_to) = (change.start - sheet.first, change.start + change.added - sheet.first)
  var pending: List<Twig> = [sheet.whole()]
  while pending.pop() is some(twig) {
    if twig.inner_count() == 0 { continue }
    if formers.is_empty() or (added_from <= twig.start + 1 and twig.end <= added_to) {
      tally.reranked += twig.inner_count()
      sieve.rank(edit sheet, twig)
      continue
    }

    var holder: Size? = none
    stretch = Stretch { first: sheet.vertex(twig.start), last: sheet.vertex(twig.end) }
    if change.old_stretch(stretch) is some(was) and old_choices(formers, was.span()) is some(had) {
      if not change.touches(was.span()) {
        sheet.choices[twig.slot..][..had.size].copy_from(had)
        continue
      }

      // It has already beaten the other old points, so only an added one can take its place.
      if not is_repeated(had[0])
          and change.new_number(was.first.number + checked_count(had[0], had.size))
            is some(number) {
        holder = number - sheet.first
      }
    }

    choice = if holder is none {
      tally.reranked += 1
      sheet.choose(twig, twig.start + 1, twig.end)
    } else {
      tally.rechecked += 1
      sheet.choose(twig, added_from, added_to, holder)
    }

    sheet.choices[twig.slot] = choice
    pending.push(twig.after(count_of(choice)))
    pending.push(twig.before(count_of(choice)))
  }
}

// Returns none unless the span was a branch in one of the leaves, with a point inside it.
fn old_choices(formers: [Former], span: Span) -> [Choice]? {
  former = try formers.get(formers.partition_point(each => each.first <= span.first) - 1)
  (start, end) = (span.first - former.first, span.last - former.first)
  var twig = Twig { start: 0, end: former.choices.size + 1, slot: 0 }
  while twig.start <= start and end <= twig.end and twig.inner_count() > 0 {
    if twig.start == start and twig.end == end {
      return former.choices[twig.slot..][..twig.inner_count()]
    }

    count = checked_count(former.choices[twig.slot], twig.inner_count())
    twig = if end <= twig.start + count { twig.before(count) } else { twig.after(count) }
  }

  none
}

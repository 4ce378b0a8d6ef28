// What a walk down a hierarchy still has to visit.
part of section

// Whether the sections, from the last back, run from point `start` to point `end`.
pub spec fn are_next(surveyed: [Point], pending: [Section], start: Int, end: Int) -> Bool {
  claim if result { start <= end }

  section = pending.last() else return start == end
  section.stretch.first.number == start
    and is_branch_of(surveyed, section.stretch, section.branch)
    and are_next(surveyed, pending[..pending.size - 1], section.stretch.last.number, end)
}

pub proof fn push_halves(surveyed: [Point], pending: [Section], halves: Halves, end: Int) {
  spec (before, after) = (halves.before, halves.after)
  claim if are_next(surveyed, pending, after.stretch.last.number, end)
      and is_branch_of(surveyed, before.stretch, before.branch)
      and is_branch_of(surveyed, after.stretch, after.branch)
      and before.stretch.last == after.stretch.first {
    are_next(surveyed, pending + [after] + [before], before.stretch.first.number, end)
  }
}

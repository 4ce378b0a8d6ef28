// Counting steps keeps the order of distances, so a job's winner is its farthest point on the
// sheet.
part of sieve

spec fn are_counts(counts: [i32], values: [Coordinate], step: Step, end: Int) -> Bool {
  end <= values.size <= counts.size
    and are_small(counts)
    and every at in 0..end { counts[at] * step == values[at] - values[0] }
}

spec fn Columns.stand_for(self, xs: [Coordinate], ys: [Coordinate]) -> Bool {
  @xs.size == @ys.size
    and are_counts(@xs, xs, @step, xs.size)
    and are_counts(@ys, ys, @step, ys.size)
}

spec fn has_exact_columns(sheet: Sheet, whole: Twig, columns: Columns) -> Bool {
  whole.start <= whole.end < min(sheet.xs.size, sheet.ys.size)
    and columns.slack == 0.0
    and columns.stand_for(sheet.xs[whole.start..=whole.end], sheet.ys[whole.start..=whole.end])
}

spec fn is_job_of(whole: Twig, job: Job) -> Bool {
  2 <= length_of(job) <= max_inner_points + 1
    and whole.start + start_of(job) + length_of(job) <= whole.end
}

spec fn is_exact_level(
  sheet: Sheet,
  whole: Twig,
  columns: Columns,
  jobs: [Job],
  are_short: Bool,
) -> Bool {
  has_exact_columns(sheet, whole, columns) and every job in jobs {
    is_job_of(whole, job) and (length_of(job) <= lanes + 1 or not are_short)
  }
}

// Whether the choice is a point inside the job, with none farther from its shortcut.
spec fn is_farthest(sheet: Sheet, whole: Twig, job: Job, choice: Choice) -> Bool {
  start = whole.start + start_of(job)
  twig = Twig { start, end: start + length_of(job), slot: 0 }
  1 <= count_of(choice) < length_of(job) and every at in start + 1..twig.end {
    sheet.gap(twig, at) <= sheet.gap(twig, start + count_of(choice))
  }
}

proof fn fits_its_width(spread: u64) {
  require spread.bit_width() <= u64(exact_steps - 1).bit_width()
  claim spread <= exact_steps
}

spec fn is_scaled(small: Offsets, step: Step, large: Offsets) -> Bool {
  large == Offsets { u: small.u * step, v: small.v * step, x: small.x * step, y: small.y * step }
}

proof fn scaled_measures(across: Int, along: Int, length: Int, factor: Int, large: Offsets) {
  require factor >= 1,
    large.across() == across * factor,
    large.along() == along * factor,
    large.squared_length() == length * factor

  spec beyond = max(max(along - length, -along), 0)
  claim large.deviation() == (across * across + beyond * beyond) * (factor * factor)

  prove large.beyond() == beyond * factor
}

proof fn scaled_deviation(small: Offsets, step: Step, large: Offsets) {
  require is_scaled(small, step, large)

  spec factor = if small.u == 0 and small.v == 0 { step } else { step * step }
  claim large.deviation() == small.deviation() * (factor * factor)

  scaled_measures(small.across(), small.along(), small.squared_length(), factor, large)
  unfold small.deviation()
}

proof fn nearer_on_the_sheet(
  sheet: Sheet,
  whole: Twig,
  columns: Columns,
  job: Job,
  low: Int,
  high: Int,
) {
  require has_exact_columns(sheet, whole, columns),
    is_job_of(whole, job),
    0 <= low < length_of(job),
    0 <= high < length_of(job)
  require deviation_at(columns.xs, columns.ys, job, low)
    < deviation_at(columns.xs, columns.ys, job, high)

  spec start = whole.start + start_of(job)
  spec twig = Twig { start, end: start + length_of(job), slot: 0 }
  claim sheet.gap(twig, start + low) < sheet.gap(twig, start + high)

  (shortcut, near, far) =
    (sheet.shortcut(twig), sheet.point(start + low), sheet.point(start + high))
  scaled_deviation(
    offsets_at(columns.xs, columns.ys, job, low),
    columns.step,
    shortcut.offsets(near),
  )
  scaled_deviation(
    offsets_at(columns.xs, columns.ys, job, high),
    columns.step,
    shortcut.offsets(far),
  )
  unfold deviation_at(columns.xs, columns.ys, job, low)
  unfold deviation_at(columns.xs, columns.ys, job, high)
  gaps_keep_order(shortcut, near, far)
}

proof fn winner_is_farthest(sheet: Sheet, whole: Twig, columns: Columns, job: Job, choice: Choice) {
  require has_exact_columns(sheet, whole, columns),
    is_job_of(whole, job),
    is_winner(columns.xs, columns.ys, job, choice)
  claim is_farthest(sheet, whole, job, choice)

  start = whole.start + start_of(job)
  twig = Twig { start, end: start + length_of(job), slot: 0 }
  prove every at in start + 1..twig.end {
    sheet.gap(twig, at) <= sheet.gap(twig, start + choice)
  } by {
    if at != start + choice {
      nearer_on_the_sheet(sheet, whole, columns, job, at - start, choice)
    }
  }
}

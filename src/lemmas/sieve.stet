// From a ruler's error to the winner of a job.
part of sieve

// Whether a job has a point inside it, and lies within columns whose counts can be subtracted.
spec fn is_exact_job(xs: [i32], ys: [i32], job: Job) -> Bool {
  xs.size == ys.size
    and length_of(job) >= 2
    and start_of(job) + length_of(job) < xs.size
    and are_small(xs)
    and are_small(ys)
}

spec fn are_small(counts: [i32]) -> Bool {
  every count in counts { -exact_steps <= count <= exact_steps }
}

spec fn offsets_at(xs: [i32], ys: [i32], job: Job, count: Int) -> Offsets {
  (start, end, at) = (start_of(job), start_of(job) + length_of(job), start_of(job) + count)
  if not (0 <= at <= end < min(xs.size, ys.size)) { return Offsets { u: 0, v: 0, x: 0, y: 0 } }

  Offsets {
    u: xs[end] - xs[start],
    v: ys[end] - ys[start],
    x: xs[at] - xs[start],
    y: ys[at] - ys[start],
  }
}

spec fn measured_at(xs: [i32], ys: [i32], job: Job, count: Int) -> F32 {
  opaque
  measured(offsets_at(xs, ys, job, count))
}

spec fn deviation_at(xs: [i32], ys: [i32], job: Job, count: Int) -> Int {
  opaque
  offsets_at(xs, ys, job, count).deviation()
}

spec fn half_at(xs: [i32], ys: [i32], job: Job) -> F32 {
  opaque
  measured_half(offsets_at(xs, ys, job, 0))
}

// Whether the point that's `count` from a job's start is really farther than all the others.
spec fn is_winner(xs: [i32], ys: [i32], job: Job, count: Int) -> Bool {
  opaque
  1 <= count < length_of(job) and every other in 1..length_of(job) {
    other == count or deviation_at(xs, ys, job, other) < deviation_at(xs, ys, job, count)
  }
}

// Whether each of the jobs before `end` is in doubt, or else has its winner.
spec fn are_settled(
  columns: Columns,
  jobs: [Job],
  found: [Choice],
  doubts: [u16],
  end: Int,
) -> Bool {
  end <= min(jobs.size, found.size) and every at in 0..end {
    if columns.slack == 0.0 and is_exact_job(columns.xs, columns.ys, jobs[at]) {
      doubts.any(doubt => doubt == at) or is_winner(columns.xs, columns.ys, jobs[at], found[at])
    }
  }
}

// Whether a row has the measures of the points from this one on.
spec fn is_row(xs: [i32], ys: [i32], job: Job, first: Int, row: Row) -> Bool {
  every k in 0..lanes {
    if first + k < length_of(job) {
      identical(row[k], measured_at(xs, ys, job, first + k)) and 0.0 <= row[k] <= 1e37
    } else {
      row[k] == far_below
    }
  }
}

proof fn point_is_measured(xs: [i32], ys: [i32], job: Job, count: Int) {
  require is_exact_job(xs, ys, job), 0 <= count < length_of(job)

  spec (ruler, at) = (Ruler(xs, ys, job), start_of(job) + count)
  spec deviation = measured_at(xs, ys, job, count)
  claim identical(
    deviation,
    deviation_of(ruler.u, ruler.v, ruler.half, F32(xs[at] -% ruler.x), F32(ys[at] -% ruler.y)),
  )
  claim identical(ruler.half, half_at(xs, ys, job))
  claim 0.0 <= deviation <= 1e37, 0.0 <= half_at(xs, ys, job) <= 1e18
}

proof fn row_is_measured(xs: [i32], ys: [i32], job: Job, first: Int, row: Row) {
  require is_exact_job(xs, ys, job),
    1 <= first < length_of(job),
    start_of(job) + first + lanes <= xs.size

  spec (ruler, at) = (Ruler(xs, ys, job), start_of(job) + first)

  require every k in 0..lanes {
    deviation = deviation_of(
      ruler.u,
      ruler.v,
      ruler.half,
      F32(xs[at + k] -% ruler.x),
      F32(ys[at + k] -% ruler.y),
    )
    identical(row[k], if first + k < length_of(job) { deviation } else { far_below })
  }

  claim is_row(xs, ys, job, first, row), identical(ruler.half, half_at(xs, ys, job))

  prove every k in 0..lanes {
    if first + k < length_of(job) {
      identical(row[k], measured_at(xs, ys, job, first + k)) and 0.0 <= row[k] <= 1e37
    }
  } by {
    point_is_measured(xs, ys, job, first + k)
  }
}

proof fn point_is_nearer(xs: [i32], ys: [i32], job: Job, low: Int, high: Int) {
  require is_exact_job(xs, ys, job), 0 <= low < length_of(job), 0 <= high < length_of(job)

  spec (lower, higher, half) =
    (measured_at(xs, ys, job, low), measured_at(xs, ys, job, high), half_at(xs, ys, job))
  claim 0.0 <= lower <= 1e37,
    -1e34 <= least_rival(higher, half, 0.0) <= 2e37,
    lower <= most_rivaled(lower, half)
  claim (lower >= least_rival(higher, half, 0.0) and most_rivaled(lower, half) >= higher)
    or deviation_at(xs, ys, job, low) < deviation_at(xs, ys, job, high)

  point_is_measured(xs, ys, job, low)
  point_is_measured(xs, ys, job, high)
  margins_are_numbers(lower, half)
  margins_are_numbers(higher, half)
  prove are_steps(offsets_at(xs, ys, job, low)),
    are_steps(offsets_at(xs, ys, job, high)),
    are_steps(offsets_at(xs, ys, job, 0))
  rival_is_nearer(offsets_at(xs, ys, job, low), offsets_at(xs, ys, job, high))
}

proof fn only_bit(mask: u16) {
  require mask & (mask -% 1) == 0
  claim every k in 0..lanes {
    if (u64(mask) >> k) & 1 == 1 { k == mask.trailing_zeros() }
  } by bits

  claim mask.trailing_zeros() == lanes or (u64(mask) >> mask.trailing_zeros()) & 1 == 1
}

proof fn only_rival_wins(xs: [i32], ys: [i32], job: Job, row: Row, most: Row, lane: Int) {
  require is_exact_job(xs, ys, job), length_of(job) <= lanes + 1, is_row(xs, ys, job, 1, row)
  require every k in 0..lanes {
    any other in 0..lanes { identical(most[k], row[other]) }
  }

  require every k in 0..lanes {
    every other in 0..lanes { most[k] >= row[other] }
  }

  require every k in 0..lanes {
    if most_rivaled(row[k], half_at(xs, ys, job)) >= most[k] { k == lane }
  }

  claim is_winner(xs, ys, job, lane + 1)

  prove every top in 0..lanes {
    if row[top] >= most[0] { is_winner(xs, ys, job, lane + 1) }
  } by {
    prove every k in 0..lanes { most[k] == row[top] }
    point_is_nearer(xs, ys, job, top + 1, top + 1)
    prove every other in 1..length_of(job) {
      other == lane + 1 or deviation_at(xs, ys, job, other) < deviation_at(xs, ys, job, lane + 1)
    } by {
      point_is_nearer(xs, ys, job, other, top + 1)
    }
  }
}

// What a lane holds once it has taken one more measure.
spec fn has_taken(
  measure: F32,
  left: i32,
  best: F32,
  second: F32,
  place: i32,
  new_best: F32,
  new_second: F32,
  new_place: i32,
) -> Bool {
  identical(new_second, larger(second, if measure < best { measure } else { best }))
    and new_place == (if measure > best { left } else { place })
    and identical(new_best, larger(measure, best))
}

// Whether the lanes have taken each point before this one.
spec fn are_lanes(
  xs: [i32],
  ys: [i32],
  job: Job,
  end: Int,
  best: Row,
  second: Row,
  places: [i32; lanes],
) -> Bool {
  length = length_of(job)
  (every k in 0..lanes {
    place = length - places[k] + k
    far_below <= second[k] <= best[k]
      and (best[k] == far_below
        or (1 <= place < length and identical(best[k], measured_at(xs, ys, job, place))))
  })
    and every count in 1..min(end, length) {
      k = (count - 1) % lanes
      measure = measured_at(xs, ys, job, count)
      0.0 <= measure <= best[k]
        and (measure <= second[k] or (count == length - places[k] + k and measure == best[k]))
    }
}

proof fn lanes_go_on(
  xs: [i32],
  ys: [i32],
  job: Job,
  first: Int,
  row: Row,
  best: Row,
  second: Row,
  places: [i32; lanes],
  new_best: Row,
  new_second: Row,
  new_places: [i32; lanes],
) {
  require 1 <= first < length_of(job), (first - 1) % lanes == 0, is_row(xs, ys, job, first, row)
  require are_lanes(xs, ys, job, first, best, second, places)
  require every k in 0..lanes {
    has_taken(
      row[k],
      i32(length_of(job) - first),
      best[k],
      second[k],
      places[k],
      new_best[k],
      new_second[k],
      new_places[k],
    )
  }

  claim are_lanes(xs, ys, job, first + lanes, new_best, new_second, new_places)
}

proof fn only_leader_wins(
  xs: [i32],
  ys: [i32],
  job: Job,
  end: Int,
  best: Row,
  second: Row,
  places: [i32; lanes],
  most: F32,
  lane: Int,
) {
  require is_exact_job(xs, ys, job),
    end >= length_of(job),
    are_lanes(xs, ys, job, end, best, second, places)
  require any k in 0..lanes { identical(most, best[k]) }
  require every k in 0..lanes { most >= best[k] }

  spec least = least_rival(most, half_at(xs, ys, job), 0.0)

  require every k in 0..lanes {
    not (second[k] >= least) and if best[k] >= least { k == lane }
  }

  require 0 <= lane < lanes and best[lane] >= least

  claim is_winner(xs, ys, job, length_of(job) - places[lane] + lane)

  prove every top in 0..lanes {
    if identical(most, best[top]) {
      top == lane and is_winner(xs, ys, job, length_of(job) - places[top] + top)
    }
  } by {
    place = length_of(job) - places[top] + top
    prove every other in 1..length_of(job) {
      other == place or deviation_at(xs, ys, job, other) < deviation_at(xs, ys, job, place)
    } by {
      point_is_nearer(xs, ys, job, other, place)
    }
  }
}

// Whether each lane has the largest of the row's lanes that are a multiple of `period` from it.
spec fn has_largest(row: Row, folded: Row, period: Int) -> Bool {
  require period > 0

  (every k in 0..lanes {
    any lane in 0..lanes { identical(folded[k], row[lane]) }
  })
    and if every k in 0..lanes { row[k] >= far_below } {
      every k in 0..lanes {
        every lane in 0..lanes {
          if k % period == lane % period { folded[k] >= row[lane] }
        }
      }
    }
}

proof fn fold_row(row: Row, from: Row, to: Row, bit: Int) {
  require bit is 1 | 2 | 4 | 8, has_largest(row, from, 2 * bit)
  require every k in 0..lanes { identical(to[k], larger(from[k], from[k ^ bit])) }
  claim has_largest(row, to, bit)

  prove every k in 0..lanes { 0 <= k ^ bit < lanes }
  prove every k in 0..lanes {
    every lane in 0..lanes {
      if k % bit == lane % bit {
        k % (2 * bit) == lane % (2 * bit) or (k ^ bit) % (2 * bit) == lane % (2 * bit)
      }
    }
  } by {
    cases bit, k
  }
}

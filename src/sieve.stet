// Chooses all the splits in a part of a sheet, measuring sixteen points at a time in single floats.
// It goes a level at a time, so that the processor can overlap the work on neighboring branches. A
// split that rounding could have changed is chosen again exactly.
import masks
import cpu/simd512
import ./geometry { Coordinate, Offsets, gaps_keep_order }
import ./grid { Grid, Step }
import ./lemmas/rounding { is_near, shrink }
import ./scan
import ./sheet { Choice, Sheet, Twig, count_of, max_inner_points }

part lemmas/columns, lemmas/ruler, lemmas/sieve

const lanes = 16

type Row = [F32; lanes]

// Points may be this many steps from the first, which keeps a deviation within a float's range.
const exact_steps = 1 << 28

// The points of a twig as counts of steps from its first, with a spare row at the end. If they
// spread too far, the counts lose their lowest bits.
type Columns {
  xs: List<i32>,
  ys: List<i32>,
  slack: F32,  // the most that losing those bits has changed a distance
  step: Step,  // the length that a count stands for, if no bits are lost
}

// A twig within the one that's being ranked: its start, its length and its slot, in 16 bits each.
type Job = u64

fn start_of(job: Job) -> Size { Int(job & 0xffff) }
fn length_of(job: Job) -> Size { Int((job >> 16) & 0xffff) }
fn slot_of(job: Job) -> Size { Int((job >> 32) & 0xffff) }

fn job_at(start: Size, length: Size, slot: Size) -> Job {
  u64(start) | (u64(length) << 16) | (u64(slot) << 32)
}

// Jobs wait here in order. A job is stored before it's known to be needed, which avoids a branch.
type Queue { jobs: List<Job>, done: Size = 0, size: Size = 0 }

// Fills in the twig's choices.
pub fn rank(edit sheet: Sheet, twig: Twig) {
  require 0 <= twig.inner_count() <= max_inner_points

  length = twig.end - twig.start

  // A branch with one point inside it gets no job.
  sheet.choices[twig.slot..][..length - 1].fill(1)
  if length <= 2 { return }

  columns = Columns(sheet.xs[twig.start..=twig.end], sheet.ys[twig.start..=twig.end])
  longest_short = if columns.slack == 0.0 { lanes + 1 } else { 2 }
  var long = Queue { jobs: List.filled(length + 2, 0) }
  var short = Queue { jobs: List.filled(length + 2, 0) }
  var found = List.filled(length / 3 + 1, Choice(0))
  edit first = if length > longest_short { long } else { short }
  (first.jobs[0], first.size) = (job_at(0, length, 0), 1)

  while long.done < long.size {
    jobs = long.jobs[long.done..long.size]
    choose_level(sheet, twig, columns, jobs, edit found[..jobs.size], are_short: false)
    divide_long(edit long, edit short, longest_short, found, edit sheet.choices[twig.slot..])
  }

  while short.done < short.size {
    jobs = short.jobs[short.done..short.size]
    choose_level(sheet, twig, columns, jobs, edit found[..jobs.size], are_short: true)
    divide_short(edit short, found, edit sheet.choices[twig.slot..])
  }
}

pub fn rank_whole(edit sheet: Sheet) {
  sheet.choices.clear()
  sheet.choices.grow_to(sheet.size() - 2, 0)
  rank(edit sheet, sheet.whole())
}

fn Columns.new(xs: [Coordinate], ys: [Coordinate]) -> Columns {
  claim if result.slack == 0.0 { result.stand_for(xs, ys) }

  frame = grid.frame(xs, ys)
  excess = max(u64(frame.spread).bit_width() - u64(exact_steps - 1).bit_width(), 0)
  proof if excess == 0 { fits_its_width(u64(frame.spread)) }
  Columns {
    xs: to_counts(xs, frame.grid, excess),
    ys: to_counts(ys, frame.grid, excess),
    slack: if excess == 0 { 0.0 } else { 3.0 },
    step: frame.grid.step(),
  }
}

simd fn to_counts(values: [Coordinate], grid: Grid, excess: Int) -> List<i32> {
  require values.size > 0, 0 <= excess < 64
  claim result.size == values.size + lanes
  claim if excess == 0 and grid.holds_from_first(values, exact_steps) {
    are_counts(result, values, grid.step(), values.size)
  }

  simd512.enable()
  var counts = List.filled(values.size + lanes, i32(0))
  for at, value in values {
    counts[at] = i32.wrap(grid.count(value - values[0]) >> excess)
  }

  counts
}

// With no slack, each of a level's jobs is proved to get a farthest point.
fn choose_level(
  sheet: Sheet,
  whole: Twig,
  columns: Columns,
  jobs: [Job],
  edit found: [Choice],
  are_short: Bool,
) {
  require found.size == jobs.size
  claim if is_exact_level(sheet, whole, columns, jobs, are_short) {
    every at in 0..jobs.size { is_farthest(sheet, whole, jobs[at], found[at]) }
  }

  doubts = if are_short {
    search_short(columns, jobs, edit found)
  } else {
    search_long(columns, jobs, edit found)
  }

  prove every at in 0..jobs.size {
    if is_exact_level(sheet, whole, columns, jobs, are_short)
        and not doubts.any(doubt => doubt == at) {
      is_farthest(sheet, whole, jobs[at], found[at])
    }
  } by {
    winner_is_farthest(sheet, whole, columns, jobs[at], found[at])
  }

  decide(sheet, whole, jobs, doubts, edit found)
}

// Settles the jobs that were left in doubt.
fn decide(sheet: Sheet, whole: Twig, jobs: [Job], doubts: [u16], edit found: [Choice]) {
  claim every at in 0..min(jobs.size, found.size) {
    if doubts.any(doubt => doubt == at) {
      is_farthest(sheet, whole, jobs[at], found[at])
    } else {
      found[at] == (old found)[at]
    }
  }

  for at in doubts {
    start = whole.start + start_of(jobs[at])
    end = start + length_of(jobs[at])
    found[at] = sheet.choose(Twig { start, end, slot: 0 }, start + 1, end)
  }
}

// Each of these records the choices for a level's jobs, and queues their halves.
simd fn divide_long(
  edit long: Queue,
  edit short: Queue,
  longest_short: Size,
  found: [Choice],
  edit choices: [Choice],
) {
  (start, end) = (long.done, long.size)
  var longs = end, shorts = short.size
  for at in start..end {
    (job, choice) = (long.jobs[at], found[at - start])
    choices[slot_of(job)] = choice
    for half in halves(job, count_of(choice)) {
      (long.jobs[longs], short.jobs[shorts]) = (half, half)
      longs += Int(length_of(half) > longest_short)
      shorts += Int((length_of(half) > 2) & (length_of(half) <= longest_short))
    }
  }

  (long.done, long.size, short.size) = (end, longs, shorts)
}

fn divide_short(edit short: Queue, found: [Choice], edit choices: [Choice]) {
  (start, end) = (short.done, short.size)
  short.size += divide_into(
    short.jobs[start..end],
    found[..end - start],
    edit short.jobs[end..],
    edit choices,
  )
  short.done = end
}

simd fn divide_into(
  jobs: [Job],
  found: [Choice],
  edit next: [Job],
  edit choices: [Choice],
) -> Size {
  require found.size == jobs.size

  var size: Size = 0
  for at, job in jobs {
    choices[slot_of(job)] = found[at]
    count = count_of(found[at])
    [before, after] = halves(job, count)
    edit pair = next[size..size + 2]
    is_kept = Int(count > 2)
    pair[0] = before
    pair[is_kept] = after
    size += is_kept + Int(length_of(job) - count > 2)
  }

  size
}

// These are `Twig.before` and `Twig.after`, on all three fields at once.
inline fn halves(job: Job, count: Size) -> [Job; 2] {
  [
    (job & ~job_at(0, 0xffff, 0)) + job_at(0, count, 1),
    job + u64(count) * (job_at(1, 0, 1) - job_at(0, 1, 0)),
  ]
}

// A job's shortcut, as in scan.Gauge, but with no direction if its ends coincide.
data Ruler { x: i32, y: i32, u: F32, v: F32, half: F32 }

inline fn Ruler.new(xs: [i32], ys: [i32], job: Job) -> Ruler {
  (start, end) = (start_of(job), start_of(job) + length_of(job))
  (u, v) = (F32(xs[end] -% xs[start]), F32(ys[end] -% ys[start]))
  Ruler { x: xs[start], y: ys[start], u, v, half: half_of(u, v) }
}

inline fn half_of(u: F32, v: F32) -> F32 { 0.5 * u.mul_add(u, v * v) }

inline fn deviation_of(u: F32, v: F32, half: F32, east: F32, north: F32) -> F32 {
  across = u.mul_add(north, -(v * east))
  beyond = larger(u.mul_add(east, v.mul_add(north, -half)).abs() - half, 0.0)
  across.mul_add(across, beyond * beyond)
}

// With no slack, a point that's measured as below this is nearer than one that's measured as
// `most`. Slack moves a deviation's root by at most that times the shortcut's length.
inline fn least_rival(most: F32, half: F32, slack: F32) -> F32 {
  root = most.sqrt()
  root * (root * 0.99998 - half.mul_add(8.4e-6, slack))
}

// The same the other way round, which is looser but takes no root.
inline fn most_rivaled(deviation: F32, half: F32) -> F32 {
  deviation.mul_add(1.001, half * half * 8e-8)
}

// The deviations of a row's first `count` points. Its other lanes are far below zero.
inline fn Ruler.measure(self, xs: [i32], ys: [i32], count: i32) -> Row {
  require xs.size == lanes, ys.size == lanes
  claim every k in 0..lanes {
    deviation = deviation_of(@u, @v, @half, F32(xs[k] -% @x), F32(ys[k] -% @y))
    identical(result[k], if k < count { deviation } else { far_below })
  }

  var row = [F32(0); lanes]
  for k in 0..lanes {
    deviation = deviation_of(@u, @v, @half, F32(xs[k] -% @x), F32(ys[k] -% @y))
    row[k] = if i32(k) < count { deviation } else { far_below }
  }

  row
}

const far_below: F32 = -1e35

inline fn larger(a: F32, b: F32) -> F32 {
  if a > b { a } else { b }
}

// The row's largest value, in every lane.
inline fn largest(row: Row) -> Row {
  claim every k in 0..lanes {
    any lane in 0..lanes { identical(result[k], row[lane]) }
  }

  claim if every k in 0..lanes { row[k] >= far_below } {
    every k in 0..lanes {
      every lane in 0..lanes { result[k] >= row[lane] }
    }
  }

  var a = [F32(0); lanes], b = [F32(0); lanes], c = [F32(0); lanes], d = [F32(0); lanes]
  for k in 0..lanes { a[k] = larger(row[k], row[k ^ 8]) }
  for k in 0..lanes { b[k] = larger(a[k], a[k ^ 4]) }
  for k in 0..lanes { c[k] = larger(b[k], b[k ^ 2]) }
  for k in 0..lanes { d[k] = larger(c[k], c[k ^ 1]) }
  proof {
    fold_row(row, row, a, 8)
    fold_row(row, a, b, 4)
    fold_row(row, b, c, 2)
    fold_row(row, c, d, 1)
  }

  d
}

// Each search finds the choices for a level's jobs, and returns the places of those left in doubt.
simd fn search_long(columns: Columns, jobs: [Job], edit found: [Choice]) -> List<u16> {
  require columns.xs.size == columns.ys.size, found.size == jobs.size
  claim are_settled(columns, jobs, found, result, jobs.size)

  simd512.enable()
  var doubts = List<u16>()
  for index, job in jobs {
    if clear_winner(columns.xs, columns.ys, columns.slack, job) is some(count) {
      found[index] = count
    } else {
      doubts.push(u16(index))
    }
  }

  doubts
}

// For jobs that fit in one row, and columns with no slack.
simd fn search_short(columns: Columns, jobs: [Job], edit found: [Choice]) -> List<u16> {
  require columns.xs.size == columns.ys.size, found.size == jobs.size
  claim if every job in jobs { length_of(job) <= lanes + 1 } {
    are_settled(columns, jobs, found, result, jobs.size)
  }

  simd512.enable()
  var doubts = List<u16>()
  for index, job in jobs {
    if clear_winner_of_row(columns.xs, columns.ys, job) is some(count) {
      found[index] = count
    } else {
      doubts.push(u16(index))
    }
  }

  doubts
}

inline fn clear_winner(xs: [i32], ys: [i32], slack: F32, job: Job) -> Choice? {
  spec is_sound = slack == 0.0 and is_exact_job(xs, ys, job)
  claim if is_sound and result is some(count) { is_winner(xs, ys, job, count) }

  ruler = Ruler(xs, ys, job)

  // Each lane keeps its two largest deviations, and how many points were left at the first.
  var best = [far_below; lanes], second = [far_below; lanes], places = [i32(0); lanes]
  var at = start_of(job) + 1, left = i32(length_of(job) - 1)
  while left > 0 {
    invariant at + left == start_of(job) + length_of(job), (at - start_of(job) - 1) % lanes == 0
    invariant if is_sound {
      are_lanes(xs, ys, job, at - start_of(job), best, second, places)
    }

    row = ruler.measure(xs[at..at + lanes], ys[at..at + lanes], left)
    proof if is_sound { row_is_measured(xs, ys, job, at - start_of(job), row) }
    spec earlier = (best, second, places)
    for k in 0..lanes {
      second[k] = larger(second[k], if row[k] < best[k] { row[k] } else { best[k] })
      places[k] = if row[k] > best[k] { left } else { places[k] }
      best[k] = larger(row[k], best[k])
    }

    proof if is_sound {
      lanes_go_on(
        xs,
        ys,
        job,
        at - start_of(job),
        row,
        earlier.0,
        earlier.1,
        earlier.2,
        best,
        second,
        places,
      )
    }

    at += lanes
    left -= lanes
  }

  margin = if slack == 0.0 { 0.0 } else { 4.0 * slack * (ruler.u.abs() + ruler.v.abs()) }
  most = largest(best)[0]
  least = least_rival(most, ruler.half, margin)
  leaders = masks.bitmask_x16(k => best[k] >= least)
  if ((leaders & (leaders -% 1)) | masks.bitmask_x16(k => second[k] >= least)) != 0 { return none }

  lane = leaders.trailing_zeros()
  var stored = [i32(0); lanes]  // Indexing `places` itself would keep it out of a register.
  for k in 0..lanes { stored[k] = places[k] }
  place = stored[lane]
  proof if is_sound {
    only_bit(leaders)
    only_leader_wins(xs, ys, job, at - start_of(job), best, second, places, most, lane)
  }

  u16(length_of(job) - place + lane)
}

inline fn clear_winner_of_row(xs: [i32], ys: [i32], job: Job) -> Choice? {
  spec is_sound = length_of(job) <= lanes + 1 and is_exact_job(xs, ys, job)
  claim if is_sound and result is some(count) { is_winner(xs, ys, job, count) }

  ruler = Ruler(xs, ys, job)
  at = start_of(job) + 1
  row = ruler.measure(xs[at..at + lanes], ys[at..at + lanes], i32(length_of(job) - 1))
  most = largest(row)
  leaders = masks.bitmask_x16(k => most_rivaled(row[k], ruler.half) >= most[k])
  if (leaders & (leaders -% 1)) != 0 { return none }

  proof if is_sound {
    row_is_measured(xs, ys, job, 1, row)
    only_bit(leaders)
    only_rival_wins(xs, ys, job, row, most, leaders.trailing_zeros())
  }

  u16(leaders.trailing_zeros() + 1)
}

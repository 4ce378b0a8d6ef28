import random
import system { FakeDisk }

with Fs, Disk, FileInfo, FileControl = FakeDisk.new()

// The points that were read, or the row that was refused.
type Outcome = points(List<Point>) | refused(BadRow)

fn read_quickly(text: [u8]) -> Outcome {
  io.save("rows", text)
  :points(read_list(io.reader("rows")) catch BadRow(bad) { return :refused(bad) })
}

fn read_plainly(text: [u8]) -> Outcome {
  io.save("rows", text)
  var points = List<Point>(), number: Size = 0, blanks_after_a_point = List<Size>()
  line_breaks = text.count(c => c == '\n')
  io.reader("rows").each_line(row => {
    number += 1
    if number > line_breaks { fail BadRow { number, mistake: :cut_short } }

    found = notation.read_point(row) catch mistake { fail BadRow { number, mistake } }
    if row.all(c => c.is_space()) and not points.is_empty() { blanks_after_a_point.push(number) }
    if found is some(point) {
      if blanks_after_a_point is [first, ..] { fail BadRow { number: first, mistake: :in_pieces } }
      points.push(point)
    }
  }) catch BadRow(bad) {
    return :refused(bad)
  }

  :points(points)
}

fn any_digits(edit rng: random.Rng, count: Size) -> Text {
  List.filled_by(count, _ => "{rng.below(10)}").join("")
}

// A run of rows that differ only in their digits.
fn alike_rows(edit rng: random.Rng, count: Size) -> Text {
  fields = List.filled_by(2, _ => (rng.chance(0.3), rng.between(1, 9), rng.between(0, 9)))
  between = [" ", " ", " ", "\t", "  "][rng.below(5)]
  ending = ["\n", "\n", "\n", "\r\n", " corner\n", " \n"][rng.below(6)]
  List
    .filled_by(count, _ => {
      numbers = fields.map(((is_negative, whole, places)) => {
        fraction = if places > 0 { ".{any_digits(edit rng, places)}" } else { "" }
        "{"-".repeat(Int(is_negative))}{any_digits(edit rng, whole)}{fraction}"
      })

      "{numbers.join(between)}{ending}"
    })
    .join("")
}

test "rows of any layout, with or without a slip, read as in the plain version" (
  seed: u64,
  slips: [Bool; 2],
) {
  var rng = random.new(seed)
  var text =
    List.filled_by(3, _ => alike_rows(edit rng, [1, 20, 90][rng.below(3)])).join("").into_bytes()
  for is_made in slips {
    if is_made {
      text[rng.below(text.size)] = " \t\r\n.-+e#/:0".bytes[rng.below(12)]
    }
  }

  expect read_quickly(text) == read_plainly(text)
}

test "an odd row in the middle of plain ones reads as in the plain version" {
  odd = each(
    "1. 2",
    "1 2.",
    ".5 1",
    "-.5 1",
    "1 -",
    "--1 2",
    "1..2 3",
    "1.2.3 4",
    "1 2\r\r",
    "1 2 3",
    "-0 -0.0",
    "0.0000000001 1",
    "0.1000000000 1",
    "1000000000 -1000000000",
    "1e3 +2",
    "",
    "# 1 2",
    "12",
  )

  text = "{"1.5 -2.25\n".repeat(30)}{odd}\n{"1.5 -2.25\n".repeat(30)}"
  expect read_quickly(text) == read_plainly(text)
}

test "a byte-order mark is dropped only at the start, and the last row needs its ending" {
  rows =
    each("\u{feff}1 2\n3 4", "1 2\n\u{feff}3 4", "\u{feff}\u{feff}1 2", "\u{feff}", "", "1 2\r")
  text = rows + each("", "\n", "\r\n")
  expect read_quickly(text) == read_plainly(text)
}

// A survey in mixed layouts, with a comment between its runs of rows.
fn any_survey(edit rng: random.Rng) -> Text {
  List.filled_by(3, _ => alike_rows(edit rng, [1, 20, 90][rng.below(3)])).join("# next day\n")
}

test "wherever a survey is cut, it's refused or gives only points that were surveyed" (seed: u64) {
  var rng = random.new(seed)
  text = any_survey(edit rng).into_bytes()
  :points(surveyed) = read_quickly(text) else panic("the whole survey is read")
  start = rng.below(text.size)
  for size in start..=min(start + 30, text.size) {
    kept = text[..size]
    is_between_rows = size == 0 or kept.ends_with("\n")
    match read_quickly(kept) {
      :points(points) => expect points == surveyed[..points.size] and is_between_rows
      :refused(bad) => expect not is_between_rows and bad.number == kept.count(c => c == '\n') + 1
    }
  }
}

// A run is long enough to be read in bulk.
table Rows | text: Str      | count: Size | has_points: Bool | is_blank: Bool {
  point    | "1 2\n"        | 1           | true             | false
  corner   | "3 4 corner\n" | 1           | true             | false
  run      | "5.25 -6\r\n"  | 30          | true             | false
  comment  | " # 7 8\n"     | 1           | false            | false
  empty    | "\n"           | 1           | false            | true
  spaces   | " \t\r\n"      | 1           | false            | true
}

test "the first blank row between points is refused, and no other" (parts: List<Rows>) {
  rows = parts.flat_map(part => List.filled(part.count, part))
  outcome = read_quickly(rows.map(row => row.text).join(""))
  for at, row in rows {
    if row.is_blank
        and rows[..at].any(each => each.has_points)
        and rows[at..].any(each => each.has_points) {
      expect outcome is :refused(bad) and bad.number == at + 1
      return
    }
  }

  expect outcome is :points(points) and points.size == rows.count(row => row.has_points)
}

test "rows are counted across many buffers" {
  text = "507798.123 7400241.456\n".repeat(20_000) + "x\n"
  expect read_quickly(text) == :refused(BadRow { number: 20_001, mistake: :not_a_point })
}

import system { FakeDisk }
import ./audit
import ./catalog { Line }
import ./geometry { Point }
import ./plain
import ./ranking { Span }
import ./store { Store }

with Fs, Disk, FileInfo, FileControl = FakeDisk.new()

// A line of two points has no pages, so all that's read and written is history.
fn fence(number: Size) -> Revision {
  whole = plain.stretch([Point { x: 0, y: 0 }, Point { x: 1, y: number }], 1, 2)
  Revision {
    line: Line { whole, root: none, revision: number },
    origin: :replaced(Span { first: 2, last: 2 }, 1),
  }
}

fn save_fences(first: Size, last: Size) {
  for number in first..=last {
    var writer = Writer.create("s")
    if number == first {
      writer.set_line("fence", History(fence(number).line, :carried_over))
    } else {
      add(edit writer, "fence", fence(number))
    }

    expect writer.pages.pages_read <= 1 and writer.pages_written <= 1
    writer.commit()
  }
}

test "each revision is found by reading one page, however full the last page is" {
  first = each(1, 70)
  last = first + each(1, revisions_per_page, revisions_per_page + 1, 2 * revisions_per_page + 2)
  save_fences(first, last)

  var store = Store.open("s")
  var revisions = Revisions(store.catalog.lines["fence"])
  for number in first..=last {
    expect revisions.get(edit store.pages, number).line == fence(number).line
    expect store.pages.pages_read == (min(number + 1, last) - first).ceil_div(revisions_per_page)
  }

  audit.check_store(edit store)
}

test "a change to any byte of a history is noticed, and isn't copied to a new page" {
  save_fences(1, 4)
  history = copy Store.open("s").catalog.lines["fence"]
  start = history.pages[0].block * 512
  for at in start..start + history.pages[0].size {
    Fs.files["s/pages"][at] ^= 1
    var store = Store.open("s"), revisions = Revisions(history)
    expect revisions.get(edit store.pages, 2) fails Damaged { .. }
    expect audit.check_store(edit store) fails Damaged { .. }
    _ = take store

    var writer = Writer.open("s")
    expect add(edit writer, "fence", fence(5)) fails Damaged { .. }
    Fs.files["s/pages"][at] ^= 1
  }
}

test "pages that are kept don't cut the free space into more and more holes" {
  save_fences(1, 1)
  for number in 2..=5 * revisions_per_page {
    var writer = Writer.open("s")
    for blocks in [2 + number % 5, 3 + number % 3] {
      _ = writer.write_bytes(List.filled(blocks * 512, u8(0)))
    }

    add(edit writer, "fence", fence(number))
    expect writer.catalog.space.holes.size <= 30
    writer.commit()
  }
}

// The blocks of a new line's or a correction's page. A fence or a restore has none.
type Blocks = Int where 0 <= it <= 40
type NameSize = Int where 0 <= it <= 300

type Change =
  | add_line(NameSize, Blocks)
  | revise(u8, Blocks)  // the next line is this many on from the last

// Returns the bytes of the page that it writes.
fn save_change(at: Size, change: Change) -> Size {
  var writer = Writer.create("s")
  (:add_line(_, blocks) | :revise(_, blocks)) = change
  if blocks > 0 { _ = writer.write_bytes(List.filled(blocks * 512, u8(0))) }

  count = writer.catalog.lines.size
  match change {
    :add_line(size, _) => writer.set_line("{count}{"n".repeat(size)}", History(fence(1).line))
    :revise(stride, _) => {
      name = writer.catalog.lines.keys()[at * stride % count]
      add(edit writer, name, fence(writer.catalog.lines[name].last() + 1))
    }
  }

  writer.commit()
  blocks * 512
}

test "a store grows in proportion to its lines and corrections, in any order" (
  round: [Change; 6],
  length: u8,
) {
  set_time_limit(120s)
  var allowed = (1 << 20) + save_change(0, :add_line(0, 0))
  for at in 0..400 {
    allowed += 4096 + 2 * save_change(at, round[at % (1 + length % round.size)])
    expect Fs.files["s/pages"].size <= allowed
  }
}

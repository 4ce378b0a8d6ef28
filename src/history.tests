import system { FakeDisk }
import ./audit
import ./catalog { Line }
import ./geometry { Point }
import ./plain
import ./ranking { Span }

with Fs, Disk, FileInfo, FileControl = FakeDisk.new()

// A line of two points has no pages, so all that's read and written is history.
fn fence(number: Size) -> Revision {
  whole = plain.stretch([Point { x: 0, y: 0 }, Point { x: 1, y: number }], 1, 2)
  Revision {
    line: Line { whole, root: none, revision: number },
    origin: :replaced(Span { first: 2, last: 2 }, 1),
  }
}

fn save_fences(first: Size, last: Size) {
  for number in first..=last {
    var store = Store.open("s", :create)
    if number == first {
      store.set_line("fence", History(fence(number).line, :carried_over))
    } else {
      add(edit store, "fence", fence(number))
    }

    expect store.pages_read <= 1 and store.pages_written <= 1
    store.commit()
  }
}

test "each revision is found by reading one page, however full the last page is" {
  first = each(1, 70)
  last = first + each(1, revisions_per_page, revisions_per_page + 1, 2 * revisions_per_page + 2)
  save_fences(first, last)

  var store = Store.open("s", :read_only)
  var revisions = Revisions(store.catalog.lines["fence"])
  for number in first..=last {
    expect revisions.get(edit store, number).line == fence(number).line
    expect store.pages_read == (min(number + 1, last) - first).ceil_div(revisions_per_page)
  }

  audit.check_store(edit store)
}

test "a change to any byte of a history is noticed, and isn't copied to a new page" {
  save_fences(1, 4)
  var store = Store.open("s", :update)
  history = store.catalog.lines["fence"]
  start = history.pages[0].block * 512
  for at in start..start + history.pages[0].size {
    Fs.files["s/pages"][at] ^= 1
    var revisions = Revisions(history)
    expect revisions.get(edit store, 2) fails Damaged { .. }
    expect audit.check_store(edit store) fails Damaged { .. }
    expect add(edit store, "fence", fence(5)) fails Damaged { .. }
    Fs.files["s/pages"][at] ^= 1
  }
}

test "pages that are kept don't cut the free space into more and more holes" {
  save_fences(1, 1)
  for number in 2..=5 * revisions_per_page {
    var store = Store.open("s", :update)
    for blocks in [2 + number % 5, 3 + number % 3] {
      _ = store.write_bytes(List.filled(blocks * 512, u8(0)))
    }

    add(edit store, "fence", fence(number))
    expect store.catalog.space.holes.size <= 30
    store.commit()
  }
}

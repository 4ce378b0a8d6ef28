import system { FakeDisk }
import ./geometry { Point }
import ./ranking { Split, Vertex }

with Fs, Disk, FileInfo, FileControl = FakeDisk.new()

fn vertex(number: Size, y: Int) -> Vertex { Vertex { number, point: Point { x: number, y } } }

// Saves a line of three points, over the page of any that was there.
fn save_peak(height: Int) {
  var store = Store.open("s", :create)
  if store.catalog().lines.get("peak")?.root is some(link) { store.free_page(link.address) }

  whole = Stretch { first: vertex(1, 0), last: vertex(3, 0) }
  root = store.write_page(whole, :split(Split { vertex: vertex(2, height) }, :empty, :empty))
  store.set_line("peak", Line { whole, root, revision: 1 })
  store.commit()
}

fn read_peak(access: Access = :read_only) -> Int? {
  var store = Store.open("s", access)
  line = try store.catalog().lines.get("peak")
  store.read_page(line.whole, try line.root).top()?.y
}

test "a commit leaves no journal, and reuses the blocks that it frees" {
  save_peak(5)
  save_peak(6)
  expect read_peak() == 6
  expect not io.exists("s/journal")
  expect io.read("s/pages").size == block_size
}

test "after a power cut, readers and writers agree on the old line or the new one" {
  save_peak(5)
  Disk.power_loss_after = each(0..24)
  var is_saved = true
  save_peak(6) catch _ { is_saved = false }
  Disk.restart(each(0..10))

  height = read_peak()
  expect height == 6 or (height == 5 and not is_saved)
  expect read_peak(:update) == height
}

test "a change to any byte of the catalog or a page is noticed" {
  save_peak(5)
  root = Store.open("s", :read_only).catalog().lines["peak"].root else panic("it has a page")
  for (name, size) in [
    ("s/catalog", io.read("s/catalog").size),
    ("s/pages", Int(root.address.size)),
  ] {
    for at in 0..size {
      Fs.files[name][at] ^= 1
      expect read_peak() fails Damaged { .. }
      Fs.files[name][at] ^= 1
    }
  }
}

test "a store that has lost its catalog isn't taken for a new one" {
  save_peak(5)
  io.remove("s/catalog")
  expect save_peak(6) fails Damaged { .. }
}

test "a damaged journal isn't skipped" {
  save_peak(5)
  io.save("s/journal", each("", "not a journal"))
  expect read_peak(each(Access.all)) fails Damaged { .. }
}

test "reading doesn't create a store" {
  expect read_peak() fails NoStore {}
  expect not io.exists("s")
}

import system { FakeDisk, FakeLog }
import ./audit
import ./catalog { History, Line }
import ./damage { Damaged }
import ./filing { Layout }
import ./geometry { Point }
import ./helpers
import ./journal
import ./page { Branch }
import ./page_file { block_size }
import ./plain
import ./ranking { Split, Stretch, Vertex }
import ./samples { damage_copy, first_version_files }
import ./view
import ./writer { Writer }

with Fs, Disk, FileInfo, FileControl = FakeDisk.new()

fn vertex(number: Size, y: Int) -> Vertex { Vertex { number, point: Point { x: number, y } } }

// Saves a line of three points, over the page of any that was there.
fn save_peak(height: Int) {
  var writer = Writer.create("s")
  if writer.catalog.lines.get("peak")?.latest.line.root is some(link) {
    writer.free_page(link.address)
  }

  whole = Stretch { first: vertex(1, 0), last: vertex(3, 0) }
  branch: Branch = :split(Split { vertex: vertex(2, height) }, :empty, :empty)
  root = page.link_to(branch, writer.write_bytes(page.encode(whole, branch), will_move: true))
  writer.set_line("peak", History(Line { whole, root, revision: 1 }))
  writer.commit()
}

type Opener = snapshot | locked | writer | creator

fn read_peak(opener: Opener = :locked) -> Int? {
  if opener is :writer | :creator {
    var writer = if opener is :writer { Writer.open("s") } else { Writer.create("s") }
    return peak_in(writer.catalog, edit writer.pages)
  }

  var store = if opener is :snapshot { Store.snapshot("s") } else { Store.open("s") }
  peak_in(store.catalog, edit store.pages)
}

fn peak_in(catalog: Catalog, edit pages: PageFile) -> Int? {
  line = (try catalog.lines.get("peak")).latest.line
  pages.read_page(line.whole, try line.root).top()?.y
}

test "a commit is sealed, and the next reuses the blocks that it frees" {
  for height in 5..=7 { save_peak(height) }
  expect read_peak() == 7
  expect journal.latest(io.read("s/journal"))?.is_sealed == true
  expect io.read("s/pages").size == 2 * block_size
}

test "after a power cut, readers and writers agree on the old line or the new one" {
  save_peak(5)
  Disk.power_loss_after = each(0..24)
  var is_saved = true
  save_peak(6) catch _ { is_saved = false }
  Disk.restart(each(0..10))

  height = read_peak()
  expect height == 6 or (height == 5 and not is_saved)
  expect read_peak(:writer) == height
}

test "a change that follows a failed one survives a power cut, even if a sector is garbled" {
  save_peak(5)
  Disk.garbles_torn_writes = true
  Fs.failing_changes = [each(0..9)]
  save_peak(6) catch _ {}
  Fs.failing_changes = []
  before = read_peak()

  Disk.power_loss_after = each(0..16)
  var is_saved = true
  save_peak(7) catch _ { is_saved = false }
  Disk.restart(each(0..6))
  expect read_peak() == 7 or (not is_saved and (read_peak() == before or read_peak() == 5))
}

test "a change to any byte of the catalog or a page is noticed" {
  save_peak(5)
  store = Store.open("s")
  for found in [store.catalog_address, store.catalog.lines["peak"].latest.line.root?.address] {
    address = found else panic("it has a catalog and a page")
    for at in address.block * block_size..address.block * block_size + address.size {
      Fs.files["s/pages"][at] ^= 1
      expect read_peak() fails Damaged { .. }
      Fs.files["s/pages"][at] ^= 1
    }
  }
}

test "a change to any byte of the journal never brings back the earlier line, sealed or not" {
  save_peak(5)
  earlier = io.read("s/journal")
  save_peak(6)
  if each(false, true) { Fs.files["s/journal"][1024..].copy_from(earlier[1024..]) }

  for at in 0..earlier.size {
    Fs.files["s/journal"][at] ^= 1
    expect read_peak() == 6
    Fs.files["s/journal"][at] ^= 1
  }
}

test "a saved change outlasts a power cut and then damage to its first two copies" {
  save_peak(5)
  save_peak(6)
  Disk.restart(each(0..10))
  for sector in [0, 1] { damage_copy(edit Fs.files["s/journal"], sector) }
  expect read_peak() == 6
}

type Past = no_store | one_change | two_changes | failed_change | first_version

fn live_through(past: Past) {
  match past {
    :no_store => {}
    :one_change => save_peak(4)
    :two_changes => for height in [4, 5] { save_peak(height) }
    :failed_change => {
      save_peak(4)
      Fs.failing_changes = [each(0..9)]
      save_peak(5) catch _ {}
    }
    :first_version => for (name, contents) in first_version_files {
      Fs.files["s/{name}"] = copy contents
    }
  }
}

test "a change with no warning outlasts a power cut and damage to any copies, or it's reported"
    with Log = FakeLog.new() {
  live_through(each(Past.all))
  warnings = Log.lines.size
  Fs.failing_changes = if each(false, true) { [each(0..40)] } else { [] }
  save_peak(6) catch _ { return }
  Fs.failing_changes = []
  if Log.lines.size > warnings { return }

  Disk.restart(each(0..4))
  for choice in 0..16 {
    damaged = [0, 1, 2, 3].filter(sector => ((choice >> sector) & 1) == 1)
    for sector in damaged { damage_copy(edit Fs.files["s/journal"], sector) }
    if damaged.size < 4 { expect read_peak() == 6 } else { expect read_peak() fails Damaged { .. } }
    for sector in damaged { damage_copy(edit Fs.files["s/journal"], sector) }
  }
}

fn first_version_catalog() -> List<u8> {
  copy (first_version_files.first_where(((name, _)) => name == "catalog")
    else panic("it has one")).1
}

test "whatever has failed or is damaged, a change leaves my own files alone, and is saved"
    with Log = FakeLog.new() {
  past = each(Past.all)
  live_through(past)
  Fs.failing_changes = []
  if past is not :first_version and past is not :no_store and each(false, true) {
    sector = each(0..4)
    damage_copy(edit Fs.files["s/journal"], sector)
  }

  // A copy of another store's catalog is mine too, though a conversion can't tell it from its own.
  name = each("s/catalog", "s/catalog/deeds", "s/journal.bak", "s/pages~")
  mine = if past is :first_version or past is :no_store or each(false, true) {
    copy "our deeds\n".bytes
  } else {
    first_version_catalog()
  }

  if name.starts_with("s/catalog") {
    io.remove("s/catalog") catch _ {}
  }

  Fs.files[name] = mine

  // With no journal, it could be a damaged catalog of the first version.
  if past is :no_store and name.starts_with("s/catalog") {
    expect save_peak(6) fails _
  } else {
    save_peak(6)
    expect read_peak() == 6
  }

  expect Fs.files.get(name) == mine
}

test "the first version's catalog is removed, even if a conversion is cut off"
    with Log = FakeLog.new() {
  live_through(:first_version)
  if each(false, true) { io.remove("s/journal") }
  Fs.failing_changes = [each(0..40)]
  save_peak(5) catch _ {}
  Fs.failing_changes = []
  save_peak(6)
  expect not io.exists("s/catalog")
}

test "a store that has lost its journal or its pages isn't taken for a new one" {
  save_peak(5)
  io.remove(each("s/journal", "s/pages"))
  expect save_peak(6) fails Damaged { .. }
}

test "a damaged journal isn't skipped" {
  save_peak(5)
  io.save("s/journal", each("", "not a journal", " ".repeat(2048)))
  expect read_peak(each(Opener.all)) fails Damaged { .. }
}

test "reading doesn't create a store" {
  expect read_peak() fails NoStore {}
  expect not io.exists("s")
}

test "a change to any byte of a leaf is noticed by check, and never changes a view" {
  points = plain.wander(2, 130).map(each => Point { ..each, is_corner: false })
  line = helpers.saved(points, Layout {})
  address = line.root?.address else panic("it has a page")
  tolerances = [0, 1, 7]
  wanted =
    tolerances.map(each => plain.simplified(points, each).map(segment => segment.last.number))
  var store = Store.open("s"), noticed = [0, 0, 0]
  for at in 0..Int(address.size) {
    Fs.files["s/pages"][at] ^= 1
    expect audit.check_store(edit store) fails Damaged { .. }
    for index, tolerance in tolerances {
      var numbers = List<Size>()
      view.each_run(edit store.pages, line, view.Request { tolerance }, (_, to) => {
        numbers.append(to.map(each => each.number))
      }) catch Damaged(_) {
        noticed[index] += 1
        continue
      }

      expect numbers == wanted[index]
    }

    Fs.files["s/pages"][at] ^= 1
  }

  // These read the track, the whole page and an outline.
  expect noticed[1] == address.size
    and 0 < noticed[0] < address.size
    and 0 < noticed[2] < address.size
}

import system { FakeDisk }
import ./filing { Layout }
import ./helpers { saved, small_pages, tiny_pages }
import ./plain
import ./store { Store }
import ./writer { Writer }

with Fs, Disk, FileInfo, FileControl = FakeDisk.new()

test "each point is found, in any order" (seed: u64, places: List<u8>, is_tiny: Bool) {
  points = plain.wander(seed, 90)
  var lookup = Lookup(saved(points, if is_tiny { tiny_pages } else { small_pages }))
  var store = Store.open("s")
  for place in places {
    at = Int(place) % points.size
    expect lookup.point(edit store.pages, at + 1) == points[at]
  }
}

test "going along a line reads each of its pages once" {
  points = plain.wander(4, 400)
  var writer = Writer.create("s")
  line = helpers.file_new_line(edit writer, points, each(tiny_pages, small_pages, Layout {}))
  pages = writer.pages_written
  writer.commit()

  var reopened = Store.open("s"), lookup = Lookup(line)
  for at, point in points { expect lookup.point(edit reopened.pages, at + 1) == point }
  expect reopened.pages.pages_read == pages
}

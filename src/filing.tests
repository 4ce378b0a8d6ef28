import system { FakeDisk }
import ./geometry { Point }
import ./helpers { saved, small_pages, stored_splits, tiny_pages }
import ./plain { Peg }
import ./store { Store }

with Fs, Disk, FileInfo, FileControl = FakeDisk.new()

fn expect_plain_hierarchy(points: [Point], layout: Layout) {
  line = saved(points, layout)
  var store = Store.open("s")
  expect stored_splits(edit store.pages, line).map(split => split.vertex) == plain.hierarchy(points)
}

test "the stored hierarchy is the plain version's" (first: Peg, inside: List<Peg>, last: Peg) {
  expect_plain_hierarchy(([first] + inside + [last]).map(peg => peg.point()), tiny_pages)
}

test "the size of the pages doesn't change the hierarchy" {
  expect_plain_hierarchy(
    plain.wander(7, each(130, 131, 258, 259, 2000)),
    each(tiny_pages, small_pages, Layout {}),
  )
}

test "the more important half's split gets the place in the top page" {
  heights = [0, 20, 41, 60, 80, 100, 120, 100, 80, 0, 40, 20, 0]
  line = saved(List.filled_by(heights.size, i => Point { x: 100 * i, y: heights[i] }), tiny_pages)
  var store = Store.open("s")
  top_page = store.pages.read_page(line.whole, line.root else panic("it has pages"))
  expect top_page is :split(_, :stored(_), :split(second, _, _)) and second.vertex.number == 10
}

import system { FakeDisk }
import ./helpers
import ./page { Branch, Link }
import ./plain
import ./ranking { Split, Vertex }

with Fs, Disk, FileInfo, FileControl = FakeDisk.new()

const hill: List<Point> = [
  Point { x: 0, y: 0 },
  Point { x: 1, y: 1 },
  Point { x: 2, y: 9 },
  Point { x: 3, y: 0 },
]

fn store_with_hill() -> Store {
  var store = Store.open("s", :create)
  line = helpers.file_new_line(edit store, hill)
  store.set_line("hill", line)
  store.commit()
  Store.open("s", :update)
}

fn split_at(number: Size, take after: Branch) -> Branch {
  :split(Split { vertex: Vertex { number, point: hill[number - 1] } }, :empty, after)
}

test "a split that isn't the farthest point is found" {
  var store = store_with_hill()
  whole = plain.stretch(hill, 1, 4)
  root = store.write_page(whole, split_at(2, split_at(3, :empty)))
  store.set_line("hill", Line { whole, root, revision: 1 })
  store.commit()

  var reopened = Store.open("s", :read_only)
  expect check_store(edit reopened) fails Damaged { what: "point 2 of hill is ranked wrongly" }
}

test "a link with the wrong rectangle is found" {
  var store = store_with_hill()
  line = store.catalog.lines["hill"]
  store.set_line("hill", Line {
    ..line,
    root: line.root.map(link => Link { ..link, bounds: link.top.bounds() }),
  })

  expect check_store(edit store) fails Damaged { what: "a link in hill doesn't match its page" }
}

test "a page that two lines share is found" {
  var store = store_with_hill()
  store.set_line("twin", store.catalog.lines["hill"])
  expect check_store(edit store) fails Damaged { what: "a block is lost, or used twice" }
}

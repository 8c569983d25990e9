import io
import system { FakeDisk }

with Fs, Disk, FileInfo, FileControl = FakeDisk.new()

fn empty_db() -> BTree { BTree(io.open_to_write("data"), none) }

test "an entry is found by its id, and by its parent and name" (new: Entry) {
  var db = empty_db()
  expect entry(edit db, new.id) is none and child(edit db, new.parent, new.name) is none
  add(edit db, new)
  expect entry(edit db, new.id) == new and child(edit db, new.parent, new.name) == new
}

test "a folder's children come in order, without those of its neighbors" {
  var db = empty_db()
  places: List<(Id, Name)> = [(255, "c"), (256, "b"), (257, "a"), (256, "ab"), (256, "a")]
  for (parent, name) in places {
    add(edit db, Entry { id: allocate_id(edit db), kind: :file, parent, name })
  }

  expect children(edit db, 256).map(found => "{found.id} {found.name}") == ["5 a", "4 ab", "2 b"]
}

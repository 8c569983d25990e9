import io
import system { FakeDisk }

with Fs, Disk, FileInfo, FileControl = FakeDisk.new()

test "an entry is found by its id, and by its parent and name" (new: Entry) {
  file = io.open_to_write("data")
  var db = BTree(file, none)
  expect entry(edit db, new.id) is none and child(edit db, new.parent, new.name) is none
  add(edit db, new)
  expect entry(edit db, new.id) == new and child(edit db, new.parent, new.name) == new
}

test "a folder's children come in order, without those of its neighbors" {
  file = io.open_to_write("data")
  var db = BTree(file, none)
  places: List<(Id, Name)> = [(255, "c"), (256, "b"), (257, "a"), (256, "ab"), (256, "a")]
  for (parent, name) in places {
    add(edit db, Entry { id: allocate_id(edit db), kind: :file, parent, name })
  }

  expect children(edit db, 256).map(found => "{found.id} {found.name}") == ["5 a", "4 ab", "2 b"]
}

test "a value that can't be decoded is reported, and isn't taken for one that's missing" {
  file = io.open_to_write("data")
  var db = BTree(file, none)
  db.put(id_key('e', 1), [])
  db.put(child_key(root, "a"), [])
  db.put(next_id_key, [])
  expect entry(edit db, 1) fails Damaged { reason: "@1 can't be decoded" }
  expect child(edit db, root, "a") fails Damaged { reason: "a child of @0 can't be decoded" }
  expect children(edit db, root) fails Damaged { reason: "a child of @0 can't be decoded" }
  expect allocate_id(edit db) fails Damaged { reason: "the next id can't be decoded" }
}

test "a key in the index that doesn't end with a name is reported" {
  file = io.open_to_write("data")
  var db = BTree(file, none)
  db.put(child_key(root, each("", "..", "a/b")), bytes.encode(SavedChild { id: 1, kind: :file }))
  expect children(edit db, root) fails Damaged { reason: "a name in @0 can't be decoded" }
}

// Ids around a byte's limit, and names that are prefixes of each other or split the B-tree's nodes.
type Folder = Id where 254 <= it <= 257
type Word = a | ab | long
type Step = add(Folder, Word) | remove(u8)

test "a listing has just the children that a lookup finds" (steps: List<Step>) {
  file = io.open_to_write("data")
  var db = BTree(file, none), model = List<Entry>()
  for step in steps {
    match step {
      :add(parent, word) => {
        name: Name = if word is :long { "x".repeat(900) + "{model.size}" } else { word.name }
        if child(edit db, parent, name) is not none { continue }
        new = Entry { id: allocate_id(edit db), kind: :file, parent, name }
        add(edit db, new)
        model.push(new)
      }
      :remove(choice) => if not model.is_empty() {
        remove(edit db, model.remove(Int(choice) % model.size))
      }
    }
  }

  for parent in 253..=258 {
    expected = model.filter(one => one.parent == parent).sorted_by(one => one.name[..])
    expect children(edit db, parent) == expected
    expect has_children(edit db, parent) == not expected.is_empty()
    for one in expected { expect child(edit db, parent, one.name) == one }
  }
}

import io
import system { FakeDisk }
import ./entries { Entry }

with Fs, Disk, FileInfo, FileControl = FakeDisk.new()

const outer = Entry { id: 1, kind: :folder, parent: root, name: "outer" }
const inner = Entry { id: 2, kind: :folder, parent: 1, name: "inner" }

fn checked(written: [Entry]) -> Int {
  var db = BTree(io.open_to_write("data"), none)
  for _ in 0..2 { _ = records.allocate_id(edit db) }
  for entry in written { records.add(edit db, entry) }
  check(edit db)
}

test "a sound tree passes" { expect checked([]) == 0 and checked([outer, inner]) == 2 }

test "a cycle, an orphan, a file's child or a shared name is found" {
  written: List<Entry> = each(
    [Entry { ..outer, parent: 2 }, inner],
    [inner],
    [Entry { ..outer, kind: :file }, inner],
    [outer, Entry { ..outer, id: 2 }],
  )
  expect checked(written) fails Damaged { reason: "some entries can't be reached from the root" }
}

test "an old path that was left in the index is found" {
  expect checked([outer, Entry { ..outer, name: "renamed" }]) fails Damaged {
    reason: "the index and the record of @1 disagree",
  }
}

test "an id that could be given out again is found" {
  expect checked([Entry { ..outer, id: 3 }]) fails Damaged { reason: "@3 was never given out" }
}

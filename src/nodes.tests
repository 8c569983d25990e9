import system { FakeDisk }
import ./test_files { with_bit_flipped }

with Fs, Disk, FileInfo, FileControl = FakeDisk.new()

fn node_with(key: Str, value: [u8], take children: List<Link> = []) -> Node {
  var node = Node { children }
  node.cells.insert(0, key, value)
  node
}

fn save(take node: Node) -> Extent {
  var writer = Writer(io.open_to_write("data"), 0)
  extent = writer.write_changes(:changed(node))
  expect writer.finish() == io.read("data").size
  extent
}

test "a branch and its child read back, even past the write buffer" {
  leaf = node_with("key", List.filled(each(0, write_buffer_bytes), u8(7)))
  extent = save(node_with("", "", [:changed(leaf)]))
  expect extent.subtree_size == io.read("data").size

  file = io.open("data")
  var reader = Reader(file)
  [:saved(child)] = reader.read(extent).children else panic("the branch has one child")
  for _ in 0..2 { expect reader.read_cached(child).value == leaf }
}

test "a change to any byte of a node is reported, and so is a cut there" {
  extent = save(node_with("key", "value"))
  intact = io.read("data")
  for at in 0..intact.size {
    flipped = with_bit_flipped(intact, at)
    for contents in [flipped[..], intact[..at]] {
      io.save("data", contents)
      expect Reader(io.open("data")).read(extent) fails Damaged { .. }
    }
  }
}

test "a branch that points to itself is malformed" {
  extent =
    save(node_with("", "", [:saved(Extent { at: 0, size: 1, checksum: 0, subtree_size: 1 })]))
  expect Reader(io.open("data")).read(extent) fails Damaged {
    reason: "the node at byte 0 is malformed",
  }
}

test "a node that has the right checksum but can't be decoded is reported" {
  io.save("data", [0xff])
  extent = Extent { at: 0, size: 1, checksum: crc.crc32c(0, [0xff]), subtree_size: 1 }
  expect Reader(io.open("data")).read(extent) fails Damaged {
    reason: "the node at byte 0 can't be decoded",
  }
}

test "a cache that's full is emptied, and its nodes are read again" {
  (first, second) = (node_with("a", "1"), node_with("b", "2"))
  var writer = Writer(io.open_to_write("data"), 0)
  earlier = writer.write_changes(:changed(first))
  later = writer.write_changes(:changed(second))
  _ = writer.finish()

  file = io.open("data")
  var reader = Reader(file)
  expect reader.read_cached(earlier).value == first
  reader.cached_bytes = max_cached_bytes + 1
  expect reader.read_cached(later).value == second
  expect reader.cache.keys() == [later] and reader.cached_bytes == later.size
  expect reader.read_cached(earlier).value == first
}

// An ordered map from bytes to bytes, as a copy-on-write B+ tree. Nodes are read when they're
// needed, and changes stay in memory until they're written.
import io
import ./nodes { Extent, Link, Node }

// Nodes have no fixed size on the disk, so keys and values can be of any length.
const split_weight = 4096
const merge_weight = split_weight / 4

pub unique type BTree {
  root: Link,
  reader: nodes.Reader,
  pub readonly writes: ProofOnly<List<Write>> = proof_only([]),  // Those since it was opened.
}

// A key that was put, or that was removed if there's no value.
pub data Write { key: List<u8>, value: List<u8>? }

pub type Contents = SpecMap<List<u8>, List<u8>>

// What the tree should hold now, if it held `saved` when it was opened.
pub spec fn BTree.contents(self, saved: Contents) -> Contents { replay(saved, @writes) }

spec fn replay(saved: Contents, writes: [Write]) -> Contents {
  last = writes.last() else return saved
  earlier = replay(saved, writes[..writes.size - 1])
  if last.value is some(value) {
    earlier.with_entry(last.key, value)
  } else {
    earlier.without(last.key)
  }
}

// Whether every lookup so far has answered as a map would that began as `saved`. The proofs about
// entries take this as given, and btree.tests tests it.
pub spec fn acts_as_map(saved: Contents) -> Bool {
  every BTree.get(tree, key) returned value { value == tree.contents(saved).get(key) }
}

// A tree that has never been written has no root. It borrows the file, which other trees may share.
pub fn BTree.new(file: io.File, root: Extent?) -> BTree {
  BTree { root: link_to(root), reader: nodes.Reader(file) }
}

// Opens another tree in the same file, in place of this one and any changes to it.
pub fn BTree.switch_to(edit self, root: Extent?) {
  @root = link_to(root)
  @writes = proof_only([])
}

fn link_to(root: Extent?) -> Link {
  if root is some(extent) { :saved(extent) } else { :changed(Node {}) }
}

// Whether there's nothing to write or to keep, since it was never written or has lost its last key.
pub fn BTree.is_blank(self) -> Bool { @root is :changed(node) and node.cells.count() == 0 }

// The root by which this tree can be opened again.
pub fn BTree.saved_root(self) -> Extent? {
  if @root is :saved(extent) { return extent }
  if not @is_blank() {
    panic("a tree has no saved root until its changes are written")
  }

  none
}

// Writes the nodes that have changed, and returns the new root.
pub fn BTree.write_changes(take self, edit writer: nodes.Writer) -> Extent {
  writer.write_changes(take @root)
}

// Writes the whole tree, with its changes, to another file, and returns its root there.
pub fn BTree.write_all(take self, edit writer: nodes.Writer) -> Extent {
  writer.write_all(@reader, take @root)
}

// The child of a branch whose range has `key`. The first child of all has the empty key as its
// lower bound, so there always is one.
fn child_index(branch: Node, key: [u8]) -> Int {
  (index, is_found) = branch.cells.search(key)
  if is_found { index } else { index - 1 }
}

pub fn BTree.get(edit self, key: [u8]) -> List<u8>? { get_beneath(@root, edit @reader, key) }

fn get_beneath(link: Link, edit reader: nodes.Reader, key: [u8]) -> List<u8>? {
  match link {
    :changed(node) => get_in(node, edit reader, key)
    :saved(extent) => get_in(reader.read_cached(extent).value, edit reader, key)
  }
}

fn get_in(node: Node, edit reader: nodes.Reader, key: [u8]) -> List<u8>? {
  if not node.is_leaf() {
    return get_beneath(node.children[child_index(node, key)], edit reader, key)
  }

  (index, is_found) = node.cells.search(key)
  if is_found { copy node.cells.value(index) } else { none }
}

// Visits the keys that start with `prefix` and their values, in order, while `visit` returns true.
pub fn BTree.scan<E>(edit self, prefix: [u8], visit: fn([u8], [u8]) -> Bool fails E) {
  _ = scan_beneath(@root, edit @reader, prefix, visit)
}

// Returns whether the scan should go on to the next node.
fn scan_beneath<E>(
  link: Link,
  edit reader: nodes.Reader,
  prefix: [u8],
  visit: fn([u8], [u8]) -> Bool fails E,
) -> Bool {
  match link {
    :changed(node) => scan_in(node, edit reader, prefix, visit)
    :saved(extent) => scan_in(reader.read_cached(extent).value, edit reader, prefix, visit)
  }
}

fn scan_in<E>(
  node: Node,
  edit reader: nodes.Reader,
  prefix: [u8],
  visit: fn([u8], [u8]) -> Bool fails E,
) -> Bool {
  if node.is_leaf() {
    for index in node.cells.search(prefix).0..node.cells.count() {
      key = node.cells.key(index)
      if not key.starts_with(prefix) or not visit(key, node.cells.value(index)) { return false }
    }
  } else {
    // In every branch but the first that a scan enters, the prefix is below all the children.
    for child in node.children[max(child_index(node, prefix), 0)..] {
      if not scan_beneath(child, edit reader, prefix, visit) { return false }
    }
  }

  true
}

// The leaves that just one of this tree and another in its file has, in no order. They hold each
// key and value that just one has, and usually others too.
pub fn BTree.unshared_leaves(self, other: Extent?) -> List<Extent> {
  @reader.unshared_leaves(@saved_root(), other)
}

// Visits the keys and values in some leaves of this tree's file.
pub fn BTree.scan_leaves<E>(self, leaves: [Extent], visit: fn([u8], [u8]) fails E) {
  for leaf in leaves {
    cells = @reader.read(leaf).cells
    for index in 0..cells.count() { visit(cells.key(index), cells.value(index)) }
  }
}

// Adds the key, or replaces its value.
pub fn BTree.put(edit self, key: [u8], value: [u8]) {
  claim every saved: Contents {
    @contents(saved) == (old self).contents(saved).with_entry(key, value)
  }

  @writes = proof_only(@writes + [Write { key, value }])
  put_beneath(edit @root, @reader, key, value)

  if is_too_large(@root.node()) {
    var root = Node {}
    root.cells.insert(0, [], [])
    root.children.push(replace(edit @root, :changed(Node {})))
    split_child(edit root, 0)
    @root = :changed(root)
  }
}

fn put_beneath(edit link: Link, reader: nodes.Reader, key: [u8], value: [u8]) {
  link.load(reader)
  edit node = link.node()
  if node.is_leaf() {
    (index, is_found) = node.cells.search(key)
    if is_found { node.cells.remove(index) }
    node.cells.insert(index, key, value)
  } else {
    index = child_index(node, key)
    put_beneath(edit node.children[index], reader, key, value)
    if is_too_large(node.children[index].node()) { split_child(edit node, index) }
  }
}

// Each half gets at least two cells, so that the tree stays shallow however long its keys are.
fn is_too_large(node: Node) -> Bool {
  node.cells.weight() > split_weight and node.cells.count() >= 4
}

fn split_child(edit branch: Node, index: Int) {
  edit left = branch.children[index].node()
  middle = left.cells.count() / 2
  var right = Node { cells: left.cells.split_off(middle) }
  if not left.is_leaf() { right.children = left.children.split_off(middle) }

  branch.cells.insert(index + 1, right.cells.key(0), [])
  branch.children.insert(index + 1, :changed(right))
}

// Removes the key, if it's there.
pub fn BTree.remove(edit self, key: [u8]) {
  claim every saved: Contents { @contents(saved) == (old self).contents(saved).without(key) }

  @writes = proof_only(@writes + [Write { key, value: none }])
  remove_beneath(edit @root, @reader, key)
  if @root.node().children.size == 1 { @root = @root.node().children.remove(0) }
}

fn remove_beneath(edit link: Link, reader: nodes.Reader, key: [u8]) {
  link.load(reader)
  edit node = link.node()
  if node.is_leaf() {
    (index, is_found) = node.cells.search(key)
    if is_found { node.cells.remove(index) }
  } else {
    index = child_index(node, key)
    remove_beneath(edit node.children[index], reader, key)
    if is_too_small(node.children[index].node()) {
      merge_children(edit node, reader, if index == 0 { 0 } else { index - 1 })
    }
  }
}

// A branch keeps at least two children, so a small child always has a neighbor to merge with.
fn is_too_small(node: Node) -> Bool { node.cells.weight() < merge_weight or node.cells.count() < 2 }

// Joins the child at `index` and the next one, and splits them evenly if that's too large.
fn merge_children(edit branch: Node, reader: nodes.Reader, index: Int) {
  branch.children[index].load(reader)
  branch.children[index + 1].load(reader)

  branch.cells.remove(index + 1)
  var right = branch.children.remove(index + 1)
  edit left = branch.children[index].node()
  left.cells.append(right.node().cells)
  left.children.append(right.node().children.take())

  if is_too_large(left) { split_child(edit branch, index) }
}

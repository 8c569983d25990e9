// B-tree nodes, and how they're written to a data file and read back.
//
// A node in the file is never overwritten. A change writes new copies of the nodes that it touches,
// so the tree from before the change stays whole.
import bytes { Bytes }
import crc
import io
import ./cells { Cells }

const max_cached_bytes = 32 << 20
const write_buffer_bytes = 1 << 20

// The store's files don't hold what was written to them.
pub data Damaged { reason: Text }

// What a walk over a tree does at a damaged node. Either way, what's beneath that is out of reach.
pub type OnDamage = stop | go_on

// Where a node is in the data file. Whoever points to a node holds its checksum, so a node that's
// intact but stale or misplaced is noticed too.
pub data Extent {
  at: Size,
  size: Size,
  checksum: u32,
  subtree_size: Size,  // The bytes taken by this node and by all the nodes beneath it.
}

fn Extent.is_leaf(self) -> Bool { @subtree_size == @size }

// The bytes taken by the tree that has this root.
pub fn tree_size(root: Extent?) -> Size { root?.subtree_size else 0 }

pub type Link = saved(Extent) | changed(Node)

// A leaf has no children. A branch has one for each cell, whose key is that child's lower bound.
pub data Node { cells: Cells = Cells {}, children: List<Link> = [] }

pub fn Node.is_leaf(self) -> Bool { @children.is_empty() }

// Brings the node into memory, so that it can be changed.
pub fn Link.load(edit self, reader: Reader) {
  if self is :saved(extent) { self = :changed(reader.read(extent)) }
}

pub fn Link.node(self) -> edit Node {
  :changed(node) = edit self else panic("a node is loaded before it's changed")
  node
}

data SavedNode { cells: Cells, children: List<Extent> }
SavedNode is Bytes { is_saved = true }

// Reads nodes from a data file, and keeps some in memory.
pub type Reader {
  file: read io.File,
  cache: Map<Extent, Frozen<Node>> = Map(),
  cached_bytes: Int = 0,
}

pub fn Reader.new(file: io.File) -> Reader { Reader { file } }

fn Reader.read_saved(self, extent: Extent) -> SavedNode {
  encoded = @file.read_exact(extent.at, extent.size) else fail damaged(extent, "is cut short")
  if crc.crc32c(0, encoded) != extent.checksum { fail damaged(extent, "has the wrong checksum") }

  saved = bytes.try_decode<SavedNode>(encoded) else fail damaged(extent, "can't be decoded")
  if not saved.is_well_formed(extent) { fail damaged(extent, "is malformed") }

  saved
}

// Returns none for a damaged node that's to be passed over.
fn Reader.try_read(self, extent: Extent, on_damage: OnDamage) -> SavedNode? {
  @read_saved(extent) catch Damaged(damage) {
    if on_damage is :stop { fail damage }
    return none
  }
}

pub fn Reader.read(self, extent: Extent) -> Node {
  saved = @read_saved(extent)
  Node { cells: take saved.cells, children: saved.children.map(child => Link.saved(child)) }
}

pub fn Reader.read_cached(edit self, extent: Extent) -> Frozen<Node> {
  if @cache.get(extent) is some(node) { return node }

  // The nodes near the root are back after one lookup, so it doesn't pay to choose which to drop.
  if @cached_bytes > max_cached_bytes {
    @cache.clear()
    @cached_bytes = 0
  }

  node = Frozen.of(@read(extent))
  @cache[extent] = node
  @cached_bytes += extent.size
  node
}

// Returns the nodes that any of these trees has. No leaf is read.
pub fn Reader.nodes_of(self, roots: [Extent?], on_damage: OnDamage) -> Set<Extent> {
  var seen = Set<Extent>()
  for root in roots.filter_map(root => root) { @collect_nodes(root, edit seen, on_damage) }
  seen
}

fn Reader.collect_nodes(self, extent: Extent, edit seen: Set<Extent>, on_damage: OnDamage) {
  if not seen.add(extent) or extent.is_leaf() { return }

  branch = @try_read(extent, on_damage) else return
  for child in branch.children { @collect_nodes(child, edit seen, on_damage) }
}

// Returns the leaves that just one of two trees has. It doesn't look beneath a node that both have.
pub fn Reader.unshared_leaves(self, one: Extent?, other: Extent?) -> List<Extent> {
  var leaves = List<Extent>(), pending = Heap.of([one, other].filter_map(root => root), is_later)
  while pending.pop(is_later) is some(extent) {
    // Its parents are later in the file, so if both trees have it, both have led to it by now.
    if pending.peek() == extent {
      pending.pop(is_later)
    } else if extent.is_leaf() {
      leaves.push(extent)
    } else {
      for child in @read_saved(extent).children { pending.push(child, is_later) }
    }
  }

  leaves
}

fn is_later(one: Extent, other: Extent) -> Bool { one.at > other.at }

// Children are written before their parent, so a walk down the tree can't go around in circles.
fn SavedNode.is_well_formed(self, extent: Extent) -> Bool {
  @cells.is_well_formed()
    and (@children.is_empty() or @children.size == @cells.count())
    and @children.all(child => child.at < extent.at)
}

fn damaged(extent: Extent, problem: Str) -> Damaged {
  Damaged { reason: "the node at byte {extent.at} {problem}" }
}

// Writes nodes one after another. `buffer` holds what's still to be written at `buffer_at`.
pub type Writer {
  file: io.File,
  buffer_at: Size,
  buffer: List<u8> = [],
  copies: Map<Extent, Extent> = Map(),  // Where it put each node that it copied from another file.
  damaged_copies: Set<Extent> = Set(),  // The copies that have damage at or beneath them.
}
  // It keeps to its file, and never goes back to before where it started.
  claim every method {
    @file.name == old @file.name and @buffer_at >= old @buffer_at
  }
  claim every method {
    before io.File.write_at(file, at, _) { file.name == old @file.name and at >= old @buffer_at }
  }

pub fn Writer.new(take file: io.File, at: Size) -> Writer { Writer { file, buffer_at: at } }

// The offset at which the next node will go.
pub fn Writer.position(self) -> Size { @buffer_at + @buffer.size }

// Writes the nodes at or beneath `link` that have changed.
pub fn Writer.write_changes(edit self, take link: Link) -> Extent {
  match take link {
    :saved(extent) => extent
    :changed(node) => {
      var children = List<Extent>()
      for child in take node.children { children.push(@write_changes(child)) }
      @write(SavedNode { cells: take node.cells, children })
    }
  }
}

// Writes every node at or beneath `link`, and stops at any damage. Those that haven't changed are
// copied from another file, which has to be the same one each time. Trees that share a node there
// share its copy too.
pub fn Writer.write_all(edit self, source: Reader, take link: Link) -> Extent {
  match take link {
    :saved(extent) => @copy_subtree(source, extent, :stop)
    :changed(node) => {
      var children = List<Extent>()
      for child in take node.children { children.push(@write_all(source, child)) }
      @write(SavedNode { cells: take node.cells, children })
    }
  }
}

// Copies a saved tree from that other file. If it goes on past damage, the copy is damaged there
// too.
pub fn Writer.copy_subtree(
  edit self,
  source: Reader,
  extent: Extent,
  on_damage: OnDamage,
) -> Extent {
  // A damaged copy is only reused by a tree that may have damage. Any other finds it again below.
  if @copies.get(extent) is some(earlier)
      and (on_damage is :go_on or not @damaged_copies.has(earlier)) {
    return earlier
  }

  var found = source.try_read(extent, on_damage)
  copied = if edit found is some(node) {
    for edit child in node.children { child = @copy_subtree(source, child, on_damage) }
    @write(node)
  } else {
    @write_damaged()
  }

  is_sound = found is some(written) and not written.children.any(one => @damaged_copies.has(one))
  if not is_sound { @damaged_copies.add(copied) }
  @copies[extent] = copied
  copied
}

// Stands in for a damaged node. Its checksum is wrong, so it's never taken for part of a tree.
fn Writer.write_damaged(edit self) -> Extent {
  empty = @write(SavedNode { cells: Cells {}, children: [] })
  Extent { ..empty, checksum: ~empty.checksum }
}

fn Writer.write(edit self, node: SavedNode) -> Extent {
  if @buffer.size >= write_buffer_bytes { @flush() }

  start = @buffer.size
  bytes.encode_to(node, edit @buffer)
  encoded = @buffer[start..]
  Extent {
    at: @buffer_at + start,
    size: encoded.size,
    checksum: crc.crc32c(0, encoded),
    subtree_size: encoded.size + node.children.sum(child => child.subtree_size),
  }
}

fn Writer.flush(edit self) {
  @file.write_at(@buffer_at, @buffer)
  @buffer_at += @buffer.size
  @buffer.clear()
}

// Makes all that was written durable, and returns the offset where it ends.
pub fn Writer.finish(edit self) -> Size {
  claim if succeeds { @buffer.is_empty() and io.File.sync returned _ }
  claim before io.File.write_at(_, _, _) { io.File.sync never called }
  claim if succeeds { result == old @buffer_at + old @buffer.size }

  @flush()
  @file.sync()
  @buffer_at
}

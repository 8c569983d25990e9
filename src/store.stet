// A B-tree that's kept in a folder, and changed all or nothing.
//
// The folder has a data file, which only grows, and a small file named head, which says where the
// tree's root is. A change adds its nodes to the data file, syncs them, and then replaces the head
// by a rename. That rename is the commit: until then, nothing points to the new nodes.
import bytes { Bytes }
import crc
import file_trees
import io
import ./btree { BTree }
import ./nodes { Damaged, Extent }

// Each change starts on a new block, so a write that's torn can't harm an earlier change's bytes.
const block_size = 4096

data Head {
  generation: Size = 1,  // The number in the data file's name.
  root: Extent? = none,
  end: Size = 0,  // Whatever the data file has past this offset was never committed.
}

Head is Bytes { is_saved = true }

pub table Problem | message: Str {
  no_store        | "there's no store here (make one with init)"
  not_empty       | "a new store needs an empty folder"
}

fn data_name(generation: Int) -> Text { "data.{generation}" }

fn data_path(folder: Path, head: Head) -> Path { "{folder}/{data_name(head.generation)}" }

fn encode_head(head: Head) -> List<u8> {
  encoded = bytes.encode(head)
  concat([crc.crc32c(0, encoded).le_bytes(), encoded])
}

fn decode_head(saved: [u8]) -> Head? {
  if (try saved.le32(0)) != crc.crc32c(0, saved[4..]) { return none }
  bytes.try_decode<Head>(saved[4..])
}

fn read_head(folder: Path) -> Head {
  saved = io.read("{folder}/head") catch io.Error { reason: :missing, .. } { fail Problem.no_store }
  decode_head(saved) else fail Damaged { reason: "the head file can't be read" }
}

fn save_head(folder: Path, head: Head) { io.save("{folder}/head", encode_head(head)) }

// Writers take turns.
fn lock(folder: Path) -> io.Lock {
  io.lock("{folder}/") catch io.Error { reason: :missing, .. } { fail Problem.no_store }
}

// Makes an empty store, in a folder that's new or has only what an interrupted `create` left.
pub fn create(folder: Path) {
  io.make_folders(folder)
  _lock = lock(folder)
  head = Head {}
  for entry in io.list(folder) {
    is_blank_data = entry.name == data_name(head.generation) and entry.stat.size == 0
    if not is_blank_data and not file_trees.is_unfinished(entry.name) { fail Problem.not_empty }
  }

  io.open_to_write(data_path(folder, head)).sync()
  save_head(folder, head)
}

fn open_tree(folder: Path, head: Head) -> BTree {
  file = io.open(data_path(folder, head)) catch io.Error { reason: :missing, .. } {
    fail Damaged { reason: "{data_name(head.generation)} is missing" }
  }

  if file.size() < head.end {
    fail Damaged { reason: "{data_name(head.generation)} is cut short" }
  }

  BTree(file, head.root)
}

// Returns the tree as it was last committed. Later changes don't show in it, and don't wait for it.
pub fn snapshot(folder: Path) -> BTree { open_tree(folder, read_head(folder)) }

// Commits all that `apply` does to the tree, or nothing if `apply` fails.
pub fn change<R: Owned, E>(folder: Path, apply: fn(edit BTree) -> R fails E) -> R {
  _lock = lock(folder)
  head = read_head(folder)
  var tree = open_tree(folder, head)
  outcome = apply(edit tree)
  commit(folder, head, tree)
  outcome
}

fn commit(folder: Path, head: Head, take tree: BTree) {
  file = io.open_to_write(data_path(folder, head), create: false)

  // This is the recovery from an interrupted change, and it's safe to interrupt in turn. Writing
  // over the leftovers wouldn't do, since a block whose sync failed can stay lost until it's cut.
  if file.size() > head.end {
    file.resize(head.end)
    file.sync()
  }

  var writer = nodes.Writer(file, head.end.round_up(block_size))
  root = tree.write_changes(edit writer)
  written_end = writer.finish()

  // The head is saved even if nothing changed, since the run that wrote it may not have synced it.
  save_head(folder, Head {
    ..head,
    root,
    end: if root == head.root { head.end } else { written_end },
  })
}

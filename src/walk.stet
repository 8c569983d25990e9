// A walk over everything beneath a folder, depth first and in the order of the names. It keeps its
// own stack, so a tree can be of any depth.
import ./btree { BTree }
import ./entries { Entry, Id }
import ./nodes { Damaged }
import ./records

data Pending { entry: Entry, parent_path_size: Int }

// `path` is the path of the entry that `next` last returned, from the folder where the walk began.
pub type Walk {
  pub readonly path: Text = "",
  pending: List<Pending> = [],
  entered: Set<Id> = Set(),
}

pub fn Walk.new(edit db: BTree, folder: Id) -> Walk {
  var walk = Walk {}
  walk.enter(edit db, folder)
  walk
}

fn Walk.enter(edit self, edit db: BTree, folder: Id) {
  // Without this, a loop in a damaged index would be listed forever.
  if not @entered.add(folder) {
    fail Damaged { reason: "the index leads to @{folder} more than once" }
  }

  var children = records.children(edit db, folder)
  while children.pop() is some(entry) {
    @pending.push(Pending { entry, parent_path_size: @path.size })
  }
}

// The caller may remove the entry that it's given, since its children have been read by then.
pub fn Walk.next(edit self, edit db: BTree) -> Entry? {
  Pending { entry, parent_path_size } = try @pending.pop()
  @path.truncate(parent_path_size)
  @path.add("/{entry.name}")
  if entry.kind is :folder { @enter(edit db, entry.id) }
  entry
}

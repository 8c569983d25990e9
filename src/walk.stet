// A walk over everything beneath a folder, depth first and in the order of the names. It keeps its
// own stack, so a tree can be of any depth.
import ./btree { BTree, Contents }
import ./entries { Entry, Id }
import ./nodes { Damaged }
import ./records { lists_truly, tables }

data Pending { entry: Entry, parent_path_size: Int }

// `path` is the path of the entry that `next` last returned, from the folder where the walk began.
pub type Walk {
  pub readonly path: Text = "",
  pending: List<Pending> = [],
  entered: Set<Id> = Set(),
}

// Whether the walk has listed this entry, and has still to return it.
pub spec fn Walk.is_pending(self, entry: Entry) -> Bool {
  any one in @pending { one.entry == entry }
}

pub fn Walk.new(edit db: BTree, folder: Id) -> Walk {
  claim db.writes == old db.writes
  claim every saved: Contents {
    if succeeds and lists_truly(saved) {
      every entry: Entry {
        result.is_pending(entry) == tables(db, saved).is_listed(folder, entry)
      }
    }
  }

  var walk = Walk {}
  walk.enter(edit db, folder)
  walk
}

fn Walk.enter(edit self, edit db: BTree, folder: Id) {
  claim db.writes == old db.writes
  claim every saved: Contents {
    if succeeds and lists_truly(saved) {
      every entry: Entry {
        @is_pending(entry)
          == ((old self).is_pending(entry) or tables(db, saved).is_listed(folder, entry))
      }
    }
  }

  var children = records.children(edit db, folder)

  // Without this, a loop in a damaged index would be listed forever.
  if not children.is_empty() and not @entered.add(folder) {
    fail Damaged { reason: "the index leads to @{folder} more than once" }
  }

  spec listed = children
  while children.pop() is some(entry) {
    invariant every one: Entry {
      (@is_pending(one) or children.has(one)) == ((old self).is_pending(one) or listed.has(one))
    }

    @pending.push(Pending { entry, parent_path_size: @path.size })
  }
}

// The caller may remove the entry that it's given, since its children have been read by then.
pub fn Walk.next(edit self, edit db: BTree) -> Entry? {
  claim db.writes == old db.writes
  claim if succeeds {
    if result is some(found) {
      (old self).is_pending(found)
    } else {
      every entry: Entry { not (old self).is_pending(entry) }
    }
  }

  // A folder's children take its place, and nothing else comes or goes.
  claim every saved: Contents {
    if succeeds and result is some(found) and lists_truly(saved) {
      every entry: Entry {
        is_child = found.kind is :folder and tables(db, saved).is_listed(found.id, entry)
        entry == found or @is_pending(entry) == ((old self).is_pending(entry) or is_child)
      }
    }
  }

  Pending { entry, parent_path_size } = try @pending.pop()
  @path.truncate(parent_path_size)
  @path.add("/{entry.name}")
  if entry.kind is :folder { @enter(edit db, entry.id) }
  entry
}

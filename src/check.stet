// Reads the whole store, and makes sure that its records and its index describe one tree, both
// today and in each checkpoint.
import ./btree { BTree }
import ./entries { Entry, Id, root }
import ./forest { Forest }
import ./nodes { Damaged, Extent }
import ./records
import ./walk { Walk }

// For each byte of the leaves that it's given, `check_changes` takes up to about this many times as
// long as `check` does for a byte of its tree.
const cost_of_changes = 3

// Returns the number of entries in today's tree, without the root.
pub fn check_forest(take trees: Forest) -> Int {
  count = check(edit trees.today)
  next_id = records.next_id(edit trees.today)
  checkpoints = trees.checkpoints()

  // These are switched and not opened afresh, so that they keep the nodes that they've cached.
  var earlier = trees.open(none), db = trees.open(none)
  for checkpoint in checkpoints {
    db.switch_to(checkpoint.root)
    check_checkpoint(edit db, edit earlier, next_id) catch Damaged(damage) {
      fail Damaged { reason: "in checkpoint {checkpoint.name}, {damage.reason}" }
    }

    earlier.switch_to(checkpoint.root)
  }

  count
}

// Returns the number of entries, without the root.
pub fn check(edit db: BTree) -> Int {
  next_id = records.next_id(edit db)
  var walk = Walk(edit db, root), reached = 0
  while walk.next(edit db) is some(entry) {
    // A record has one parent and one name, so this stops the walk from meeting an entry twice.
    check_entry(edit db, entry, next_id)
    reached += 1
  }

  if records.counts(edit db) != (reached, reached) { fail unreachable() }

  reached
}

fn check_entry(edit db: BTree, entry: Entry, next_id: Id) {
  if not root < entry.id < next_id { fail Damaged { reason: "@{entry.id} was never given out" } }
  if records.entry(edit db, entry.id) != entry
      or records.child(edit db, entry.parent, entry.name) != entry {
    fail Damaged { reason: "the index and the record of @{entry.id} disagree" }
  }
}

fn unreachable() -> Damaged {
  Damaged { reason: "some entries can't be reached from the root" }
}

// `earlier` is the checkpoint before this one, which has passed, or else an empty tree.
fn check_checkpoint(edit db: BTree, edit earlier: BTree, todays_next_id: Id) {
  next_id = records.next_id(edit db)
  if not records.next_id(edit earlier) <= next_id <= todays_next_id {
    fail Damaged { reason: "the next id is out of order" }
  }

  unshared = earlier.unshared_leaves(db.saved_root())
  if unshared.sum(leaf => leaf.size) * cost_of_changes < nodes.tree_size(db.saved_root()) {
    check_changes(edit db, earlier, unshared, next_id)
  } else {
    _ = check(edit db)
  }
}

// Finds whatever `check` would, given the leaves that it doesn't share with a tree that has passed.
fn check_changes(edit db: BTree, earlier: BTree, unshared: [Extent], next_id: Id) {
  // What's seen may be from either tree, so it only tells which id and which place to look at.
  var reached = Set.of([root]), handled = Set<Entry>()
  records.scan_leaves(earlier, unshared, seen => {
    if not handled.add(seen) { return }  // Each tree's records and index may all have it.

    by_id = records.entry(edit db, seen.id)
    if by_id is some(entry) {
      check_entry(edit db, entry, next_id)
      reach_folder(edit db, entry.parent, edit reached)
    }

    if by_id != seen and records.child(edit db, seen.parent, seen.name) is some(entry) {
      check_entry(edit db, entry, next_id)
    }

    has_lost_folder = seen.kind is :folder and by_id?.kind != :folder
    if has_lost_folder and records.has_children(edit db, seen.id) { fail unreachable() }
  })
}

// Follows parents up to a folder that's been reached from the root, and adds those on the way.
fn reach_folder(edit db: BTree, id: Id, edit reached: Set<Id>) {
  var passed = Set<Id>(), next = id
  while not reached.has(next) {
    folder = records.entry(edit db, next) else fail unreachable()
    if folder.kind is not :folder or not passed.add(next) { fail unreachable() }
    next = folder.parent
  }

  reached.add_all(passed)
}

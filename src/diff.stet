// What differs between two trees in one store, which are matched by their entries' ids.
import ./btree { BTree }
import ./entries { Entry, Id }
import ./records
import ./tree

type Difference = added | deleted | moved

// An entry that was only carried along has the same record, so it doesn't differ.
fn compare(before: Entry?, after: Entry?) -> Difference? {
  match (before, after) {
    (none, none) => none
    (none, some(_)) => :added
    (some(_), none) => :deleted
    (some(from), some(to)) => if from.parent == to.parent and from.name == to.name {
      none
    } else {
      :moved
    }
  }
}

// The ids of all the entries that differ, and of some of their neighbors, in rising order.
fn candidates(before: BTree, after: BTree) -> List<Id> {
  var ids = List<Id>()
  leaves = before.unshared_leaves(after.saved_root())
  records.scan_leaves(before, leaves, entry => ids.push(entry.id))
  ids.sort()
  ids.dedup()
  ids
}

data Step { id: Id, path_size: Int }

// The path that was last looked up, and the entries on it. The next one is usually close by, and
// then a deep tree needn't be climbed again for each line.
type Trail { path: Text = "", steps: List<Step> = [] }

fn Trail.path_of(edit self, edit db: BTree, entry: Entry) -> Text {
  while @steps.last() is some(step) and step.id != entry.parent { @steps.pop() }
  @path.truncate(@steps.last()?.path_size else 0)
  if @steps.is_empty() {
    for folder in reverse tree.lineage(edit db, entry.parent) { @descend(folder) }
  }

  @descend(entry)
  @path
}

fn Trail.descend(edit self, entry: Entry) {
  @path.add("/{entry.name}")
  @steps.push(Step { id: entry.id, path_size: @path.size })
}

// Passes `print` a line for each entry that differs.
pub fn describe(edit before: BTree, edit after: BTree, print: fn(Str)) {
  var old_trail = Trail {}, new_trail = Trail {}
  for id in candidates(before, after) {
    (from, to) = (records.entry(edit before, id), records.entry(edit after, id))
    difference = compare(from, to) else continue
    entry = to else from else panic("an entry that differs is in one of the trees")

    var line = "{difference.name}\t@{id}\t{entry.kind.name}"
    if from is some(was) { line.add("\t{old_trail.path_of(edit before, was)}") }
    if to is some(now) { line.add("\t{new_trail.path_of(edit after, now)}") }
    print(line)
  }
}

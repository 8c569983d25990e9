// What differs between two trees in one store, which are matched by their entries' ids.
import ./btree { BTree }
import ./entries { Entry, Id }
import ./records
import ./tree

type Difference = added | deleted | moved

// An entry that was only carried along has the same record, so it doesn't differ.
fn compare(before: Entry?, after: Entry?) -> Difference? {
  match (before, after) {
    (none, none) => none
    (none, some(_)) => :added
    (some(_), none) => :deleted
    (some(from), some(to)) => if from.parent == to.parent and from.name == to.name {
      none
    } else {
      :moved
    }
  }
}

// The ids of all the entries that differ, and of some of their neighbors, in rising order.
fn candidates(before: BTree, after: BTree) -> List<Id> {
  var ids = List<Id>()
  records.scan_unshared(before, after.saved_root(), entry => ids.push(entry.id))
  ids.sort()
  ids.dedup()
  ids
}

// Passes `print` a line for each entry that differs.
pub fn describe(edit before: BTree, edit after: BTree, print: fn(Str)) {
  for id in candidates(before, after) {
    (from, to) = (records.entry(edit before, id), records.entry(edit after, id))
    difference = compare(from, to) else continue
    entry = to else from else panic("an entry that differs is in one of the trees")

    var line = "{difference.name}\t@{id}\t{entry.kind.name}"
    if from is not none { line.add("\t{tree.path_of(edit before, id)}") }
    if to is not none { line.add("\t{tree.path_of(edit after, id)}") }
    print(line)
  }
}

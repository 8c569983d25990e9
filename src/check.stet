// Reads the whole store, and makes sure that its records and its index describe one tree.
import ./btree { BTree }
import ./entries { root }
import ./nodes { Damaged }
import ./records
import ./walk { Walk }

// Returns the number of entries, without the root.
pub fn check(edit db: BTree) -> Int {
  next_id = records.next_id(edit db)
  var walk = Walk(edit db, root), reached = 0
  while walk.next(edit db) is some(entry) {
    // A record has one parent and one name, so these stop the walk from meeting an entry twice.
    if not root < entry.id < next_id { fail Damaged { reason: "@{entry.id} was never given out" } }
    if records.entry(edit db, entry.id) != entry
        or records.child(edit db, entry.parent, entry.name) != entry {
      fail Damaged { reason: "the index and the record of @{entry.id} disagree" }
    }

    reached += 1
  }

  if records.counts(edit db) != (reached, reached) {
    fail Damaged { reason: "some entries can't be reached from the root" }
  }

  reached
}

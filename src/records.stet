// How entries are laid out in the B-tree.
//
//     c, parent, name   id, kind             the index, which finds a child by parent and name
//     e, id             kind, parent, name   the entry itself
//     n                 the next id
//
// No key or value has a path in it, which is why moving a folder doesn't touch what's beneath it.
part tables

import bytes { Bytes }
import ./btree { BTree, Contents, acts_as_map }
import ./entries { Entry, Id, Kind, Name, root }
import ./nodes { Damaged, Extent }

data SavedChild { id: Id, kind: Kind }
data SavedEntry { kind: Kind, parent: Id, name: Name }
SavedChild is Bytes { is_saved = true }
SavedEntry is Bytes { is_saved = true }

const next_id_key = "n"
const id_key_size = 9

// Ids are big-endian, so that new entries are next to each other.
fn id_key(tag: u8, id: Id) -> [u8; id_key_size] {
  claim result == [tag] + big_endian_bytes(id, 8)

  var key = [tag; id_key_size]
  key.store_be64(1, u64(id))
  key
}

fn child_key(parent: Id, name: Str) -> List<u8> { concat([id_key('c', parent), name]) }

fn unreadable(what: Str) -> Damaged { Damaged { reason: "{what} can't be decoded" } }

fn decode_child(parent: Id, name: Name, value: [u8]) -> Entry {
  saved = bytes.try_decode<SavedChild>(value) else fail unreadable("a child of @{parent}")
  Entry { id: saved.id, kind: saved.kind, parent, name }
}

fn decode_entry(id: Id, value: [u8]) -> Entry {
  saved = bytes.try_decode<SavedEntry>(value) else fail unreadable("@{id}")
  Entry { id, kind: saved.kind, parent: saved.parent, name: saved.name }
}

pub fn entry(edit db: BTree, id: Id) -> Entry? {
  claim if succeeds and result is some(found) { found.id == id }
  claim db.writes == old db.writes
  claim every saved: Contents {
    if succeeds and acts_as_map(saved) { result == tables(db, saved).entry(id) }
  }

  decode_entry(id, try db.get(id_key('e', id)))
}

pub fn child(edit db: BTree, parent: Id, name: Name) -> Entry? {
  claim db.writes == old db.writes
  claim every saved: Contents {
    if succeeds and acts_as_map(saved) { result == tables(db, saved).child(parent, name) }
  }

  decode_child(parent, name, try db.get(child_key(parent, name)))
}

// Returns the entries in a folder, in the order of their names' bytes.
pub fn children(edit db: BTree, parent: Id) -> List<Entry> {
  claim db.writes == old db.writes

  var found = List<Entry>()
  db.scan(id_key('c', parent), (key, value) => {
    name = name_in(key) else fail unreadable("a name in @{parent}")
    found.push(decode_child(parent, name, value))
    true
  })

  found
}

pub fn has_children(edit db: BTree, parent: Id) -> Bool {
  claim db.writes == old db.writes

  var is_found = false
  db.scan(id_key('c', parent), (_, _) => {
    is_found = true
    false
  })

  is_found
}

fn name_in(key: [u8]) -> Name? { Name.of(try key[id_key_size..].utf8()) }

fn id_in(key: [u8]) -> Id? { Id.of(try key.be64(1)) }

// Visits what the records and the index say in these leaves, which may be from several trees.
pub fn scan_leaves<E>(db: BTree, leaves: [Extent], visit: fn(Entry) fails E) {
  db.scan_leaves(leaves, (key, value) => {
    if key == next_id_key { return }

    id = id_in(key) else fail unreadable("a key")
    if key.starts_with("e") {
      visit(decode_entry(id, value))
    } else {
      visit(decode_child(id, name_in(key) else fail unreadable("a name in @{id}"), value))
    }
  })
}

pub fn add(edit db: BTree, new: Entry) {
  claim every saved: Contents {
    if succeeds { adds(tables(old db, saved), tables(db, saved), new) }
  }

  Entry { id, kind, parent, name } = new
  db.put(id_key('e', id), bytes.encode(SavedEntry { kind, parent, name }))
  db.put(child_key(parent, name), bytes.encode(SavedChild { id, kind }))
}

pub fn remove(edit db: BTree, gone: Entry) {
  claim every saved: Contents {
    if succeeds { removes(tables(old db, saved), tables(db, saved), gone) }
  }

  db.remove(id_key('e', gone.id))
  db.remove(child_key(gone.parent, gone.name))
}

// Returns how many entries have a record, and how many are in the index. It reads every node.
pub fn counts(edit db: BTree) -> (Int, Int) {
  var recorded = 0, indexed = 0
  db.scan("", (key, _) => {
    match key {
      ['e', ..] => recorded += 1
      ['c', ..] => indexed += 1
      else => if key != next_id_key { fail unreadable("a key") }
    }

    true
  })

  (recorded, indexed)
}

// Every id below this one has been given out, though its entry may have been deleted since.
pub fn next_id(edit db: BTree) -> Id {
  claim db.writes == old db.writes
  claim every saved: Contents {
    if succeeds and acts_as_map(saved) { result == tables(db, saved).next_id() }
  }

  value = db.get(next_id_key) else return root + 1
  bytes.try_decode<Id>(value) else fail unreadable("the next id")
}

pub fn allocate_id(edit db: BTree) -> Id {
  claim every saved: Contents {
    if succeeds and acts_as_map(saved) {
      allocates(tables(old db, saved), tables(db, saved), result)
    }
  }

  id = next_id(edit db)
  db.put(next_id_key, bytes.encode<Id>(id + 1))
  id
}

// Makes sure that no id below `first_free` is given out from now on.
pub fn retire_ids(edit db: BTree, first_free: Id) {
  claim every saved: Contents {
    if succeeds and acts_as_map(saved) {
      retires(tables(old db, saved), tables(db, saved), first_free)
    }
  }

  if next_id(edit db) < first_free { db.put(next_id_key, bytes.encode<Id>(first_free)) }
}

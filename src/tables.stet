// What a B-tree's contents say about entries, in words for claims to use. The keys are spelled out
// again here, and the code is proved to use the same ones.
part of records

pub spec data Tables { contents: Contents }

pub spec fn tables(db: BTree, saved: Contents) -> Tables { Tables { contents: db.contents(saved) } }

spec fn record_key(id: Id) -> [u8] { ['e'] + big_endian_bytes(id, 8) }

spec fn index_key(parent: Id, name: Name) -> [u8] { ['c'] + big_endian_bytes(parent, 8) + name }

pub spec fn Tables.entry(self, id: Id) -> Entry? {
  opaque

  claim if result is some(entry) { entry.id == id }

  value = try @contents.get(record_key(id))
  saved = try bytes.try_decode<SavedEntry>(value)
  Entry { id, kind: saved.kind, parent: saved.parent, name: saved.name }
}

pub spec fn Tables.child(self, parent: Id, name: Name) -> Entry? {
  opaque

  claim if result is some(entry) { entry.parent == parent and entry.name == name }

  value = try @contents.get(index_key(parent, name))
  saved = try bytes.try_decode<SavedChild>(value)
  Entry { id: saved.id, kind: saved.kind, parent, name }
}

pub spec fn Tables.next_id(self) -> Id? {
  opaque

  value = @contents.get(next_id_key) else return root + 1
  bytes.try_decode<Id>(value)
}

// Only the entry's record and its place in the index change, and both have it.
pub spec fn adds(before: Tables, after: Tables, new: Entry) -> Bool {
  after.next_id() == before.next_id()
    and (every id: Id {
      after.entry(id) == if id == new.id { new } else { before.entry(id) }
    })
    and every parent: Id {
      every name: Name {
        after.child(parent, name)
          == if parent == new.parent and name == new.name {
            new
          } else {
            before.child(parent, name)
          }
      }
    }
}

// Only the entry's record and its place in the index change, and both are gone.
pub spec fn removes(before: Tables, after: Tables, gone: Entry) -> Bool {
  after.next_id() == before.next_id()
    and (every id: Id {
      after.entry(id) == if id == gone.id { none } else { before.entry(id) }
    })
    and every parent: Id {
      every name: Name {
        after.child(parent, name)
          == if parent == gone.parent and name == gone.name {
            none
          } else {
            before.child(parent, name)
          }
      }
    }
}

// Only the next id changes, from `id` to the one after it.
pub spec fn allocates(before: Tables, after: Tables, id: Id) -> Bool {
  before.next_id() == id
    and after.next_id() is some(next)
    and next == id + 1
    and (every other: Id { after.entry(other) == before.entry(other) })
    and every parent: Id {
      every name: Name { after.child(parent, name) == before.child(parent, name) }
    }
}

// Only the next id changes, and only to rise to `first_free`.
pub spec fn retires(before: Tables, after: Tables, first_free: Id) -> Bool {
  before.next_id() is some(earlier)
    and after.next_id() is some(next)
    and next == max(earlier, first_free)
    and (every id: Id { after.entry(id) == before.entry(id) })
    and every parent: Id {
      every name: Name { after.child(parent, name) == before.child(parent, name) }
    }
}

pub spec fn Tables.is_listed(self, parent: Id, entry: Entry) -> Bool {
  @child(parent, entry.name) == entry
}

pub spec fn Tables.has_children(self, parent: Id) -> Bool {
  any name: Name { @child(parent, name) is not none }
}

// Whether every listing so far has had just what the index has for that folder. The proofs of
// `delete` and `undelete` take this as given, and records.tests tests it.
pub spec fn lists_truly(saved: Contents) -> Bool {
  (every children(db, parent) returned found {
    every entry: Entry {
      found.has(entry) == tables(db, saved).is_listed(parent, entry)
    }
  })
    and every has_children(db, parent) returned is_found {
      is_found == tables(db, saved).has_children(parent)
    }
}

// The index has just the entries that have a record, each under its parent and its name.
pub spec fn Tables.are_in_step(self) -> Bool {
  (every id: Id {
    if @entry(id) is some(entry) { @child(entry.parent, entry.name) == entry }
  })
    and every parent: Id {
      every name: Name {
        if @child(parent, name) is some(entry) { @entry(entry.id) == entry }
      }
    }
}

pub proof fn adding_keeps_step(before: Tables, after: Tables, new: Entry) {
  require before.are_in_step(), adds(before, after, new)
  require before.entry(new.id) is none, before.child(new.parent, new.name) is none
  claim after.are_in_step()
}

pub proof fn removing_keeps_step(before: Tables, after: Tables, gone: Entry) {
  require before.are_in_step(), removes(before, after, gone), before.entry(gone.id) == gone
  claim after.are_in_step()
}

// No two records or places in the index share a key.
pub proof fn keys_are_distinct(id: Id, name: Name, other_id: Id, other_name: Name) {
  claim if record_key(id) == record_key(other_id) { id == other_id }
  claim if index_key(id, name) == index_key(other_id, other_name) {
    id == other_id and name == other_name
  }

  claim record_key(id) != index_key(other_id, other_name)
  claim record_key(id) != next_id_key and index_key(id, name) != next_id_key
}

// The operations on the tree of folders and files.
import ./btree { BTree, Contents, acts_as_map }
import ./delete_laws { has_deleted, is_deleting }
import ./entries { Address, Entry, Id, Kind, Name, root }
import ./move_laws { can_ask, has_moved, is_lineage, is_looked_up, placed }
import ./moves { Destination }
import ./nodes { Damaged }
import ./records { Tables, lists_truly, tables }
import ./tree_laws {
  follow, has_created, has_room_for, is_folder, is_sound, keeps_records, locate, locate_entry,
  locate_folder, starts_sound,
}
import ./undelete_laws {
  can_offer, has_undeleted, is_reading, is_subtree, is_undeleting, keeps_paths,
}
import ./walk { Walk }

pub type Refusal =
  | missing(Address)
  | not_folder(Address)
  | name_taken(Name)
  | unnamed
  | inside_itself
  | is_root
  | not_empty(Address)
  | still_exists(Id)
  | parent_gone(Id)

pub fn Refusal.message(self) -> Text {
  match self {
    :missing(address) => "{address} doesn't exist"
    :not_folder(address) => "{address} isn't a folder"
    :name_taken(name) => "the folder already has an entry named {name}"
    :unnamed => "the path has to end with the new entry's name"
    :inside_itself => "a folder can't be moved inside itself"
    :is_root => "the root can't be moved, renamed or deleted"
    :not_empty(address) => "{address} isn't empty (-r deletes what's in it too)"
    :still_exists(id) => "@{id} still exists"
    :parent_gone(parent) => "the entry's parent is gone: it was in @{parent}"
  }
}

// What an address leads to, which unlike an Entry may be the root.
pub data Target { id: Id, kind: Kind }

spec fn Target.is_in(self, tree: Tables) -> Bool {
  if @id == root { @kind is :folder } else { tree.entry(@id)?.kind == @kind }
}

// Follows an address, one name at a time.
pub fn resolve(edit db: BTree, address: Address) -> Target {
  claim db.writes == old db.writes
  claim every saved: Contents {
    if succeeds and starts_sound(db, saved) {
      locate(tables(db, saved), address) == result.id and result.is_in(tables(db, saved))
    }
  }

  claim every saved: Contents {
    if fails Refusal(_) and acts_as_map(saved) { locate(tables(db, saved), address) is none }
  }

  // Once one step finds nothing, the whole address leads nowhere.
  prove every saved: Contents {
    every size in 0..=address.names.size {
      if follow(tables(db, saved), address.start, address.names[..size]) is none {
        locate(tables(db, saved), address) is none
      }
    }
  }

  prove every saved: Contents {
    follow(tables(db, saved), address.start, address.names[..0])
      == follow(tables(db, saved), address.start, [])
  }

  var target = Target { id: root, kind: :folder }
  if address.start != root {
    start = records.entry(edit db, address.start) else fail Refusal.missing(address)
    target = Target { id: start.id, kind: start.kind }
  }

  for done, name in address.names {
    invariant every saved: Contents {
      if acts_as_map(saved) {
        follow(tables(db, saved), address.start, address.names[..done]) == target.id
      }
    }

    child = records.child(edit db, target.id, name) else fail Refusal.missing(address)
    target = Target { id: child.id, kind: child.kind }
  }

  target
}

pub fn resolve_folder(edit db: BTree, address: Address) -> Id {
  claim db.writes == old db.writes
  claim every saved: Contents {
    if starts_sound(db, saved) {
      (if succeeds { locate_folder(tables(db, saved), address) == result })
        and (if fails Refusal(_) { locate_folder(tables(db, saved), address) is none })
    }
  }

  target = resolve(edit db, address)
  if target.kind is not :folder { fail Refusal.not_folder(address) }
  target.id
}

fn resolve_entry(edit db: BTree, address: Address) -> Entry {
  claim db.writes == old db.writes
  claim every saved: Contents {
    if starts_sound(db, saved) {
      (if succeeds { locate_entry(tables(db, saved), address) == result })
        and (if fails Refusal(_) { locate_entry(tables(db, saved), address) is none })
    }
  }

  id = resolve(edit db, address).id
  if id == root { fail Refusal.is_root }
  existing_entry(edit db, id)
}

// For an id that the store itself refers to.
fn existing_entry(edit db: BTree, id: Id) -> Entry {
  records.entry(edit db, id) else fail Damaged { reason: "@{id} has no record" }
}

// Returns the entry with this id, then its parent, and so on up to a child of the root.
pub fn lineage(edit db: BTree, id: Id) -> List<Entry> {
  claim if succeeds {
    (if result.is_empty() { root } else { result[0].id }) == id
  }

  claim db.writes == old db.writes
  claim every saved: Contents {
    if succeeds and acts_as_map(saved) { is_lineage(tables(db, saved), result, root) }
  }

  ids_given = records.next_id(edit db)
  var found = List<Entry>(), next = id
  while next != root {
    invariant (if found.is_empty() { next } else { found[0].id }) == id
    invariant db.writes == old db.writes
    invariant every saved: Contents {
      if acts_as_map(saved) { is_lineage(tables(db, saved), found, next) }
    }

    if found.size >= ids_given { fail Damaged { reason: "@{next} is inside itself" } }
    entry = existing_entry(edit db, next)
    next = entry.parent
    found.push(entry)
  }

  found
}

pub fn path_of(edit db: BTree, id: Id) -> Text {
  "{Address { names: lineage(edit db, id).reversed().map(entry => entry.name) }}"
}

// The entry that creating this address would add, unless there's a reason to refuse it.
spec fn new_entry(tree: Tables, address: Address, kind: Kind) -> Entry? {
  name = try address.names.last()
  parent = try follow(tree, address.start, address.names[..address.names.size - 1])
  id = try tree.next_id()
  if is_folder(tree, parent) and tree.child(parent, name) is none {
    Entry { id, kind, parent, name }
  } else {
    none
  }
}

// Adds an empty folder or a file at this address, and returns its id.
pub fn create(edit db: BTree, address: Address, kind: Kind) -> Id {
  claim every saved: Contents {
    before = tables(old db, saved)
    after = tables(db, saved)
    if succeeds and starts_sound(old db, saved) {
      new_entry(before, address, kind) is some(new)
        and new.id == result
        and has_created(before, after, new)
        and is_sound(after)
    }
  }

  claim if fails Refusal(_) { db.writes == old db.writes }
  claim every saved: Contents {
    if fails Refusal(_) and starts_sound(old db, saved) {
      new_entry(tables(old db, saved), address, kind) is none
    }
  }

  var folder = copy address
  name = folder.names.pop() else fail Refusal.unnamed
  parent = resolve_folder(edit db, folder)
  if records.child(edit db, parent, name) is not none { fail Refusal.name_taken(name) }

  id = records.allocate_id(edit db)
  records.add(edit db, Entry { id, kind, parent, name })
  id
}

// The record that a move would write, unless there's a reason to refuse it.
spec fn moved_entry(tree: Tables, source: Address, folder: Address, name: Name?) -> Entry? {
  entry = try locate_entry(tree, source)
  parent = try locate_folder(tree, folder)
  placed(tree, entry, parent, name else entry.name)
}

spec fn renamed_entry(tree: Tables, source: Address, name: Name) -> Entry? {
  entry = try locate_entry(tree, source)
  placed(tree, entry, entry.parent, name)
}

// Moves an entry, and so all that's beneath it, into a folder. It keeps its name if none is given.
pub fn move(edit db: BTree, source: Address, folder: Address, name: Name?) {
  claim if fails Refusal(_) { db.writes == old db.writes }
  claim every saved: Contents {
    before = tables(old db, saved)
    after = tables(db, saved)
    if starts_sound(old db, saved) {
      if moved_entry(before, source, folder, name) is some(new) {
        not fails Refusal(_) and (if succeeds { has_moved(before, after, new) and is_sound(after) })
      } else {
        fails
      }
    }
  }

  claim never uses BTree.put except [relocate]
  claim never uses BTree.remove except [relocate]
  claim relocate.calls.size <= 1

  entry = resolve_entry(edit db, source)
  relocate(edit db, entry, resolve_folder(edit db, folder), name else entry.name)
}

pub fn rename(edit db: BTree, source: Address, name: Name) {
  claim if fails Refusal(_) { db.writes == old db.writes }
  claim every saved: Contents {
    before = tables(old db, saved)
    after = tables(db, saved)
    if starts_sound(old db, saved) {
      if renamed_entry(before, source, name) is some(new) {
        not fails Refusal(_) and (if succeeds { has_moved(before, after, new) and is_sound(after) })
      } else {
        fails
      }
    }
  }

  claim never uses BTree.put except [relocate]
  claim never uses BTree.remove except [relocate]
  claim relocate.calls.size <= 1

  entry = resolve_entry(edit db, source)
  relocate(edit db, entry, entry.parent, name)
}

fn relocate(edit db: BTree, entry: Entry, folder: Id, name: Name) {
  claim if fails Refusal(_) { db.writes == old db.writes }
  claim every saved: Contents {
    before = tables(old db, saved)
    after = tables(db, saved)
    if starts_sound(old db, saved) and can_ask(before, entry, folder) {
      if placed(before, entry, folder, name) is some(new) {
        not fails Refusal(_) and (if succeeds { has_moved(before, after, new) and is_sound(after) })
      } else {
        fails
      }
    }
  }

  // Nothing is written unless the rule allows it, and then only this entry, at its new place.
  claim before records.remove(_, gone) {
    gone == entry and last moves.obstacle(entry, _) returned none
  }

  claim before records.add(_, _) {
    last moves.obstacle(entry, place) returned none
      and place.folder() == folder
      and place.name == name
  }

  // The rule is told the truth about the place.
  claim before moves.obstacle(_, place) {
    every saved: Contents {
      if acts_as_map(saved) { is_looked_up(tables(old db, saved), place) }
    }
  }

  claim never uses BTree.put except [records.add]
  claim never uses BTree.remove except [records.remove]

  claim before records.add(_, new) { new == Entry { ..entry, parent: folder, name } }
  claim if succeeds {
    records.remove.calls.size == 1 and records.add.calls.size == 1
  }

  occupant = records.child(edit db, folder, name)?.id
  to = Destination { lineage: lineage(edit db, folder), name, occupant }
  prove every saved: Contents {
    if acts_as_map(saved) and can_ask(tables(db, saved), entry, folder) {
      (moves.obstacle(entry, to) is none)
        == (placed(tables(db, saved), entry, folder, name) is not none)
    }
  } by {
    move_laws.the_rule_is_exact(tables(db, saved), entry, to)
  }

  match moves.obstacle(entry, to) {
    some(:inside_itself) => fail Refusal.inside_itself
    some(:name_taken) => fail Refusal.name_taken(name)
    none => {}
  }

  records.remove(edit db, entry)
  records.add(edit db, moves.moved(entry, to))
}

// The entry that would be deleted with all beneath it, unless there's a reason to refuse that.
spec fn deleted_entry(tree: Tables, address: Address, is_recursive: Bool) -> Entry? {
  entry = try locate_entry(tree, address)
  if is_recursive or not tree.has_children(entry.id) { entry } else { none }
}

pub fn delete(edit db: BTree, address: Address, is_recursive: Bool) {
  claim if fails Refusal(_) { db.writes == old db.writes }
  claim every saved: Contents {
    before = tables(old db, saved)
    after = tables(db, saved)
    if starts_sound(old db, saved) and lists_truly(saved) {
      if deleted_entry(before, address, is_recursive) is some(top) {
        not fails Refusal(_)
          and (if succeeds { has_deleted(before, after, top.id) and is_sound(after) })
      } else {
        fails
      }
    }
  }

  entry = resolve_entry(edit db, address)
  if not is_recursive and records.has_children(edit db, entry.id) {
    fail Refusal.not_empty(address)
  }

  var walk = Walk(edit db, entry.id)
  while walk.next(edit db) is some(descendant) {
    invariant every saved: Contents {
      if starts_sound(old db, saved) and lists_truly(saved) {
        is_deleting(tables(old db, saved), tables(db, saved), entry, walk)
      }
    }

    records.remove(edit db, descendant)
  }

  records.remove(edit db, entry)
}

// An entry and all that's beneath it, with each folder ahead of what's in it.
pub data Subtree { top: Entry, beneath: List<Entry> }

// Reads a subtree from a checkpoint, to be put back in today's tree.
pub fn read_subtree(edit db: BTree, address: Address) -> Subtree {
  claim db.writes == old db.writes
  claim every saved: Contents {
    kept = tables(db, saved)
    if starts_sound(db, saved) and lists_truly(saved) {
      if locate_entry(kept, address) is some(top) {
        not fails Refusal(_) and (if succeeds { result.top == top and is_subtree(kept, result) })
      } else {
        fails
      }
    }
  }

  id = resolve(edit db, address).id
  if id == root { fail Refusal.still_exists(root) }

  top = existing_entry(edit db, id)
  var walk = Walk(edit db, id), beneath = List<Entry>()
  while walk.next(edit db) is some(entry) {
    invariant every saved: Contents {
      if starts_sound(old db, saved) and lists_truly(saved) {
        is_reading(tables(old db, saved), id, beneath, walk)
      }
    }

    beneath.push(entry)
  }

  Subtree { top, beneath }
}

// Adds a subtree that was deleted. An entry that was moved out of it first is left as it is now,
// so only the folders that come back are filled.
pub fn put_back(edit db: BTree, subtree: Subtree) {
  claim if fails Refusal(_) { db.writes == old db.writes }
  claim every saved: Contents {
    if starts_sound(old db, saved) {
      if has_room_for(tables(old db, saved), subtree.top) { never fails Refusal(_) } else { fails }
    }
  }

  claim every saved: Contents {
    every kept: Tables {
      before = tables(old db, saved)
      after = tables(db, saved)
      if succeeds and starts_sound(old db, saved) and can_offer(kept, before, subtree) {
        has_undeleted(kept, before, after, subtree.top.id) and is_sound(after)
      }
    }
  }

  // Later work is kept, whatever the subtree has in it.
  claim every saved: Contents {
    if succeeds and acts_as_map(saved) { keeps_paths(tables(old db, saved), tables(db, saved)) }
  }

  top = subtree.top
  if records.entry(edit db, top.id) is not none { fail Refusal.still_exists(top.id) }
  if top.parent != root and records.entry(edit db, top.parent)?.kind != :folder {
    fail Refusal.parent_gone(top.parent)
  }

  if records.child(edit db, top.parent, top.name) is not none { fail Refusal.name_taken(top.name) }

  records.add(edit db, top)
  var brought_back = Set.of([top.id])
  for done, entry in subtree.beneath {
    // No record is replaced, which is why no path changes.
    invariant every saved: Contents {
      if acts_as_map(saved) { keeps_records(tables(old db, saved), tables(db, saved)) }
    }

    invariant every saved: Contents {
      every kept: Tables {
        before = tables(old db, saved)
        if starts_sound(old db, saved) and can_offer(kept, before, subtree) {
          is_undeleting(kept, before, tables(db, saved), subtree, done, brought_back)
        }
      }
    }

    if brought_back.has(entry.parent) and records.entry(edit db, entry.id) is none {
      records.add(edit db, entry)
      brought_back.add(entry.id)
    }
  }
}

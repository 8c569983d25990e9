// What it means for the stored tables to be a sound tree, and what follows for any such tree.
import ./btree { BTree, Contents, acts_as_map }
import ./entries { Address, Entry, Id, Name, root }
import ./records { Tables, tables }

// A path of any length.
pub spec data Route { names: List<Name> }

// Whether `id` is found at this path from the root.
pub spec fn is_at(tree: Tables, path: [Name], id: Id) -> Bool {
  if path.size == 0 { return id == root }
  id != root
    and tree.entry(id) is some(entry)
    and entry.name == path[path.size - 1]
    and is_at(tree, path[..path.size - 1], entry.parent)
}

pub spec fn parent_of(tree: Tables, id: Id) -> Id { tree.entry(id)?.parent else root }

pub spec fn is_within(path: [Name], top: [Name]) -> Bool {
  top.size <= path.size and path[..top.size] == top
}

pub spec fn has_unique_names(tree: Tables) -> Bool {
  every id: Id {
    every other_id: Id {
      if tree.entry(id) is some(entry)
          and tree.entry(other_id) is some(other)
          and entry.parent == other.parent
          and entry.name == other.name {
        id == other_id
      }
    }
  }
}

pub spec fn is_folder(tree: Tables, id: Id) -> Bool {
  id == root or tree.entry(id)?.kind == :folder
}

pub spec fn is_reachable(tree: Tables, id: Id) -> Bool {
  any route: Route { is_at(tree, route.names, id) }
}

// Whether `id` is the entry `top_id`, or is beneath it.
pub spec fn is_inside(tree: Tables, id: Id, top_id: Id) -> Bool {
  any top: Route {
    any route: Route {
      is_at(tree, top.names, top_id)
        and is_at(tree, route.names, id)
        and is_within(route.names, top.names)
    }
  }
}

// Whether this id has been given out, though its entry may have been deleted since.
pub spec fn is_given(tree: Tables, id: Id) -> Bool { tree.next_id() is some(next) and id < next }

// The index agrees with the records, and each entry has an id that was given out, is in a folder,
// and can be reached from the root.
pub spec fn is_sound(tree: Tables) -> Bool {
  tree.are_in_step() and tree.entry(root) is none and is_given(tree, root) and every id: Id {
    if tree.entry(id) is some(entry) {
      is_given(tree, id) and is_folder(tree, entry.parent) and is_reachable(tree, id)
    }
  }
}

// The condition of each claim about a change, for the tree as it was before that change.
pub spec fn starts_sound(db: BTree, saved: Contents) -> Bool {
  acts_as_map(saved) and is_sound(tables(db, saved))
}

// What every change does, and so any run of changes: the tree stays sound, an id that's been given
// out stays so, and no new entry has one of those.
pub spec fn is_safe_change(before: Tables, after: Tables) -> Bool {
  is_sound(after) and every id: Id {
    if is_given(before, id) {
      is_given(after, id)
        and (after.entry(id) is none or after.entry(id)?.kind == before.entry(id)?.kind)
    }
  }
}

// Where these names lead from `start`, going by the index.
pub spec fn follow(tree: Tables, start: Id, names: [Name]) -> Id? {
  last = names.last()
    else return if start == root or tree.entry(start) is not none { start } else { none }
  folder = try follow(tree, start, names[..names.size - 1])
  tree.child(folder, last)?.id
}

pub spec fn locate(tree: Tables, address: Address) -> Id? {
  follow(tree, address.start, address.names)
}

pub spec fn locate_entry(tree: Tables, address: Address) -> Entry? {
  id = try locate(tree, address)
  tree.entry(id)
}

pub spec fn locate_folder(tree: Tables, address: Address) -> Id? {
  id = try locate(tree, address)
  if is_folder(tree, id) { id } else { none }
}

pub proof fn a_new_store_is_sound() { claim is_sound(Tables { contents: SpecMap() }) }

pub proof fn siblings_differ(tree: Tables) {
  require is_sound(tree)
  claim has_unique_names(tree)
}

// Following a path through the index finds just the entry whose records spell that path.
pub proof fn lookups_find_what_is_there(tree: Tables, path: [Name], id: Id) {
  require is_sound(tree)
  claim (follow(tree, root, path) == id) == is_at(tree, path, id)

  if path.size == 0 { return }
  above = path[..path.size - 1]
  lookups_find_what_is_there(tree, above, parent_of(tree, id))
  if follow(tree, root, above) is some(folder) { lookups_find_what_is_there(tree, above, folder) }
}

// Whether the entry's id is free, its folder is there, and no other entry there has its name.
pub spec fn has_room_for(tree: Tables, new: Entry) -> Bool {
  tree.entry(new.id) is none
    and is_folder(tree, new.parent)
    and tree.child(new.parent, new.name) is none
}

// Every entry that `before` has is in `after`, with the same record.
pub spec fn keeps_records(before: Tables, after: Tables) -> Bool {
  every id: Id {
    before.entry(id) is none or after.entry(id) == before.entry(id)
  }
}

// Both a create and an undelete rest on this.
pub proof fn adding_keeps_sound(before: Tables, after: Tables, new: Entry) {
  require is_sound(before), has_room_for(before, new), new.id != root, is_given(before, new.id)
  require records.adds(before, after, new)
  claim is_sound(after)

  prove is_reachable(before, new.parent) by { reaches(before, [], root) }
  prove every id: Id {
    every route: Route {
      if is_at(before, route.names, id) {
        is_reachable(after, id) and (id != new.parent or is_reachable(after, new.id))
      }
    }
  } by {
    paths_survive_growth(before, after, route.names, id)
    reaches(after, route.names + [new.name], new.id)
  }
}

// Both a create and a restore rest on this.
proof fn retiring_keeps_sound(before: Tables, after: Tables, first_free: Id) {
  require is_sound(before), records.retires(before, after, first_free)
  claim is_sound(after)

  prove every id: Id {
    every route: Route {
      if is_at(before, route.names, id) { is_reachable(after, id) }
    }
  } by {
    paths_survive_growth(before, after, route.names, id)  // No record has changed.
  }
}

// `after` is `before` with one more entry, whose id had never been given out.
pub spec fn has_created(before: Tables, after: Tables, new: Entry) -> Bool {
  not is_given(before, new.id)
    and before.next_id() == new.id
    and after.next_id() is some(next)
    and next == new.id + 1
    and every id: Id {
      after.entry(id) == if id == new.id { new } else { before.entry(id) }
    }
}

pub proof fn creating_keeps_sound(before: Tables, allocated: Tables, after: Tables, new: Entry) {
  require is_sound(before),
    is_folder(before, new.parent),
    before.child(new.parent, new.name) is none
  require records.allocates(before, allocated, new.id), records.adds(allocated, after, new)

  about is_sound(before), records.adds(allocated, after, new)
  claim is_sound(after) and has_created(before, after, new)

  retiring_keeps_sound(before, allocated, new.id + 1)
  adding_keeps_sound(allocated, after, new)
}

// A restore starts from the checkpoint's tree, and retires the ids below today's next one. That
// leaves just the checkpoint's entries, in a sound tree that won't give out an id from either
// again.
pub proof fn restoring_is_safe(today: Tables, kept: Tables, after: Tables, first_free: Id) {
  require is_sound(kept), today.next_id() == first_free, records.retires(kept, after, first_free)
  claim is_sound(after)
  claim every id: Id { after.entry(id) == kept.entry(id) }
  claim every id: Id {
    is_given(after, id) == (is_given(today, id) or is_given(kept, id))
  }

  retiring_keeps_sound(kept, after, first_free)
}

// This gives the prover the path that `is_reachable` asks for.
pub proof fn reaches(tree: Tables, path: [Name], id: Id) {
  claim if is_at(tree, path, id) { is_reachable(tree, id) }
}

pub proof fn paths_survive_growth(before: Tables, after: Tables, path: [Name], id: Id) {
  require keeps_records(before, after)
  claim if is_at(before, path, id) { is_at(after, path, id) }

  if path.size > 0 {
    paths_survive_growth(before, after, path[..path.size - 1], parent_of(before, id))
  }
}

pub proof fn one_path_per_id(tree: Tables, path: [Name], other: [Name], id: Id) {
  require is_at(tree, path, id), is_at(tree, other, id)
  claim path == other

  if id != root {
    one_path_per_id(tree, path[..path.size - 1], other[..other.size - 1], parent_of(tree, id))
  }
}

pub proof fn one_id_per_path(tree: Tables, path: [Name], id: Id, other: Id) {
  require has_unique_names(tree), is_at(tree, path, id), is_at(tree, path, other)
  claim id == other

  if path.size > 0 {
    one_id_per_path(tree, path[..path.size - 1], parent_of(tree, id), parent_of(tree, other))
  }
}

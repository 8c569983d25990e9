// Why a walk that removes each entry that it meets deletes just the subtree, and leaves a sound
// tree.
import ./entries { Entry, Id, Name, root }
import ./records { Tables }
import ./tree_laws { Route, is_at, is_inside, is_reachable, is_sound, is_within, parent_of }
import ./walk { Walk }

// `after` is `before` without the entry `top` and all that's beneath it.
pub spec fn has_deleted(before: Tables, after: Tables, top: Id) -> Bool {
  after.next_id() == before.next_id() and every id: Id {
    after.entry(id) == if is_inside(before, id, top) { none } else { before.entry(id) }
  }
}

// `now` is `before` without some of the entries at or beneath `top`.
spec fn is_pruned(before: Tables, now: Tables, top: Id) -> Bool {
  now.next_id() == before.next_id() and now.are_in_step() and every id: Id {
    now.entry(id) == before.entry(id) or (now.entry(id) is none and is_inside(before, id, top))
  }
}

spec fn has_lost_parent(tree: Tables, entry: Entry) -> Bool {
  tree.entry(entry.id) == entry and entry.parent != root and tree.entry(entry.parent) is none
}

// Partway through a delete, the walk has only entries of the subtree still to return. Among them
// are all that are left in `top`, and all whose parent has been removed.
pub spec fn is_deleting(before: Tables, now: Tables, top: Entry, walk: Walk) -> Bool {
  is_sound(before)
    and before.entry(top.id) == top
    and is_pruned(before, now, top.id)
    and every entry: Entry {
      if walk.is_pending(entry) {
        before.entry(entry.id) == entry and is_inside(before, entry.id, top.id)
      } else {
        not has_lost_parent(now, entry) and not now.is_listed(top.id, entry)
      }
    }
}

pub proof fn deleting_starts(before: Tables, top: Entry, walk: Walk) {
  require is_sound(before), before.entry(top.id) == top
  require every entry: Entry { walk.is_pending(entry) == before.is_listed(top.id, entry) }

  about is_deleting(before, before, top, walk)
  claim is_deleting(before, before, top, walk)
}

pub proof fn deleting_goes_on(
  before: Tables,
  now: Tables,
  next: Tables,
  top: Entry,
  gone: Entry,
  walk: Walk,
  rest: Walk,
) {
  require is_deleting(before, now, top, walk),
    walk.is_pending(gone),
    records.removes(now, next, gone)
  require every entry: Entry {
    entry == gone
      or rest.is_pending(entry)
        == (walk.is_pending(entry) or (gone.kind is :folder and now.is_listed(gone.id, entry)))
  }

  about is_deleting(before, now, top, walk),
    records.removes(now, next, gone),
    is_deleting(before, next, top, rest)
  claim is_deleting(before, next, top, rest)

  removing_prunes(before, now, next, top.id, gone)
  children_are_inside(before, gone.id, top.id)
}

pub proof fn deleting_ends(before: Tables, now: Tables, after: Tables, top: Entry, walk: Walk) {
  require is_deleting(before, now, top, walk), records.removes(now, after, top)
  require every entry: Entry { not walk.is_pending(entry) }

  about is_deleting(before, now, top, walk), records.removes(now, after, top)
  claim is_sound(after) and has_deleted(before, after, top.id)

  removing_prunes(before, now, after, top.id, top)
  prove every id: Id {
    every route: Route {
      if after.entry(id) is not none and is_at(before, route.names, id) {
        is_reachable(after, id) and every above: Route {
          if is_within(route.names, above.names) { not is_at(before, above.names, top.id) }
        }
      }
    }
  } by {
    survivors_stay(before, after, top.id, route.names, id)
  }
}

proof fn removing_prunes(before: Tables, now: Tables, next: Tables, top: Id, gone: Entry) {
  require before.are_in_step(), is_pruned(before, now, top), records.removes(now, next, gone)
  require before.entry(gone.id) == gone, is_inside(before, gone.id, top)
  claim is_pruned(before, next, top)
}

// With no orphans, what's left has all its ancestors, and `top` isn't one of them.
proof fn survivors_stay(before: Tables, after: Tables, top: Id, path: [Name], id: Id) {
  require is_sound(before), is_pruned(before, after, top), top != root, after.entry(top) is none
  require every entry: Entry { not has_lost_parent(after, entry) }
  require is_at(before, path, id), id == root or after.entry(id) is not none
  claim is_at(after, path, id)
  claim every above: Route {
    if is_within(path, above.names) { not is_at(before, above.names, top) }
  }

  if path.size == 0 { return }
  survivors_stay(before, after, top, path[..path.size - 1], parent_of(before, id))
  if is_at(before, path, top) { tree_laws.one_id_per_path(before, path, id, top) }
}

proof fn children_are_inside(tree: Tables, folder: Id, top: Id) {
  require is_sound(tree), is_inside(tree, folder, top)
  claim every entry: Entry {
    if tree.entry(entry.id) == entry and entry.parent == folder { is_inside(tree, entry.id, top) }
  }

  prove every entry: Entry {
    every above: Route {
      every route: Route {
        if tree.entry(entry.id) == entry
            and entry.parent == folder
            and is_at(tree, above.names, top)
            and is_at(tree, route.names, folder)
            and is_within(route.names, above.names) {
          is_inside(tree, entry.id, top)
        }
      }
    }
  } by {
    is_inside_by(tree, entry.id, top, Route { names: route.names + [entry.name] }, above)
  }
}

proof fn is_inside_by(tree: Tables, id: Id, top: Id, route: Route, above: Route) {
  require is_at(tree, route.names, id),
    is_at(tree, above.names, top),
    is_within(route.names, above.names)
  claim is_inside(tree, id, top)
}

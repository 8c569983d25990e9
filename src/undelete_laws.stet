// Why putting a subtree back keeps later work, leaves a sound tree, and takes back a whole delete.
// `kept` is the checkpoint's tree, and `before`, `now` and `after` are today's.
import ./delete_laws { has_deleted }
import ./entries { Entry, Id, Name, root }
import ./records { Tables }
import ./tree { Subtree }
import ./tree_laws {
  Route, adding_keeps_sound, has_room_for, is_at, is_given, is_inside, is_sound, keeps_records,
  parent_of, paths_survive_growth,
}
import ./walk { Walk }

// Whether the entry is in the list, at `start` or later.
spec fn is_ahead(list: [Entry], start: Int, entry: Entry) -> Bool {
  any at in 0..list.size { at >= start and list[at] == entry }
}

spec fn is_child(tree: Tables, folder: Id, entry: Entry) -> Bool {
  tree.entry(entry.id) == entry and entry.parent == folder
}

// It has only the checkpoint's records, and each folder's children come after it.
pub spec fn is_subtree(kept: Tables, subtree: Subtree) -> Bool {
  list = subtree.beneath
  kept.entry(subtree.top.id) == subtree.top
    and (every entry: Entry {
      if is_child(kept, subtree.top.id, entry) { is_ahead(list, 0, entry) }
    })
    and every at in 0..list.size {
      kept.entry(list[at].id) == list[at] and every entry: Entry {
        if is_child(kept, list[at].id, entry) { is_ahead(list, at, entry) }
      }
    }
}

// The same partway through a walk, which has the children that aren't in the list yet.
pub spec fn is_reading(kept: Tables, top: Id, list: [Entry], walk: Walk) -> Bool {
  (every entry: Entry {
    if walk.is_pending(entry) { kept.entry(entry.id) == entry }
  })
    and (every entry: Entry {
      if is_child(kept, top, entry) { is_ahead(list, 0, entry) or walk.is_pending(entry) }
    })
    and every at in 0..list.size {
      kept.entry(list[at].id) == list[at] and every entry: Entry {
        if is_child(kept, list[at].id, entry) {
          is_ahead(list, at, entry) or walk.is_pending(entry)
        }
      }
    }
}

// What an undelete starts from: a subtree of a sound checkpoint, whose ids are all used up today.
pub spec fn can_offer(kept: Tables, today: Tables, subtree: Subtree) -> Bool {
  is_sound(kept) and is_subtree(kept, subtree) and every id: Id {
    if is_given(kept, id) { is_given(today, id) }
  }
}

// `after` is `before` with the checkpoint's record of `top`, and of each missing entry whose folder
// came back.
pub spec fn has_undeleted(kept: Tables, before: Tables, after: Tables, top: Id) -> Bool {
  after.next_id() == before.next_id() and every id: Id {
    parent = parent_of(kept, id)
    is_parent_back = before.entry(parent) is none and after.entry(parent) is not none
    comes_back = before.entry(id) is none and (id == top or is_parent_back)
    after.entry(id) == if comes_back { kept.entry(id) } else { before.entry(id) }
  }
}

// Every path leads to the same entry as it did.
pub spec fn keeps_paths(before: Tables, after: Tables) -> Bool {
  every route: Route {
    every id: Id {
      if is_at(before, route.names, id) { is_at(after, route.names, id) }
    }
  }
}

// `now` is `before` with the entries in `back`, which are `top` and some whose folder is in `back`.
spec fn is_grown(kept: Tables, before: Tables, now: Tables, top: Id, back: Set<Id>) -> Bool {
  now.next_id() == before.next_id() and back.has(top) and every id: Id {
    if back.has(id) {
      before.entry(id) is none
        and kept.entry(id) is some(entry)
        and now.entry(id) == entry
        and (id == top or back.has(entry.parent))
    } else {
      now.entry(id) == before.entry(id)
    }
  }
}

// Partway through, whatever is still missing from a folder that came back is still to be met.
pub spec fn is_undeleting(
  kept: Tables,
  before: Tables,
  now: Tables,
  subtree: Subtree,
  done: Int,
  back: Set<Id>,
) -> Bool {
  is_sound(now) and is_grown(kept, before, now, subtree.top.id, back) and every entry: Entry {
    if kept.entry(entry.id) == entry and back.has(entry.parent) and now.entry(entry.id) is none {
      is_ahead(subtree.beneath, done, entry)
    }
  }
}

pub proof fn undeleting_starts(
  kept: Tables,
  before: Tables,
  now: Tables,
  subtree: Subtree,
  back: Set<Id>,
) {
  require is_sound(before), can_offer(kept, before, subtree), has_room_for(before, subtree.top)
  require records.adds(before, now, subtree.top)
  require every id: Id { back.has(id) == (id == subtree.top.id) }

  about is_undeleting(kept, before, now, subtree, 0, back)
  claim is_undeleting(kept, before, now, subtree, 0, back)

  adding_keeps_sound(before, now, subtree.top)
}

pub proof fn undeleting_adds(
  kept: Tables,
  before: Tables,
  now: Tables,
  next: Tables,
  subtree: Subtree,
  done: Int,
  back: Set<Id>,
  more: Set<Id>,
) {
  require is_sound(before), can_offer(kept, before, subtree), 0 <= done < subtree.beneath.size
  require is_undeleting(kept, before, now, subtree, done, back)

  spec new = subtree.beneath[done]

  require back.has(new.parent), now.entry(new.id) is none, records.adds(now, next, new)
  require every id: Id { more.has(id) == (back.has(id) or id == new.id) }

  about is_undeleting(kept, before, now, subtree, done, back),
    records.adds(now, next, new),
    is_undeleting(kept, before, next, subtree, done + 1, more)
  claim is_undeleting(kept, before, next, subtree, done + 1, more)

  // No other entry has the name, since today's tree had nothing in a folder that came back.
  prove now.child(new.parent, new.name) is none
  adding_keeps_sound(now, next, new)
}

pub proof fn undeleting_skips(
  kept: Tables,
  before: Tables,
  now: Tables,
  subtree: Subtree,
  done: Int,
  back: Set<Id>,
) {
  require is_undeleting(kept, before, now, subtree, done, back), 0 <= done < subtree.beneath.size
  require not back.has(subtree.beneath[done].parent)
    or now.entry(subtree.beneath[done].id) is not none
  claim is_undeleting(kept, before, now, subtree, done + 1, back)
}

pub proof fn undeleting_ends(
  kept: Tables,
  before: Tables,
  after: Tables,
  subtree: Subtree,
  back: Set<Id>,
) {
  require is_undeleting(kept, before, after, subtree, subtree.beneath.size, back)

  about is_undeleting(kept, before, after, subtree, subtree.beneath.size, back)
  claim has_undeleted(kept, before, after, subtree.top.id)
}

pub proof fn growing_keeps_paths(before: Tables, after: Tables) {
  require keeps_records(before, after)

  about keeps_paths(before, after)
  claim keeps_paths(before, after)

  prove every route: Route {
    every id: Id {
      if is_at(before, route.names, id) { is_at(after, route.names, id) }
    }
  } by {
    paths_survive_growth(before, after, route.names, id)
  }
}

// Straight after a checkpoint and a delete, an undelete of that entry isn't refused.
pub proof fn a_delete_leaves_room(kept: Tables, deleted: Tables, top: Entry) {
  require is_sound(kept), kept.entry(top.id) == top
  require is_sound(deleted), has_deleted(kept, deleted, top.id)
  claim has_room_for(deleted, top)

  prove every route: Route {
    if is_at(kept, route.names, top.id) {
      is_inside(kept, top.id, top.id) and not is_inside(kept, top.parent, top.id)
    }
  } by {
    parents_are_outside(kept, route.names, top)
  }
}

proof fn parents_are_outside(tree: Tables, path: [Name], top: Entry) {
  require tree.entry(top.id) == top, top.id != root, is_at(tree, path, top.id)
  claim not is_inside(tree, top.parent, top.id)

  prove every route: Route {
    if is_at(tree, route.names, top.id) { route.names == path }
  } by {
    tree_laws.one_path_per_id(tree, route.names, path, top.id)
  }

  prove every route: Route {
    if is_at(tree, route.names, top.parent) { route.names.size < path.size }
  } by {
    tree_laws.one_path_per_id(tree, route.names, path[..path.size - 1], top.parent)
  }
}

// And it leaves just the checkpoint's entries.
pub proof fn a_delete_is_taken_back(kept: Tables, deleted: Tables, after: Tables, top: Id) {
  require is_sound(kept), top != root, has_deleted(kept, deleted, top)
  require has_undeleted(kept, deleted, after, top)
  claim every id: Id { after.entry(id) == kept.entry(id) }

  prove every id: Id {
    every route: Route {
      if is_at(kept, route.names, id) { after.entry(id) == kept.entry(id) }
    }
  } by {
    all_come_back(kept, deleted, after, top, route.names, id)
  }
}

proof fn all_come_back(
  kept: Tables,
  deleted: Tables,
  after: Tables,
  top: Id,
  path: [Name],
  id: Id,
) {
  require is_sound(kept), has_deleted(kept, deleted, top), has_undeleted(kept, deleted, after, top)
  require top != root, is_at(kept, path, id)
  claim after.entry(id) == kept.entry(id)

  if path.size == 0 { return }
  all_come_back(kept, deleted, after, top, path[..path.size - 1], parent_of(kept, id))
  if id != top and is_inside(kept, id, top) { parents_are_inside(kept, id, top) }
}

proof fn parents_are_inside(tree: Tables, id: Id, top: Id) {
  require is_sound(tree), id != top, is_inside(tree, id, top)
  claim is_inside(tree, parent_of(tree, id), top)

  prove every above: Route {
    every route: Route {
      if is_at(tree, above.names, top)
          and is_at(tree, route.names, id)
          and tree_laws.is_within(route.names, above.names) {
        is_inside(tree, parent_of(tree, id), top)
      }
    }
  } by {
    if route.names.size == above.names.size {
      tree_laws.one_id_per_path(tree, route.names, id, top)
    }
  }
}

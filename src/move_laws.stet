// What the rule in moves.stet means for the whole tree, proved for trees of any size and shape.
//
// These laws are about a Destination whose facts are right, and tree.stet proves that it looks up
// such a one.
import ./entries { Entry, Id, Name, root }
import ./moves { Destination, moved, obstacle }
import ./records { Tables }
import ./tree_laws {
  Route, has_unique_names, is_at, is_folder, is_inside, is_reachable, is_sound, is_within,
  one_id_per_path, one_path_per_id, parent_of, reaches, siblings_differ,
}

// Whether each of these is the record of the one before's parent, and the last one is in `top`.
pub spec fn is_lineage(tree: Tables, lineage: [Entry], top: Id) -> Bool {
  every i in 0..lineage.size {
    lineage[i].id != root
      and tree.entry(lineage[i].id) == lineage[i]
      and lineage[i].parent == if i + 1 < lineage.size { lineage[i + 1].id } else { top }
  }
}

// Whether the lineage goes all the way to the root, and the occupant is what the index has there.
pub spec fn is_looked_up(tree: Tables, to: Destination) -> Bool {
  is_lineage(tree, to.lineage, root) and to.occupant == tree.child(to.folder(), to.name)?.id
}

// Whether an entry other than `id` has this name in the folder.
pub spec fn is_taken(tree: Tables, folder: Id, name: Name, id: Id) -> Bool {
  any other_id: Id {
    other_id != id
      and tree.entry(other_id) is some(other)
      and other.parent == folder
      and other.name == name
  }
}

// The entry at its new place, unless the spec says to refuse the move.
pub spec fn placed(tree: Tables, entry: Entry, folder: Id, name: Name) -> Entry? {
  if is_inside(tree, folder, entry.id) or is_taken(tree, folder, name, entry.id) { return none }
  Entry { ..entry, parent: folder, name }
}

// What was at or beneath `from` is now at or beneath `to`, and the rest is where it was. Nothing is
// left at or beneath `from`, unless the two are the same.
pub spec fn has_new_paths(before: Tables, after: Tables, from: [Name], to: [Name]) -> Bool {
  every route: Route {
    every id: Id {
      path = route.names
      if is_within(path, from) {
        (if is_at(before, path, id) { is_at(after, to + path[from.size..], id) })
          and (to == from or not is_at(after, path, id))
      } else {
        not is_at(before, path, id) or is_at(after, path, id)
      }
    }
  }
}

// `after` is `before` with the one record replaced by `new`, and all that's beneath it has
// followed.
pub spec fn has_moved(before: Tables, after: Tables, new: Entry) -> Bool {
  after.next_id() == before.next_id()
    and (every id: Id {
      after.entry(id) == if id == new.id { new } else { before.entry(id) }
    })
    and every from: Route {
      every into: Route {
        if is_at(before, from.names, new.id) and is_at(before, into.names, new.parent) {
          has_new_paths(before, after, from.names, into.names + [new.name])
        }
      }
    }
}

// What a move starts from: a sound tree, one of its entries, and one of its folders.
pub spec fn can_ask(tree: Tables, entry: Entry, folder: Id) -> Bool {
  is_sound(tree) and tree.entry(entry.id) == entry and is_folder(tree, folder)
}

pub proof fn the_rule_is_exact(tree: Tables, entry: Entry, to: Destination) {
  require can_ask(tree, entry, to.folder()), is_looked_up(tree, to)
  claim (obstacle(entry, to) is none) == (placed(tree, entry, to.folder(), to.name) is not none)

  reaches(tree, [], root)
  prove is_reachable(tree, entry.id) and is_reachable(tree, to.folder())
  prove every top: Route {
    every route: Route {
      if is_at(tree, top.names, entry.id) and is_at(tree, route.names, to.folder()) {
        (obstacle(entry, to) == :inside_itself) == is_within(route.names, top.names)
      }
    }
  } by {
    refusals_are_exact(Request { entry, old_path: top.names, to, folder_path: route.names }, tree)
  }
}

pub proof fn moving_keeps_sound(
  before: Tables,
  removed: Tables,
  after: Tables,
  entry: Entry,
  to: Destination,
) {
  require can_ask(before, entry, to.folder()), is_looked_up(before, to), obstacle(entry, to) is none
  require records.removes(before, removed, entry), records.adds(removed, after, moved(entry, to))

  about is_looked_up(before, to),
    records.removes(before, removed, entry),
    records.adds(removed, after, moved(entry, to))
  claim is_sound(after) and has_moved(before, after, moved(entry, to))

  siblings_differ(before)
  records.removing_keeps_step(before, removed, entry)
  records.adding_keeps_step(removed, after, moved(entry, to))
  reaches(before, [], root)
  prove is_reachable(before, entry.id) and is_reachable(before, to.folder())
  prove every from: Route {
    every into: Route {
      if is_at(before, from.names, entry.id) and is_at(before, into.names, to.folder()) {
        has_new_paths(before, after, from.names, into.names + [to.name]) and every id: Id {
          if is_reachable(before, id) { is_reachable(after, id) }
        }
      }
    }
  } by {
    every_path_follows(
      Request { entry, old_path: from.names, to, folder_path: into.names },
      before,
      after,
    )
  }
}

// A request to move `entry`, which is at `old_path`, into the folder at `folder_path`.
pub spec data Request {
  entry: Entry,
  old_path: List<Name>,
  to: Destination,
  folder_path: List<Name>,
}

pub spec fn is_true_of(request: Request, tree: Tables) -> Bool {
  to = request.to
  request.entry.id != root
    and tree.entry(request.entry.id) == request.entry
    and is_at(tree, request.old_path, request.entry.id)
    and is_at(tree, request.folder_path, to.folder())
    and is_looked_up(tree, to)
    and tree.are_in_step()
}

// The rule allowed the request, and `after` is `before` with the moved record in it.
pub spec fn is_allowed_move(request: Request, before: Tables, after: Tables) -> Bool {
  has_unique_names(before)
    and is_true_of(request, before)
    and obstacle(request.entry, request.to) is none
    and every id: Id {
      after.entry(id)
        == if id == request.entry.id { moved(request.entry, request.to) } else { before.entry(id) }
    }
}

pub proof fn names_stay_unique(request: Request, before: Tables, after: Tables) {
  require is_allowed_move(request, before, after)
  claim has_unique_names(after)
}

// A move is refused just when the folder is the entry or is beneath it, or another has the name.
pub proof fn refusals_are_exact(request: Request, tree: Tables) {
  require has_unique_names(tree), is_true_of(request, tree)
  claim (obstacle(request.entry, request.to) == :inside_itself)
    == is_within(request.folder_path, request.old_path)
  claim if not is_within(request.folder_path, request.old_path) {
    (obstacle(request.entry, request.to) == :name_taken)
      == is_taken(tree, request.to.folder(), request.to.name, request.entry.id)
  }

  lineage_matches_path(request, tree, 0, request.folder_path)
}

// What was beneath the entry is at its new path, and everything else is where it was. So whatever
// could be reached from the root still can be, which rules out a cycle.
pub proof fn subtree_follows(
  request: Request,
  before: Tables,
  after: Tables,
  path: [Name],
  id: Id,
) {
  require is_allowed_move(request, before, after), is_at(before, path, id)
  claim if is_within(path, request.old_path) {
    is_at(after, request.folder_path + [request.to.name] + path[request.old_path.size..], id)
  } else {
    is_at(after, path, id)
  }

  if not is_within(path, request.old_path) {
    outside_stays(request, before, after, path, id)
  } else if path.size == request.old_path.size {
    one_id_per_path(before, path, id, request.entry.id)
    refusals_are_exact(request, before)

    // The folder isn't beneath the entry, so the move leaves it where it was.
    outside_stays(request, before, after, request.folder_path, request.to.folder())
  } else {
    if id == request.entry.id { one_path_per_id(before, path, request.old_path, id) }
    subtree_follows(request, before, after, path[..path.size - 1], parent_of(before, id))
  }
}

// Unless the entry was moved to where it already was, nothing is at or beneath its old path.
pub proof fn old_path_is_empty(
  request: Request,
  before: Tables,
  after: Tables,
  path: [Name],
  id: Id,
) {
  require is_allowed_move(request, before, after), is_within(path, request.old_path)
  require request.folder_path + [request.to.name] != request.old_path
  claim not is_at(after, path, id)

  if not is_at(after, path, id) { return }
  parent_path = path[..path.size - 1]
  if path.size > request.old_path.size {
    old_path_is_empty(request, before, after, parent_path, parent_of(after, id))
  } else {
    outside_stays(request, before, after, parent_path, request.entry.parent)
    one_id_per_path(after, parent_path, parent_of(after, id), request.entry.parent)
    if id == request.entry.id {
      one_path_per_id(before, parent_path, request.folder_path, request.entry.parent)
    }
  }
}

proof fn every_path_follows(request: Request, before: Tables, after: Tables) {
  require is_allowed_move(request, before, after)

  spec new_path = request.folder_path + [request.to.name]
  claim has_new_paths(before, after, request.old_path, new_path)
  claim every id: Id {
    if is_reachable(before, id) { is_reachable(after, id) }
  }

  prove every route: Route {
    every id: Id {
      if is_at(before, route.names, id) {
        is_reachable(after, id)
          and is_at(
            after,
            if is_within(route.names, request.old_path) {
              new_path + route.names[request.old_path.size..]
            } else {
              route.names
            },
            id,
          )
      }
    }
  } by {
    subtree_follows(request, before, after, route.names, id)
  }

  prove every route: Route {
    every id: Id {
      if is_within(route.names, request.old_path) and new_path != request.old_path {
        not is_at(after, route.names, id)
      }
    }
  } by {
    old_path_is_empty(request, before, after, route.names, id)
  }
}

proof fn outside_stays(request: Request, before: Tables, after: Tables, path: [Name], id: Id) {
  require is_allowed_move(request, before, after), is_at(before, path, id)
  require not is_within(path, request.old_path)
  claim is_at(after, path, id)

  if path.size == 0 { return }
  if id == request.entry.id { one_path_per_id(before, path, request.old_path, id) }
  outside_stays(request, before, after, path[..path.size - 1], parent_of(before, id))
}

// `path` is the path of the lineage's entry at `index`, or of the root once the lineage has ended.
proof fn lineage_matches_path(request: Request, tree: Tables, index: Int, path: [Name]) {
  require has_unique_names(tree), is_true_of(request, tree), 0 <= index <= request.to.lineage.size
  require is_at(
    tree,
    path,
    if index < request.to.lineage.size { request.to.lineage[index].id } else { root },
  )
  claim is_within(path, request.old_path)
    == any i in index..request.to.lineage.size { request.to.lineage[i].id == request.entry.id }

  if index == request.to.lineage.size { return }
  id = request.to.lineage[index].id
  if id == request.entry.id { one_path_per_id(tree, path, request.old_path, id) }
  if path == request.old_path { one_id_per_path(tree, path, id, request.entry.id) }
  lineage_matches_path(request, tree, index + 1, path[..path.size - 1])
}

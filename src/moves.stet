// The rule that decides a move. A rename is a move that keeps the same parent. What the rule
// guarantees for the whole tree is proved in move_laws.stet.
import ./entries { Entry, Id, Name, root }

pub type Obstacle = inside_itself | name_taken

// Where an entry is to go, with the facts about that place that the rule needs.
pub data Destination {
  lineage: List<Entry>,  // The folder, then its parent, and so on. It's empty for the root.
  name: Name,
  occupant: Id?,  // The entry that has this name in the folder now.
}

pub fn Destination.folder(self) -> Id {
  if @lineage.is_empty() { root } else { @lineage[0].id }
}

pub fn obstacle(entry: Entry, to: Destination) -> Obstacle? {
  if to.lineage.any(ancestor => ancestor.id == entry.id) { return :inside_itself }
  if to.occupant is some(other) and other != entry.id { return :name_taken }
  none
}

// The one record that a move changes.
pub fn moved(entry: Entry, to: Destination) -> Entry {
  claim result.id == entry.id and result.kind == entry.kind

  Entry { ..entry, parent: to.folder(), name: to.name }
}

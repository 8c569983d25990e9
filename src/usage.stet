// How much of a data file the trees need, so that a change can tell when it's mostly garbage.
//
// An exact count would take a walk over every checkpoint. This one is kept up without reading
// anything. It's exact after a compaction or a forget, and from then on it may count too little but
// never too much. So a compaction may come early, but never late.

pub data Usage {
  held: Size = 0,    // The checkpoints' nodes take at least this many bytes.
  shared: Size = 0,  // At most this many bytes of today's tree are in a checkpoint too.
}

// For checkpoints that take `held` bytes, and a tree that has `own` bytes which none of them has.
pub fn Usage.exact(held: Size, tree_size: Size, own: Size) -> Usage {
  Usage { held, shared: tree_size - own }
}

pub fn Usage.total(self, tree_size: Size) -> Int { @held + tree_size - @shared }

// The nodes that were just written aren't in any checkpoint.
pub fn Usage.after_change(self, tree_size: Size, written: Size) -> Usage {
  Usage { held: @held, shared: min(@shared, tree_size - written) }
}

pub fn Usage.after_checkpoint(self, tree_size: Size) -> Usage {
  Usage { held: @total(tree_size), shared: tree_size }
}

pub fn Usage.after_restore(self, tree_size: Size) -> Usage {
  Usage { held: @held, shared: tree_size }
}

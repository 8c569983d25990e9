// The keys and values of one B-tree node, packed into a single buffer so that reading a node from
// the disk doesn't take an allocation for each key.

// `ends` has two offsets into `bytes` for each cell: where its key ends, and where its value ends.
pub data Cells { bytes: List<u8> = [], ends: List<Int> = [] }

pub fn Cells.count(self) -> Int { @ends.size / 2 }

// Roughly the number of bytes that the cells take on the disk.
pub fn Cells.weight(self) -> Int { @bytes.size + 2 * @ends.size }

fn Cells.start(self, index: Int) -> Int {
  if index == 0 { 0 } else { @ends[2 * index - 1] }
}

pub fn Cells.key(self, index: Int) -> [u8] { @bytes[@start(index)..@ends[2 * index]] }

pub fn Cells.value(self, index: Int) -> [u8] { @bytes[@ends[2 * index]..@ends[2 * index + 1]] }

// Returns the index of the first cell whose key isn't below `key`, and whether it has that very
// key. The keys have to be in order.
pub fn Cells.search(self, key: [u8]) -> (Int, Bool) {
  var low = 0, high = @count()
  while low < high {
    middle = low + (high - low) / 2
    if @key(middle).less(key) { low = middle + 1 } else { high = middle }
  }

  (low, low < @count() and @key(low) == key)
}

pub fn Cells.insert(edit self, index: Int, key: [u8], value: [u8]) {
  start = @start(index)
  size = key.size + value.size
  following = @bytes.size - start
  @bytes.grow_by(size, 0)
  @bytes.copy_items(start, start + size, following)
  @bytes[start..start + key.size].copy_from(key)
  @bytes[start + key.size..start + size].copy_from(value)

  for edit end in @ends[2 * index..] { end += size }
  @ends.insert(2 * index, start + key.size)
  @ends.insert(2 * index + 1, start + size)
}

pub fn Cells.remove(edit self, index: Int) {
  start = @start(index)
  size = @start(index + 1) - start
  @bytes.remove_range(start, start + size)
  @ends.remove_range(2 * index, 2 * index + 2)
  for edit end in @ends[2 * index..] { end -= size }
}

// Removes and returns the cells from `index` on.
pub fn Cells.split_off(edit self, index: Int) -> Cells {
  start = @start(index)
  var rest = Cells { bytes: @bytes.split_off(start), ends: @ends.split_off(2 * index) }
  for edit end in rest.ends { end -= start }
  rest
}

pub fn Cells.append(edit self, more: Cells) {
  for end in more.ends { @ends.push(@bytes.size + end) }
  @bytes.extend(more.bytes)
}

// Whether the offsets cut the buffer into whole cells. Ask this of cells that come from a file.
pub fn Cells.is_well_formed(self) -> Bool {
  @ends.size % 2 == 0
    and @ends.is_sorted()
    and (@ends.first() else 0) >= 0
    and (@ends.last() else 0) == @bytes.size
}

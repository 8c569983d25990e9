// What tests do to a store's files behind its back.
import file_details
import io

pub fn with_bit_flipped(contents: [u8], at: Int) -> List<u8> {
  var flipped = copy contents
  flipped[at] ^= 1
  flipped
}

pub fn flip_bit(file: Path, at: Int) { io.save(file, with_bit_flipped(io.read(file), at)) }

// Damages the first place in the file that has this text.
pub fn flip_bit_in(file: Path, text: Str) {
  flip_bit(file, io.read(file).find_bytes(text) else panic("the text was written"))
}

// Does what `cp -al` does, so even what an interrupted run left behind is shared.
pub fn link_copy(from: Path, to: Path) {
  io.make_folders(to)
  for name in io.list_names(from) { file_details.make_hard_link("{from}/{name}", "{to}/{name}") }
  io.sync(to)
}

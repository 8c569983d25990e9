type Pair = (List<u8>, List<u8>)
type Step = insert(u8, List<u8>, List<u8>) | remove(u8) | split_and_join(u8)

fn pairs(cells: Cells) -> List<Pair> {
  List.filled_by(cells.count(), index => (copy cells.key(index), copy cells.value(index)))
}

test "cells agree with a plain list of pairs" (steps: List<Step>) {
  var cells = Cells {}, model = List<Pair>()
  for step in steps {
    match step {
      :insert(choice, key, value) => {
        index = Int(choice) % (model.size + 1)
        cells.insert(index, key, value)
        model.insert(index, (key, value))
      }
      :remove(choice) => if not model.is_empty() {
        index = Int(choice) % model.size
        cells.remove(index)
        model.remove(index)
      }
      :split_and_join(choice) => {
        index = Int(choice) % (model.size + 1)
        rest = cells.split_off(index)
        expect pairs(cells) == model[..index] and pairs(rest) == model[index..]
        cells.append(rest)
      }
    }

    expect cells.is_well_formed() and pairs(cells) == model
  }
}

test "a search finds a key, or the place where it belongs" (keys: Set<List<u8>>, key: List<u8>) {
  var cells = Cells {}
  for index, present in keys.keys().sorted() { cells.insert(index, present, "value") }
  for wanted in keys.keys() + [key] {
    expect cells.search(wanted) == (keys.count(other => other < wanted), keys.has(wanted))
  }
}

test "offsets that don't fit the buffer are noticed" {
  ends: List<Int> = each([], [3], [2, 1, 3, 3], [-1, 3], [1, 4], [1, 2])
  expect not Cells { bytes: "abc".bytes, ends }.is_well_formed()
}

// Compares the commands with a model in which each checkpoint is a whole copy of the tree.
import random
import server/scenarios { run_command }
import /src/entries { Id, Kind }
import /src/main { link_copy, output_of, remove_store, with_no_store }

data Placed { kind: Kind, parent: Id, name: Text }
type Plain { entries: Map<Id, Placed> = Map() }
type Model { today: Plain = Plain {}, kept: Map<Text, Plain> = Map(), last_id: Id = 0 }

fn Plain.path(self, id: Id) -> Text {
  if @entries.get(id) is some(entry) { "{@path(entry.parent)}/{entry.name}" } else { "" }
}

fn Plain.is_within(self, id: Id, top: Id) -> Bool {
  id == top or (id != 0 and @is_within(@entries[id].parent, top))
}

fn Plain.has_room(self, id: Id, folder: Id, name: Str) -> Bool {
  (folder == 0 or @entries[folder].kind is :folder)
    and not @entries.any(
      (other, entry) => other != id and entry.parent == folder and entry.name == name
    )
}

fn Plain.pick(self, choice: u8) -> Id {
  ([Id(0)] + @entries.keys())[Int(choice) % (@entries.size + 1)]
}

fn Plain.listing(self) -> Text {
  ids = @entries.keys().sorted_by(id => @path(id))
  ids.map(id => "@{id}\t{@entries[id].kind.name}\t{@path(id)}\n").join("")
}

fn Plain.diff(self, other: Plain, last_id: Id) -> Text {
  var lines = ""
  for id in 1..=last_id {
    lines.add(match (@entries.get(id), other.entries.get(id)) {
      (none, some(new)) => "added\t@{id}\t{new.kind.name}\t{other.path(id)}\n"
      (some(gone), none) => "deleted\t@{id}\t{gone.kind.name}\t{@path(id)}\n"
      (some(was), some(now)) if was != now =>
        "moved\t@{id}\t{was.kind.name}\t{@path(id)}\t{other.path(id)}\n"
      else => ""
    })
  }

  lines
}

// Whether it's `top`, or is beneath it, and `today` has neither it nor a folder between the two.
fn Plain.comes_back(self, id: Id, top: Id, today: Plain) -> Bool {
  id != 0
    and not today.entries.has(id)
    and (id == top or @comes_back(@entries[id].parent, top, today))
}

// With few names, steps often collide. The long one makes the B-trees split and merge their nodes.
type Word = a | b | long

fn Word.spelled(self) -> Text {
  if self is :long { "x".repeat(900) } else { @name }
}

type Step =
  | create(u8, Word, Kind)
  | move(u8, u8, Word)
  | delete(u8)
  | checkpoint(Word)
  | restore(Word)
  | undelete(Word, u8)
  | forget(Word)
  | compact
  | link_copy

fn expect_outcome(command: Str, is_allowed: Bool, printed: Str = "") -> Bool {
  outcome = run_command("s {command}")
  expect (outcome.exit_code, outcome.stdout[..]) == if is_allowed { (0, printed) } else { (1, "") }
  is_allowed
}

fn Model.undelete(edit self, name: Str, choice: u8) {
  kept = copy (@kept.get(name) else Plain {})
  before = copy @today

  // Half of the choices go to the entries that are gone, or few undeletes would be allowed.
  gone = kept.entries.keys().filter(id => not before.entries.has(id))
  top = if choice < 128 and gone.size > 0 {
    gone[Int(choice) % gone.size]
  } else {
    kept.pick(choice)
  }

  command = "undelete {name} {if choice % 2 == 0 { "@{top}" } else { "{kept.path(top)}/" }}"

  is_allowed = gone.has(top)
    and kept.entries.get(top) is some(entry)
    and (entry.parent == 0 or before.entries.has(entry.parent))
    and before.has_room(top, entry.parent, entry.name)
  if not is_allowed {
    _ = expect_outcome(command, false)
    return
  }

  for id, placed in kept.entries {
    if kept.comes_back(id, top, before) { @today.entries[id] = placed }
  }

  _ = expect_outcome(command, true, "@{top}\t{kept.entries[top].kind.name}\t{@today.path(top)}\n")

  // Later work is kept.
  listed = output_of("list -r /")
  expect before.listing().lines().all(line => listed.contains("{line}\n"))
}

fn Model.take_step(edit self, step: Step) {
  match step {
    :create(choice, word, kind) => {
      (id, parent, name) = (@last_id + 1, @today.pick(choice), word.spelled())
      command = "{if kind is :folder { "mkdir" } else { "create" }} @{parent}/{name}"
      if expect_outcome(command, @today.has_room(id, parent, name), "@{id}\n") {
        @today.entries[id] = Placed { kind, parent, name }
        @last_id = id
      }
    }
    :move(source, destination, word) => {
      (id, parent, name) = (@today.pick(source), @today.pick(destination), word.spelled())
      is_allowed = @today.has_room(id, parent, name) and not @today.is_within(parent, id)
      if expect_outcome("move @{id} @{parent} --as {name}", is_allowed) {
        @today.entries[id] = Placed { kind: @today.entries[id].kind, parent, name }
      }
    }
    :delete(choice) => {
      (top, before) = (@today.pick(choice), copy @today)
      if expect_outcome("delete -r @{top}", top != 0) {
        @today.entries.retain((id, _) => not before.is_within(id, top))
      }
    }
    :checkpoint(word) => {
      name = word.spelled()
      if expect_outcome("checkpoint {name}", not @kept.has(name)) { @kept[name] = @today }
    }
    :restore(word) => {
      name = word.spelled()
      if expect_outcome("restore {name}", @kept.has(name)) { @today = @kept[name] }
    }
    :undelete(word, choice) => @undelete(word.spelled(), choice)
    :forget(word) => {
      name = word.spelled()
      if expect_outcome("forget {name}", @kept.has(name)) { @kept.retain((one, _) => one != name) }
    }
    :compact => _ = output_of("compact")
    :link_copy => {
      remove_store("b")
      link_copy()
    }
  }
}

fn Model.expect_agreement(self) {
  expect output_of("list -r /") == @today.listing()
  expect output_of("check") == "ok: {@today.entries.size.with_noun("entry", "entries")}\n"
  expect output_of("checkpoints") == @kept.map((name, _) => "{name}\n").join("")
  for name, kept in @kept {
    expect output_of("list -r / --at {name}") == kept.listing()
    expect output_of("diff {name}") == kept.diff(@today, @last_id)
    for other, other_kept in @kept {
      expect output_of("diff {name} {other}") == kept.diff(other_kept, @last_id)
    }
  }
}

test "checkpoints agree with whole copies of the tree" (steps: List<Step>) with scenarios {
  with_no_store(() => {
    _ = output_of("init")
    var model = Model {}
    for step in steps { model.take_step(step) }
    model.expect_agreement()
  })
}

test "checkpoints of a tree that grows large agree with whole copies of it" with scenarios {
  var rng = random.new(each(1, 2, 3)), model = Model {}
  with_no_store(() => {
    _ = output_of("init")
    for round in 1..=400 {
      (first, second) = (u8(rng.below(256)), u8(rng.below(256)))
      word = Word.all[rng.below(3)]
      model.take_step(match rng.below(40) {
        0 => :compact
        1 => :link_copy
        2 => :restore(word)
        3..=4 => :forget(word)
        5..=8 => :checkpoint(word)
        9..=10 => :delete(first)
        11..=18 => :move(first, second, word)
        else => :create(first, word, if second < 220 { :folder } else { :file })
      })

      if round % 20 == 0 { model.expect_agreement() }
    }
  })
}

test "undeletes after moves and deletes agree with whole copies of the tree" with scenarios {
  var rng = random.new(each(1..=5)), model = Model {}
  with_no_store(() => {
    _ = output_of("init")
    for _ in 0..60 {
      kind: Kind = if rng.below(5) == 0 { :file } else { :folder }
      model.take_step(:create(u8(rng.below(256)), Word.all[rng.below(3)], kind))
    }

    model.take_step(:checkpoint(:a))
    for _ in 0..20 {
      // Starting afresh keeps the tree large, so that folders are often moved out and then pruned.
      model.take_step(:restore(:a))
      for _ in 0..8 {
        (first, second) = (u8(rng.below(256)), u8(rng.below(256)))
        model.take_step(:move(first, second, Word.all[rng.below(3)]))
      }

      for _ in 0..5 { model.take_step(:delete(u8(rng.below(256)))) }
      for word in Word.all { model.take_step(:create(u8(rng.below(256)), word, :file)) }
      for _ in 0..8 { model.take_step(:undelete(:a, u8(rng.below(256)))) }
      model.expect_agreement()
    }
  })
}

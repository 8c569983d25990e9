// Many changes in one commit. Each line is a command, with its words quoted as in a shell.
import cli
import shlex
import ./btree { BTree, Contents }
import ./commands { Command }
import ./entries { Address, Id }
import ./records { lists_truly, tables }
import ./tree
import ./tree_laws { is_safe_change, starts_sound }

pub data BadLine { number: Int, reason: Text }
pub data Incomplete {}  // The script stops before the end line that it was to have.
data Unparsable { reason: Text }

// A line that's blank, or only has a comment, has no words.
fn split(line: [u8]) -> List<Text> {
  text = (line.strip_suffix("\r") else line).utf8()
    else fail Unparsable { reason: "it isn't UTF-8" }
  shlex.split(text, skip_comments: true)
    else fail Unparsable { reason: "it has an open quote, or ends with a backslash" }
}

fn parse(words: [Text]) -> Command {
  if parse_creation(words) is some(creation) { return creation }

  command = cli.parse<Command>("batch", words.map(word => word[..])) catch e {
    fail Unparsable { reason: "{e}" }
  }

  if not command.is_change() {
    fail Unparsable { reason: "a batch takes only mkdir, create, rename, move and delete" }
  }

  command
}

// A shortcut for the lines that load a large tree, where `cli.parse` took most of the time.
fn parse_creation(words: [Text]) -> Command? {
  match words {
    ["mkdir", path] => :mkdir(try Address.read(path))
    ["create", path] => :create(try Address.read(path))
    else => none
  }
}

spec fn words_of(line: [u8]) -> List<Text>? {
  shlex.split(try (line.strip_suffix("\r") else line).utf8(), skip_comments: true)
}

// Whether these are whole lines, none of which has a word.
spec fn is_only_comments(lines: [u8]) -> Bool {
  (line, some(rest)) = lines.cut('\n') else return lines.is_empty()
  words_of(line) is some([]) and is_only_comments(rest)
}

// Whether a whole line has just the word end, and only comments follow the first one that does.
spec fn closes_with_end(script: [u8]) -> Bool {
  (line, some(rest)) = script.cut('\n') else return false
  if words_of(line) is some(["end"]) { is_only_comments(rest) } else { closes_with_end(rest) }
}

// Makes each line's change in turn, and returns the ids of the entries that were created.
pub fn apply(edit db: BTree, script: [u8], require_end: Bool) -> List<Id> {
  claim if succeeds { commands.apply never failed }
  claim if succeeds and require_end { closes_with_end(script) }
  claim if fails Incomplete(_) { require_end and not closes_with_end(script) }
  claim every saved: Contents {
    if succeeds and starts_sound(old db, saved) and lists_truly(saved) {
      is_safe_change(tables(old db, saved), tables(db, saved))
    }
  }

  var created = List<Id>(), rest = script, number = 0, has_ended = false
  while not rest.is_empty() {
    // The lines so far, taken together, are one safe change.
    invariant every saved: Contents {
      if starts_sound(old db, saved) and lists_truly(saved) {
        is_safe_change(tables(old db, saved), tables(db, saved))
      }
    }

    invariant if has_ended { require_end }
    invariant if require_end {
      closes_with_end(script)
        == if has_ended { is_only_comments(rest) } else { closes_with_end(rest) }
    }

    number += 1

    // If the script's writer died, what's left of `delete -r /a/b` could be `delete -r /a`.
    (line, some(following)) = rest.cut('\n') else {
      if require_end and not has_ended { fail Incomplete {} }
      fail BadLine { number, reason: "it has no newline, so it may have been cut short" }
    }

    rest = following

    words = split(line) catch e { fail BadLine { number, reason: e.reason } }
    if words.is_empty() { continue }
    if has_ended {
      fail BadLine { number, reason: "only blank lines and comments may follow end" }
    }

    if require_end and words[0] == "end" {
      if words.size > 1 {
        fail BadLine { number, reason: "end has to be alone on its line" }
      }

      has_ended = true
      continue
    }

    command = parse(words) catch e { fail BadLine { number, reason: e.reason } }
    id = commands.apply(edit db, command) catch tree.Refusal(refusal) {
      fail BadLine { number, reason: refusal.message() }
    }

    if id is some(new) { created.push(new) }
  }

  if require_end and not has_ended { fail Incomplete {} }
  created
}

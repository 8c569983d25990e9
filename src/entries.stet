// Entries, their names, and the addresses by which a user refers to them.

pub type Id = Size

// The root is a folder with no parent and no name, so it's the one id that has no Entry.
pub const root: Id = 0

pub type Kind = folder | file

pub type Name = Text
  where is_name(it),
    "can't be empty, . or .., or have a slash, a control character or invalid UTF-8 in it"

pub data Entry { id: Id, kind: Kind, parent: Id, name: Name }

fn is_name(text: Str) -> Bool {
  text != ""
    and text != "."
    and text != ".."
    and not text.chars.any(char => char == '/' or char.is_unsafe_to_print())
}

// The names to follow from an entry. It's written /a/b from the root, and @7/a/b or just @7 from
// the entry with that id.
pub data Address { start: Id = root, names: List<Name> = [] }

pub Address is Shown {
  fn text(self) -> Text {
    var text = if @start == root { "" } else { "@{@start}" }
    for name in @names { text.add("/{name}") }
    if text.is_empty() { "/" } else { text }
  }
}

pub Address is FromText {
  misfit = "must look like /a/b, @7 or @7/b, with no . or .. and only printable UTF-8"

  fn read(text: Str) -> Address? {
    (first, rest) = text.cut('/')
    var address = Address {}
    if not text.starts_with("/") {
      digits = try first.strip_prefix("@")
      address.start = try Id.of(try digits.parse_digits(10))
    }

    for part in (rest else "").split('/') {
      if not part.is_empty() { address.names.push(try Name.of(part)) }
    }

    address
  }
}

test "the shortcut reads a line as the command line's parser does" (address: Address) {
  verb = each("mkdir", "create")
  path = "{address}"
  expect parse_creation([verb, path]) == cli.parse<Command>("batch", [verb, path])
}

expect parse(split("mkdir a")) fails Unparsable { .. }
expect parse(split("mkdir /a /b")) fails Unparsable { .. }
expect parse(split("mkdir --help")) fails Unparsable { .. }
expect parse(split("create /a#b # a comment")) == :create(Address { names: ["a#b"] })

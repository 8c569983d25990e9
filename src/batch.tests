test "the shortcut reads a line as the command line's parser does" (address: Address) {
  verb = each("mkdir", "create")
  path = "{address}"
  expect parse_creation([verb, path]) == cli.parse<Command>("batch", [verb, path])
}

expect parse("mkdir a") fails Unparsable { .. }
expect parse("mkdir /a /b") fails Unparsable { .. }
expect parse("mkdir --help") fails Unparsable { .. }
expect parse("create /a#b # a comment") == :create(Address { names: ["a#b"] })

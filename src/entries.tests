expect Address.read("/") == Address {}
expect Address.read("/a/b c") == Address { names: ["a", "b c"] }
expect Address.read("//a//@7/") == Address { names: ["a", "@7"] }
expect Address.read("@7") == Address { start: 7 }
expect Address.read("@7/é") == Address { start: 7, names: ["é"] }

test "what isn't an address is refused" {
  text = each("", "a/b", "7", "@", "@x", "@-1", "@99999999999999999999", "/a/..", "/./a", "/a\nb")
  expect Address.read(text) is none
}

test "an address reads back as it's printed" (address: Address) {
  expect Address.read("{address}") == address
}

expect tagged(12, "cat/NOUN") == "12\tcat/NOUN\n".bytes
expect escape("naïve\tone\nC:\\two") == `naïve\tone\nC:\\two`
expect escape([0x1b, '[', 0xff, 0, '\r']) == `\x1b[\xff\x00\x0d`

test "a rejected entry keeps its bytes" {
  complaint = Complaint { reason: "hung", last_words: concat(["oh\nno\n"]) }
  expect rejected(3, [0xff, '\t', 'a'], complaint)
    == concat(["3\thung\toh\\nno\t", [0xff], "\ta\n"])
}

test "a reason can't leave its column either" {
  complaint = Complaint { reason: "a\tb\nc", last_words: [] }
  expect rejected(3, "cat", complaint) == "3\ta\\tb\\nc\t\tcat\n".bytes
}

// How a reader gets the bytes back from a column.
fn unescape(column: [u8]) -> List<u8> {
  var bytes = List<u8>(), rest = column
  while not rest.is_empty() {
    (byte, width) = match rest {
      ['\\', 'n', ..] => (u8('\n'), 2)
      ['\\', 't', ..] => (u8('\t'), 2)
      ['\\', '\\', ..] => (u8('\\'), 2)
      ['\\', 'x', _, _, ..] => (u8(rest[2..4].parse_digits(16) else panic("two hex digits")), 4)
      else => (rest[0], 1)
    }

    bytes.push(byte)
    rest = rest[width..]
  }

  bytes
}

test "escaping loses nothing, and leaves no control character" (
  before: Text,
  odd: [u8],
  after: Text,
) {
  bytes = concat([before, odd, each("", `\n`, `\x41`), after])
  expect unescape(escape(bytes)) == bytes
  expect not escape(bytes).char_list().any(char => Int(char) is 0..=0x1f | 0x7f..=0x9f)
}

import system { FakeDisk }

with Fs, Disk, FileInfo, FileControl = FakeDisk.new()

table Piece | text: Str {
  letter    | "x"
  accent    | "é"
  cr        | "\r"
  lf        | "\n"
  mark      | "\u{feff}"
  // With a few more, this reaches the end of the reader's first chunk.
  filler    | filler
}

const filler = "y".repeat(4090)

// The entries, by the words of README.md and NOTES.md.
fn plain_entries(text: Str) -> List<Text> {
  parts = text.trim_prefix("\u{feff}").split('\n').list()
  ended = parts[..parts.size - 1].map(line => copy line.trim_suffix("\r"))
  last = parts[parts.size - 1]
  if last.is_empty() { ended } else { ended + [copy last] }
}

fn expect_plain_reading(text: Str, max_bytes: Size) {
  Fs.files["in"] = copy text.bytes
  entries = plain_entries(text)
  if entries.find_where(entry => entry.size > max_bytes) is some(at) {
    expect Dictionary.open("in", max_bytes) fails EntryTooLong { number: at + 1 }
    return
  }

  var dictionary = Dictionary.open("in", max_bytes)
  for entry in entries { expect dictionary.read_ahead() == :ready(copy entry.bytes) }
  expect dictionary.read_ahead() == :ended
}

test "a file gives its entries whole, or is refused at the first long one" (pieces: List<Piece>) {
  text = pieces.map(piece => piece.text).join("")
  for entry in plain_entries(text) {
    expect_plain_reading(text, entry.size)
    expect_plain_reading(text, max(entry.size - 1, 0))
  }
}

test "the limit is exact, wherever a read cuts the line" {
  start = each("", "\u{feff}", "\n", "\n\u{feff}")
  end = each("", "\r", "\n", "\r\n", "\r\r\n", "\rx\n")
  for size in 4090..=4097 {
    for max_bytes in size - 1..=size + 3 {
      expect_plain_reading(start + "x".repeat(size) + end, max_bytes)
    }
  }
}

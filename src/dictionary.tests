import system { FakeDisk }

with Fs, Disk, FileInfo, FileControl = FakeDisk.new()

table Piece | text: Str {
  letter    | "x"
  accent    | "é"
  cr        | "\r"
  lf        | "\n"
  mark      | "\u{feff}"
  // With a few more, this reaches the end of the reader's first chunk.
  filler    | filler
}

const filler = "y".repeat(4090)

// The entries, by the words of README.md and NOTES.md.
fn plain_entries(text: Str, prefix: Str? = none) -> List<Entry> {
  parts = text.trim_prefix("\u{feff}").split('\n').list()
  ended = parts[..parts.size - 1].map(line => copy line.trim_suffix("\r"))
  last = parts[parts.size - 1]
  lines = if last.is_empty() { ended } else { ended + [copy last] }
  List
    .filled_by(lines.size, i => Entry { number: i + 1, text: copy lines[i].bytes })
    .filter(entry => not (prefix is some(start) and entry.text.starts_with(start)))
}

fn open(text: Str, max_entry_bytes: Size, prefix: Str?) -> Dictionary {
  Fs.files["in"] = copy text.bytes
  Dictionary.open("in", Format {
    max_entry_bytes,
    comment_prefix: prefix.map(start => copy start.bytes),
  })
}

fn expect_plain_reading(text: Str, max_bytes: Size, prefix: Str? = none) {
  entries = plain_entries(text, prefix)
  if entries.first_where(entry => entry.text.size > max_bytes) is some(long) {
    expect open(text, max_bytes, prefix) fails EntryTooLong { number: long.number }
    return
  }

  var dictionary = open(text, max_bytes, prefix)
  for entry in entries { expect dictionary.read_ahead() == :ready(entry) }
  expect dictionary.read_ahead() == :ended
}

test "a file gives its entries whole, or is refused at the first long one" (pieces: List<Piece>) {
  text = pieces.map(piece => piece.text).join("")
  for entry in plain_entries(text) {
    expect_plain_reading(text, entry.text.size)
    expect_plain_reading(text, max(entry.text.size - 1, 0))
  }
}

test "the limit is exact, wherever a read cuts the line" {
  start = each("", "\u{feff}", "\n", "\n\u{feff}")
  end = each("", "\r", "\n", "\r\n", "\r\r\n", "\rx\n")
  for size in 4090..=4097 {
    for max_bytes in size - 1..=size + 3 {
      expect_plain_reading(start + "x".repeat(size) + end, max_bytes)
    }
  }
}

test "a byte-order mark alone is an empty dictionary" { expect_plain_reading("\u{feff}", 0) }
test "a second byte-order mark is an entry" { expect_plain_reading("\u{feff}\u{feff}", 3) }

test "comments of any length are left out, and entries keep their lines" (pieces: List<Piece>) {
  text = pieces.map(piece => piece.text).join("")
  for prefix in ["x", "xé", "yyy", "\u{feff}"] {
    for max_bytes in [0, 2, text.size] { expect_plain_reading(text, max_bytes, prefix) }
  }
}

test "a comment is told from an entry, wherever a read cuts it" {
  end = each("re", "re\nm", "rem", "rem\r\nx", "rem\rx\n\nrem\nx", "remrem\nxrem\n")
  for size in 4080..=4097 {
    for max_bytes in [0, 1, 4] {
      expect_plain_reading("rem{"x".repeat(size)}\n{end}", max_bytes, "rem")
    }
  }
}

// Opens a dictionary with this text, to carry on after these entries.
fn open_after(done: [Entry], text: Str, prefix: Str? = none) -> Dictionary {
  var fingerprint = empty_fingerprint
  for i, entry in done { fingerprint = extend_fingerprint(fingerprint, i + 1, entry) }

  var dictionary = open(text, text.size, prefix)
  dictionary.skip_done(done.size, fingerprint)
  dictionary
}

test "done entries are skipped exactly when the dictionary still begins with them" (
  common: List<Piece>,
  old_end: List<Piece>,
  new_end: List<Piece>,
  had_comments: Bool,
  has_comments: Bool,
) {
  old_prefix: Str? = if had_comments { "x" } else { none }
  prefix: Str? = if has_comments { "x" } else { none }
  done = plain_entries((common + old_end).map(piece => piece.text).join(""), old_prefix)
  text = (common + new_end).map(piece => piece.text).join("")
  entries = plain_entries(text, prefix)
  for count in 0..=done.size {
    if count > entries.size {
      expect open_after(done[..count], text, prefix) fails Mismatch.too_short
    } else if entries[..count] != done[..count] {
      expect open_after(done[..count], text, prefix) fails Mismatch.changed
    } else {
      var dictionary = open_after(done[..count], text, prefix)
      for entry in entries[count..] { expect dictionary.read_ahead() == :ready(entry) }
      expect dictionary.read_ahead() == :ended
    }
  }
}

test "done entries may have other line ends, but can't be moved or split differently" {
  done = plain_entries("ab\n\nc\n")
  _ = open_after(done, "\u{feff}ab\r\n\r\nc")
  for text in ["c\n\nab\n", "\nab\nc\n", "a\nb\nc\n", "a\n\nbc\n", "ab\n\nc\r"] {
    expect open_after(done, text) fails Mismatch.changed
  }
}

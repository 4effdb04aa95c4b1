// The end of what a worker has said, apart from its answers.

pub const max_bytes = 2048

pub type LastWords { pub readonly bytes: List<u8> = [] }
  claim @bytes.size <= max_bytes

pub fn LastWords.new() -> LastWords { LastWords {} }

pub fn LastWords.add(edit self, said: [u8]) {
  // Only the oldest bytes are dropped, and no more of them than it takes.
  claim @bytes.size == min(old @bytes.size + said.size, max_bytes)
  claim (old @bytes + said).ends_with(@bytes)

  newest = said.last_items(max_bytes)
  excess = @bytes.size + newest.size - max_bytes
  if excess > 0 { @bytes.remove_range(0, excess) }
  @bytes.extend(newest)
}

test "a long rant keeps its end" {
  var words = LastWords.new()
  words.add("x".repeat(5000))
  words.add("the end")
  expect words.bytes == ("x".repeat(max_bytes - 7) + "the end").bytes
}

// The end of what a worker has said, apart from its answers.

pub const max_bytes = 2048

// Its errors are kept apart from its stray output, so that a flood of one can't hide the other.
pub type LastWords { errors: Tail = Tail {}, stray_output: Tail = Tail {} }

pub fn LastWords.new() -> LastWords { LastWords {} }

pub fn LastWords.add_error(edit self, said: [u8]) { @errors.add(said) }

pub fn LastWords.add_stray_output(edit self, said: [u8]) { @stray_output.add(said) }

// The end of the errors, and then the end of the stray output. Each has half of the room, and
// whatever the other leaves.
pub fn LastWords.excerpt(self, room: Size) -> List<u8> {
  claim result.size == min(@errors.bytes.size + @stray_output.bytes.size, room)

  errors = @errors.bytes.last_items(max(room / 2, room - @stray_output.bytes.size))
  concat([errors, @stray_output.bytes.last_items(room - errors.size)])
}

// The newest bytes of a stream.
type Tail { bytes: List<u8> = [] }
  claim @bytes.size <= max_bytes

fn Tail.add(edit self, said: [u8]) {
  // Only the oldest bytes are dropped, and no more of them than it takes.
  claim @bytes.size == min(old @bytes.size + said.size, max_bytes)
  claim (old @bytes + said).ends_with(@bytes)

  newest = said.last_items(max_bytes)
  excess = @bytes.size + newest.size - max_bytes
  if excess > 0 { @bytes.remove_range(0, excess) }
  @bytes.extend(newest)
}

test "a long rant keeps its end" {
  var words = LastWords.new()
  words.add_error("x".repeat(5000))
  words.add_error("the end")
  expect words.excerpt(max_bytes) == ("x".repeat(max_bytes - 7) + "the end").bytes
}

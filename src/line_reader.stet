// Cuts a dictionary's bytes into lines, and tells its entries from its comments. A read may be
// interrupted at any byte, and the next one carries on from there.
import io
import ./dictionary { Entry, Format, Lookahead }

const byte_order_mark: [u8] = [0xef, 0xbb, 0xbf]

pub type LineReader {
  input: io.Reader,
  // How many lines have been read to their end.
  pub readonly count: Size = 0,
  // Whether a read was interrupted after a comment's prefix had been dropped.
  is_in_comment: Bool = false,
  has_input_ended: Bool = false,
  // How much of an unfinished entry has been searched for its end, so that it's not searched again.
  searched: Size = 0,
  // Whether the last wait for more input was given up.
  pub readonly is_stalled: Bool = false,
}

pub fn LineReader.new(take input: io.Reader) -> LineReader { LineReader { input } }

// How many bytes have come from the input, including those that aren't in a finished line yet.
pub fn LineReader.fetched_bytes(self) -> Int { @input.position() + @input.buffered().size }

// Waits until it knows the next entry's number. If only comments are left, that's the first one's.
pub fn LineReader.find_next_number(edit self, format: Format) -> Size {
  next_line = @count + 1
  if format.comment_prefix is none { return next_line }

  @skip_to_entry(format)
  if @input.buffered().is_empty() { next_line } else { @count + 1 }
}

// read_line's own limit wouldn't do. It counts the line end, so it would need room to spare, and
// would then wait forever on a pipe that stalls just past the longest length.
pub fn LineReader.read_entry(edit self, format: Format) -> Lookahead {
  claim if succeeds and result is :ready(entry) { not format.is_comment(entry.text) }

  @skip_to_entry(format)
  number = @count + 1
  var end = @searched + @input.buffered()[@searched..].find_or_end('\n')
  while end == @input.buffered().size {
    invariant if format.comment_prefix is some(prefix) { @rules_out(prefix) }

    if least_entry_size(@input.buffered()) > format.max_entry_bytes { return :too_long(number) }
    @searched = end
    if not @read_more() { break }
    end += @input.buffered()[end..].find_or_end('\n')
  }

  line = @input.buffered().first_items(end + 1)
  if line.is_empty() { return :ended }
  text = copy (line.strip_suffix("\r\n") else line[..end])
  if text.size > format.max_entry_bytes { return :too_long(number) }

  @input.skip(line.size)
  @searched = 0
  @count = number
  :ready(Entry { number, text })
}

// Passes over the file's byte-order mark and any comments. A comment may have any length, so it's
// dropped as it comes.
fn LineReader.skip_to_entry(edit self, format: Format) {
  claim if succeeds and format.comment_prefix is some(prefix) { @rules_out(prefix) }

  if @input.position() == 0 and @comes_next(byte_order_mark) { @input.skip(byte_order_mark.size) }

  prefix = format.comment_prefix else return
  while @is_in_comment or @comes_next(prefix) {
    @is_in_comment = true
    while @input.fill(1) > 0 {
      if @input.buffered().find('\n') is some(end) {
        @input.skip(end + 1)
        break
      }

      @input.skip(@input.buffered().size)
    }

    @is_in_comment = false
    @count += 1
  }
}

// Whether the unread input begins with these bytes. It waits for no more than it needs to tell.
fn LineReader.comes_next(edit self, bytes: [u8]) -> Bool {
  claim if succeeds and not result { @rules_out(bytes) }

  while @input.buffered().size < bytes.size and bytes.starts_with(@input.buffered()) {
    if not @read_more() { break }
  }

  @input.buffered().starts_with(bytes)
}

// Whether the unread input can't begin with these bytes, whatever is still to come.
spec fn LineReader.rules_out(self, bytes: [u8]) -> Bool {
  not @input.buffered().starts_with(bytes)
    and (@has_input_ended or not bytes.starts_with(@input.buffered()))
}

// Returns false if there is no more.
fn LineReader.read_more(edit self) -> Bool {
  size = @input.buffered().size
  @has_input_ended = @has_input_ended or @input.fill(size + 1) == size
  not @has_input_ended
}

// Any other failure comes again at the next read.
pub fn LineReader.wait_for_more(edit self) {
  @is_stalled = false
  _ = @read_more() catch e {
    @is_stalled = e.reason is :busy | :canceled
    false
  }
}

// How much of an unfinished line is sure to be entry. A last CR may begin its CR LF.
fn least_entry_size(line: [u8]) -> Size { (line.strip_suffix("\r") else line).size }

part of session

// Whether the session's fields are what these lines of output should have made them.
spec fn Session.has_taken_in(self, lines: List<List<u8>>) -> Bool {
  unanswered = if @batch is some(batch) { batch.count - @answers.size } else { 0 }
  @allows(lines)
    and lines.last() == @partial_line
    and lines.size - 1 + unanswered + @probes_due == @lines_due()
    and (@batch is none or @probes_due <= 1)
    and @answers.size < lines.size
    and every i, answer in @answers { lines[i] == label(@number_due(i)) + answer }
}

proof fn last_line_grows(output: [u8], piece: [u8]) {
  spec lines = lines_of(output)

  require not piece.has('\n')

  claim lines_of(output + piece) == lines[..lines.size - 1] + [lines[lines.size - 1] + piece]

  decreases output.size

  end = output.find_or_end('\n')
  if end < output.size { last_line_grows(output[end + 1..], piece) }
}

// Nothing that a worker goes on to write can make up for a bad line.
proof fn breach_is_final(session: Session, output: [u8], more: [u8]) {
  claim if session.allows(lines_of(output + ['\n'] + more)) {
    session.allows(lines_of(output + ['\n']))
  }
}

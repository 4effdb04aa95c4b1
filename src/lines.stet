// How entries are written in the output and in the reject file, one line each.
import ./ledger { Complaint }

pub fn tagged(number: Size, answer: [u8]) -> List<u8> { concat(["{number}\t", answer, "\n"]) }

// The entry comes last, exactly as it was read, so that it can be cut out and tried again.
pub fn rejected(number: Size, entry: [u8], complaint: Complaint) -> List<u8> {
  concat(["{number}\t{complaint.reason}\t{escape(complaint.last_words.trim())}\t", entry, "\n"])
}

// Makes any bytes fit in one column, and safe to show in a terminal.
pub fn escape(bytes: [u8]) -> Text {
  // Whatever a tagger says, it can't forge a line or a column of the reject file.
  claim not result.bytes.has('\n') and not result.bytes.has('\t')

  var text = "", at = 0
  while at < bytes.size {
    if bytes.decode_char(at) is some((char, size)) and is_plain(char) {
      text.push_char(char)
      at += size
    } else {
      text.add(escape_byte(bytes[at]))
      at += 1
    }
  }

  text
}

fn is_plain(char: Char) -> Bool {
  char is not '\n' | '\t' | '\\' and not char.is_unsafe_to_print()
}

fn escape_byte(byte: u8) -> Text {
  match byte {
    '\n' => `\n`
    '\t' => `\t`
    '\\' => `\\`
    else => `\x` + Int(byte).hex(2)
  }
}

expect tagged(12, "cat/NOUN") == "12\tcat/NOUN\n".bytes
expect escape("naïve\tone\nC:\\two") == `naïve\tone\nC:\\two`
expect escape([0x1b, '[', 0xff, 0, '\r']) == `\x1b[\xff\x00\x0d`

test "a rejected entry keeps its bytes" {
  complaint = Complaint { reason: "hung", last_words: concat(["oh\nno\n"]) }
  expect rejected(3, [0xff, '\t', 'a'], complaint)
    == concat(["3\thung\toh\\nno\t", [0xff], "\ta\n"])
}

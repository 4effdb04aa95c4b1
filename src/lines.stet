// How entries are written in the output and in the reject file, one line each.
import ./ledger { Complaint }

pub fn tagged(number: Size, answer: [u8]) -> List<u8> {
  claim result == "{number}\t".bytes + answer + ['\n']

  concat(["{number}\t", answer, "\n"])
}

// The entry comes last, exactly as it was read, so that it can be cut out and tried again.
pub fn rejected(number: Size, entry: [u8], complaint: Complaint) -> List<u8> {
  // Whatever a tagger says, and however it ends, it can't forge a line of the reject file.
  claim result.last() == '\n' and result.count_of('\n') == 1 + entry.count_of('\n')

  // Nor can it shift a column. Cutting at the first three tabs gives each part back.
  claim result.cut('\t') is (number_column, some(after_number))
    and after_number.cut('\t') is (reason_column, some(after_reason))
    and after_reason.cut('\t') is (words_column, some(rest))
    and number_column == "{number}".bytes
    and reason_column == escape(complaint.reason).bytes
    and words_column == escape(complaint.last_words.trim()).bytes
    and rest == entry + ['\n']

  reason = escape(complaint.reason)
  words = escape(complaint.last_words.trim())
  concat(["{number}\t{reason}\t{words}\t", entry, "\n"])
}

// Makes any bytes fit in one column, and safe to show in a terminal.
pub fn escape(bytes: [u8]) -> Text {
  claim not result.bytes.has('\n') and not result.bytes.has('\t')

  var text = "", at = 0
  while at < bytes.size {
    if bytes.decode_char(at) is some((char, size)) and is_plain(char) {
      text.push_char(char)
      at += size
    } else {
      text.add(escape_byte(bytes[at]))
      at += 1
    }
  }

  text
}

fn is_plain(char: Char) -> Bool {
  char is not '\n' | '\t' | '\\' and not char.is_unsafe_to_print()
}

fn escape_byte(byte: u8) -> Text {
  match byte {
    '\n' => `\n`
    '\t' => `\t`
    '\\' => `\\`
    else => `\x` + Int(byte).hex(2)
  }
}

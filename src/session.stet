// The conversation with one worker process, from its start to its end.
//
// An entry is sent as NUMBER, a tab and its text, and is answered by one line with the same number
// and a tab. Each batch ends with a probe, which is a harmless entry numbered 0. The batch counts
// only once the probe has been answered too, which shows that the worker came through it alive and
// had nothing more to say. A new worker answers probes before it gets any entry, so that a tagger
// that's simply broken never has one to blame.
import ./last_words { LastWords }

// With a single probe, a tagger that exits after one answer would seem to have started.
const greeting_probes = 2

// The entries numbered `first`, `first + 1` and so on.
pub data Batch { first: Size, count: Size } where first > 0, count > 0

// How a worker's output can break the protocol.
pub type Babble = out_of_turn | too_long

// What a piece of output amounted to.
pub type Heard = part_of_a_line | progress | greeting | answers(Batch, List<List<u8>>)

pub type Session {
  pub readonly max_line_bytes: Size,
  // The batch that the worker holds. It has none while it's starting or idle.
  pub readonly batch: Batch? = none,
  pub readonly last_words: LastWords = LastWords.new(),
  answers: List<List<u8>> = [],
  probes_due: Size = greeting_probes,
  partial_line: List<u8> = [],
}
  // However much the worker writes, this keeps one bounded line for each entry that it holds, and
  // one more that's unfinished.
  claim @partial_line.size <= @max_line_bytes
  claim @answers.size <= if @batch is some(batch) { batch.count } else { 0 }
  claim every answer in @answers { answer.size <= @max_line_bytes }
  // A batch's probe comes after all its entries.
  claim if @batch is some(batch) and @probes_due == 0 { @answers.size == batch.count }

pub fn Session.new(max_line_bytes: Size) -> Session { Session { max_line_bytes } }

// The bytes to send to a worker that has just started.
pub fn greeting(probe: Str) -> List<u8> { concat([probe_line(probe).repeat(greeting_probes)]) }

// The bytes to send for these entries, of which the first has the number `first`.
pub fn request(first: Size, entries: [[u8]], probe: Str) -> List<u8> {
  var bytes = List<u8>()
  for i, entry in entries { bytes.extend(concat(["{first + i}\t", entry, "\n"])) }
  bytes.extend(probe_line(probe))
  bytes
}

fn probe_line(probe: Str) -> Text { "0\t{probe}\n" }

pub fn Session.is_idle(self) -> Bool { @probes_due == 0 and @batch is none }

// Records that the worker has been sent this batch.
pub fn Session.begin(edit self, batch: Batch) {
  require @is_idle()
  claim @batch == batch

  @batch = batch
  @probes_due = 1
}

pub fn Session.hear_error(edit self, chunk: [u8]) { @last_words.add(chunk) }

// Takes the next piece of the worker's standard output, which may end anywhere. Fails with Babble,
// and the offending output is then among the last words.
pub fn Session.hear_output(edit self, chunk: [u8]) -> Heard {
  // A batch is either answered in full or still held.
  claim if succeeds and result is :answers(batch, answers) {
    old @batch == batch and answers.size == batch.count and @is_idle()
  } else {
    @batch == old @batch
  }

  var rest = chunk, has_heard_line = false
  while not rest.is_empty() {
    (piece, after) = rest.cut('\n')
    @hear_piece(piece, ends_line: after is not none) catch babble {
      @give_up_on_line()
      @last_words.add(rest)
      fail babble
    }

    rest = after else break
    has_heard_line = true
  }

  if not has_heard_line { return :part_of_a_line }
  if @probes_due > 0 { return :progress }
  batch = @batch else return :greeting
  answers = replace(edit @answers, [])
  @batch = none
  :answers(batch, answers)
}

// Adds a line that will never be finished to the last words.
pub fn Session.give_up_on_line(edit self) {
  @last_words.add(@partial_line)
  @partial_line.clear()
}

fn Session.hear_piece(edit self, piece: [u8], ends_line: Bool) {
  if @probes_due == 0 { fail Babble.out_of_turn }
  if piece.size > @max_line_bytes - @partial_line.size { fail Babble.too_long }
  if not ends_line { return @partial_line.extend(piece) }

  line = concat([@partial_line, piece])
  number = @awaited_entry()
  answer = answer_in(line, number else 0) else fail Babble.out_of_turn
  if number is none { @probes_due -= 1 } else { @answers.push(answer) }
  @partial_line.clear()
}

// The number of the entry whose answer comes next, or none if they've all been answered.
fn Session.awaited_entry(self) -> Int? {
  batch = try @batch
  if @answers.size < batch.count { batch.first + @answers.size } else { none }
}

// Returns what follows the number and its tab, or none if the line doesn't begin with those.
fn answer_in(line: [u8], number: Int) -> [u8]? { line.strip_prefix("{number}\t") }

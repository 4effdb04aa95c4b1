// The conversation with one worker process, from its start to its end.
//
// An entry is sent as NUMBER, a tab and its text, and is answered by one line with the same number
// and a tab. Each batch ends with a probe, which is a harmless entry numbered 0. The batch counts
// only once the probe has been answered too, which shows that the worker came through it alive and
// had nothing more to say. A new worker answers probes before it gets any entry, so that a tagger
// that's simply broken never has one to blame.
import ./dictionary { Entry }
import ./last_words { LastWords }

part proofs/session

// With a single probe, a tagger that exits after one answer would seem to have started.
const greeting_probes = 2

pub type Probe = Text where not it.has('\n'), "has to be one line"

// Only a trial can get an entry blamed. It's for an entry that a worker had got to when it fell.
// That entry's neighbors get a plain retry, since nothing points to them yet.
pub type Attempt = first_try | retry | trial

// The entries at positions `first`, `first + 1` and so on. After their first try, they go singly.
pub data Batch { first: Size, count: Size, attempt: Attempt = :first_try }
  where first > 0, count > 0, count == 1 or attempt is :first_try

// The position after the batch's last entry.
pub fn Batch.end(self) -> Int { @first + @count }

// Evidence that this entry brought down a fresh worker by itself. Only `verdict` makes one, and the
// ledger rejects no entry without it.
pub check Guilt { pub position: Size }

// What a worker's fall says about the entries that it held. If that's unclear, `likeliest` is the
// one that it had got to.
pub type Verdict = held_nothing | guilty(Guilt) | unclear(Batch, likeliest: Int)

// How a worker's output can break the protocol.
pub type Babble = out_of_turn | too_long

// What a piece of output amounted to.
pub type Heard = part_of_a_line | progress | greeting | answers(Batch, List<List<u8>>)

pub type Session {
  pub readonly max_line_bytes: Size,
  // The batch that the worker holds. It has none while it's starting or idle.
  pub readonly batch: Batch? = none,
  // The numbers that its latest batch's entries were sent under.
  pub readonly numbers: List<Size> = [],
  pub readonly last_words: LastWords = LastWords.new(),
  batch_count: Size = 0,
  // Every batch that the worker has ever been given.
  pub readonly history: ProofOnly<List<Batch>> = proof_only([]),
  answers: List<List<u8>> = [],
  probes_due: Size = greeting_probes,
  partial_line: List<u8> = [],
  // Once a line has been given up on, nothing that follows can be trusted.
  has_lost_track: Bool = false,
  // All that the worker has written since it was given its batch. Before the first batch, it's all
  // since the start.
  output: ProofOnly<List<u8>> = proof_only([]),
}
  claim @batch_count == @history.size
  claim if @batch is some(batch) { @history.last() == batch and @numbers.size == batch.count }
  // However much the worker writes, this keeps one bounded line for each entry that it holds, and
  // one more that's unfinished.
  claim @partial_line.size <= @max_line_bytes
  claim @answers.size <= if @batch is some(batch) { batch.count } else { 0 }
  claim every answer in @answers { answer.size <= @max_line_bytes }
  // A batch's probe comes after all its entries.
  claim if @batch is some(batch) and @probes_due == 0 { @answers.size == batch.count }
  claim @has_lost_track or @has_taken_in(lines_of(@output))
  // Nothing else, such as a warning on standard error, gets good output refused.
  claim every method except [hear_output, give_up_on_line] {
    @has_lost_track == old @has_lost_track
  }

pub fn Session.new(max_line_bytes: Size) -> Session {
  claim result.history.size == 0 and result.max_line_bytes == max_line_bytes
  claim not result.has_lost_track

  Session { max_line_bytes }
}

// The bytes to send to a worker that has just started.
pub fn greeting(probe: Probe) -> List<u8> {
  claim result == line_of(0, probe) + line_of(0, probe)

  concat([probe_line(probe), probe_line(probe)])
}

// The bytes to send for these entries.
pub fn request(entries: [read Entry], probe: Probe) -> List<u8> {
  claim result == numbered(entries) + line_of(0, probe)

  var bytes = List<u8>()
  for entry in entries { bytes.extend(concat(["{entry.number}\t", entry.text, "\n"])) }

  bytes.extend(probe_line(probe))
  bytes
}

fn probe_line(probe: Probe) -> Text { "0\t{probe}\n" }

// What a line about this entry begins with.
spec fn label(number: Int) -> [u8] { signed_decimal(number) + ['\t'] }

pub spec fn line_of(number: Int, text: [u8]) -> [u8] { label(number) + text + ['\n'] }

// A line for each entry, under its own number.
pub spec fn numbered(entries: [Entry]) -> [u8] {
  last = entries.last() else return []
  numbered(entries[..entries.size - 1]) + line_of(last.number, last.text)
}

pub fn Session.is_idle(self) -> Bool { @probes_due == 0 and @batch is none }

// Whether the worker has never been given an entry.
pub fn Session.is_fresh(self) -> Bool {
  claim result == (@history.size == 0)

  @batch_count == 0
}

// Records that the worker has been sent this batch, whose entries have these numbers.
pub fn Session.begin(edit self, batch: Batch, take numbers: List<Size>) {
  require @is_idle()
  proved require numbers.size == batch.count
  claim @numbers == old numbers
  claim @batch == batch and @history == old @history + [batch] and @output == []

  @batch = batch
  @numbers = numbers
  @batch_count += 1
  @history = proof_only(@history + [batch])
  @probes_due = 1
  @output = proof_only([])
}

// Judges the entries that the worker holds, now that it has gone down. None is blamed for its first
// failure, even if it was alone, since the worker may have been killed by something else.
pub fn Session.verdict(self) -> Verdict {
  // An entry is blamed only if it's the one entry that this worker ever saw.
  claim if result is :guilty(guilt) {
    @history.size == 1 and @history[0].count == 1 and @history[0].first == guilt.position
  }

  // A trial on a fresh worker settles the matter, so no entry is retried forever.
  claim (result is :guilty(_))
    == (@batch is some(batch) and batch.attempt is :trial and @history.size == 1)

  // No entry that it holds is forgotten.
  claim (result is :held_nothing) == (@batch is none)
  claim if result is :unclear(batch, likeliest) {
    @batch == batch and batch.first <= likeliest < batch.first + batch.count
  }

  batch = @batch else return :held_nothing
  if batch.attempt is :trial and @batch_count == 1 {
    return :guilty(Guilt { position: batch.first })
  }

  :unclear(batch, likeliest: batch.first + min(@answers.size, batch.count - 1))
}

pub fn Session.hear_error(edit self, chunk: [u8]) { @last_words.add_error(chunk) }

// Takes the next piece of the worker's standard output, which may end anywhere. Fails with Babble,
// and the offending output is then among the last words.
pub fn Session.hear_output(edit self, chunk: [u8]) -> Heard {
  spec lines = lines_of(old @output + chunk)
  claim @history == old @history and @numbers == old @numbers

  // A batch is either answered in full or still held.
  claim if succeeds and result is :answers(batch, answers) {
    old @batch == batch
      and answers.size == batch.count
      and @is_idle()
      and every answer in answers { answer.size <= @max_line_bytes }
  } else {
    @batch == old @batch and (fails or @output == old @output + chunk)
  }

  // Each answer is a whole line that the worker wrote, less its own entry's number and the tab.
  claim if succeeds and result is :answers(batch, answers) {
    lines.size == batch.count + 2
      and every i, answer in answers { lines[i] == label(@numbers[i]) + answer }
  }

  // A worker is faulted exactly when it breaks the protocol, however its output is cut up.
  claim old @has_lost_track or fails == not (old self).allows(lines)
  claim @has_lost_track == (old @has_lost_track or fails)

  // Only a finished line is a sign of life, and the last one that's due delivers the answers.
  claim if succeeds {
    (result is :part_of_a_line) == not chunk.has('\n')
      and (result is :answers(_, _) | :greeting)
        == (chunk.has('\n') and lines.size > (old self).lines_due())
      and (result is not :greeting or old @batch is none)
  }

  spec start = self
  var rest = chunk, has_heard_line = false
  while not rest.is_empty() {
    invariant @output + rest == start.output + chunk
    invariant chunk.has('\n') == (has_heard_line or rest.has('\n'))
    invariant @has_lost_track == start.has_lost_track and not (has_heard_line and @has_lost_track)

    (piece, after) = rest.cut('\n')
    spec heard = @output
    @hear_piece(piece, ends_line: after is not none) catch babble {
      proof if after is some(more) { breach_is_final(self, heard + piece, more) }
      @give_up_on_line()
      @last_words.add_stray_output(rest)
      fail babble
    }

    rest = after else break
    has_heard_line = true
  }

  if not has_heard_line { return :part_of_a_line }
  if @probes_due > 0 { return :progress }
  batch = @batch else return :greeting
  answers = replace(edit @answers, [])
  @batch = none
  @output = proof_only([])
  :answers(batch, answers)
}

// The finished lines, and then the unfinished one, which may be empty.
spec fn lines_of(output: [u8]) -> List<List<u8>> { output.parts('\n') }

// The protocol: each line that's due has its own label, none is too long, and nothing follows them.
spec fn Session.allows(self, lines: List<List<u8>>) -> Bool {
  every i, line in lines {
    line.size <= @max_line_bytes
      and if i < lines.size - 1 {
        i < @lines_due() and line.starts_with(label(@number_due(i)))
      } else {
        i < @lines_due() or line.size == 0
      }
  }
}

spec fn Session.lines_due(self) -> Int {
  if @batch is some(batch) {
    batch.count + 1
  } else if @batch_count == 0 {
    greeting_probes
  } else {
    0
  }
}

spec fn Session.number_due(self, line_index: Int) -> Int {
  if @batch is some(batch) and line_index < batch.count { @numbers[line_index] } else { 0 }
}

// Adds a line that will never be finished to the last words.
pub fn Session.give_up_on_line(edit self) {
  @last_words.add_stray_output(@partial_line)
  @partial_line.clear()
  @has_lost_track = true
}

fn Session.hear_piece(edit self, piece: [u8], ends_line: Bool) {
  spec extended = old @output + piece + if ends_line { ['\n'] } else { [] }
  proved require not piece.has('\n') and (ends_line or piece.size > 0)
  claim fails == (old @has_lost_track or not (old self).allows(lines_of(extended)))
  claim if fails { identical(self, old self) } else { @output == extended }

  proof last_line_grows(@output, piece)
  if @probes_due == 0 or @has_lost_track { fail Babble.out_of_turn }
  if piece.size > @max_line_bytes - @partial_line.size { fail Babble.too_long }
  if ends_line {
    line = concat([@partial_line, piece])
    number = @awaited_entry()
    answer = answer_in(line, number else 0) else fail Babble.out_of_turn
    if number is none { @probes_due -= 1 } else { @answers.push(answer) }
    @partial_line.clear()
  } else {
    @partial_line.extend(piece)
  }

  @output = proof_only(extended)
}

// The number of the entry whose answer comes next, or none if they've all been answered.
fn Session.awaited_entry(self) -> Int? {
  batch = try @batch
  if @answers.size < batch.count { @numbers[@answers.size] } else { none }
}

// Returns what follows the number and its tab, or none if the line doesn't begin with those.
fn answer_in(line: [u8], number: Int) -> [u8]? { line.strip_prefix("{number}\t") }

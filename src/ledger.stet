// The ledger keeps each entry from when it's read until it's written. Workers finish in
// any order, and entries leave the ledger in the dictionary's. Each is known here by its position
// among the dictionary's entries, counting from 1.
import ./dictionary { Entry }
import ./session { Attempt, Batch, Guilt }
import ./worker { WorkerId }

// Why a worker went down, and the end of what it said.
pub data Complaint { reason: Text, last_words: List<u8> }

pub type Outcome = tagged(List<u8>) | rejected(Complaint)

// An entry that's ready to be written.
pub data Finished { position: Size, entry: Entry, outcome: Outcome }

// The kind of worker that an entry is to be retried on.
pub table Need | attempt: Attempt {
  any_worker   | :retry
  fresh_worker | :trial
}

pub type Stage = unsent | with_worker(WorkerId) | waiting(Need) | settled(Outcome)

data Slot { entry: Entry, stage: Stage }

// No more is handed out once the ledger has this many entries, or this many bytes.
pub data Capacity { entries: Size, bytes: Size } where entries > 0, bytes > 0

// The entry that fills the ledger may not fit, and outcomes still come in after it. Its user
// promises that no entry will be longer than `longest_entry`, that no more than `entries` will be
// without an outcome at a time, and that no outcome will be larger than `bytes_each`.
pub spec data Overrun { longest_entry: Int, entries: Int, bytes_each: Int }

pub type Ledger {
  pub readonly capacity: Capacity,
  pub readonly overrun: ProofOnly<Overrun>,
  // How many entries have left, and so how many come before the first slot.
  pub readonly released: Size = 0,
  slots: Deque<Slot> = Deque(),
  bytes: Int = 0,
  // This saves a search for retries when there are none, as is usual.
  pub readonly waiting_count: Size = 0,
  pub readonly unsent_count: Size = 0,
  // Every entry that an earlier run has done or this one has admitted, in order.
  pub readonly history: ProofOnly<List<Entry>> = proof_only([]),
}
  claim @slots.size <= @capacity.entries
  claim @bytes == @text_bytes()
  // The text exceeds the capacity by no more than the overrun, whatever the entries are.
  claim @text_bytes() <= @max_bytes()
  // That will still be so when every entry has its outcome.
  claim @overrun.bytes_each >= 0
    and @text_bytes() + @open_count() * @overrun.bytes_each <= @max_bytes()
  claim @waiting_count == @slots.count(slot => slot.stage is :waiting(_))
  // Entries are first sent in order, so the unsent ones are the newest.
  claim @unsent_count <= @slots.size
  claim every i in 0..@slots.size {
    (@slots[i].stage is :unsent) == (i >= @slots.size - @unsent_count)
  }
  // Each entry has either left or has exactly one slot, which holds its own number and text.
  claim @history.size == @released + @slots.size
  claim every i in 0..@slots.size { @slots[i].entry == @history[@released + i] }

// The size of all the entries, answers and complaints that the ledger holds.
spec fn Ledger.text_bytes(self) -> Int {
  @slots.items().sum(
    slot => slot.entry.text.size + match slot.stage {
      :settled(outcome) => outcome.text_bytes()
      :unsent | :with_worker(_) | :waiting(_) => 0
    }
  )
}

spec fn Outcome.text_bytes(self) -> Int {
  match self {
    :tagged(answer) => answer.size
    :rejected(complaint) => complaint.text_bytes()
  }
}

pub spec fn Complaint.text_bytes(self) -> Int { @reason.size + @last_words.size }

spec fn Ledger.max_bytes(self) -> Int {
  @capacity.bytes + @overrun.longest_entry + @overrun.entries * @overrun.bytes_each
}

pub spec fn Ledger.held_count(self) -> Int { @slots.count(slot => slot.stage is :with_worker(_)) }

// How many entries have no outcome yet.
pub spec fn Ledger.open_count(self) -> Int { @unsent_count + @held_count() + @waiting_count }

// The entries that earlier runs have done count as having left.
pub fn Ledger.new(
  capacity: Capacity,
  overrun: ProofOnly<Overrun>,
  done_count: Size,
  done: ProofOnly<List<Entry>>,
) -> Ledger {
  proved require overrun.longest_entry >= 0 and overrun.entries >= 0 and overrun.bytes_each >= 0
  proved require done.size == done_count
  claim result.capacity == capacity and result.history == done and result.released == done_count

  Ledger { capacity, overrun, released: done_count, history: done }
}

pub fn Ledger.is_empty(self) -> Bool {
  claim result == (@released == @history.size)

  @slots.is_empty()
}

pub fn Ledger.has_room(self) -> Bool {
  claim result
    == (@history.size - @released < @capacity.entries and @text_bytes() < @capacity.bytes)

  // An entry of any size gets its turn.
  claim if @is_empty() { result }

  @slots.size < @capacity.entries and @bytes < @capacity.bytes
}

// The position that the next entry to be admitted will have.
pub fn Ledger.next_position(self) -> Size { @released + @slots.size + 1 }

pub fn Ledger.entry(self, position: Size) -> read Entry {
  proved require @released < position <= @history.size
  claim result == @history[position - 1]

  @slots[position - @released - 1].entry
}

// The batch's entries, as they were read.
pub spec fn Ledger.entries(self, batch: Batch) -> List<Entry> {
  require batch.first + batch.count <= @history.size + 1

  @history[batch.first - 1..batch.first - 1 + batch.count]
}

// Where an entry stands, or none if it has left or hasn't come in yet.
pub spec fn Ledger.stage(self, position: Int) -> Stage? {
  if @released < position <= @released + @slots.size {
    @slots[position - @released - 1].stage
  } else {
    none
  }
}

pub spec fn Ledger.has_waiting(self, need: Need) -> Bool {
  @slots.any(slot => slot.stage == :waiting(need))
}

// How many entries are waiting for a trial on a fresh worker.
pub spec fn Ledger.trial_count(self) -> Int {
  @slots.count(slot => slot.stage == :waiting(:fresh_worker))
}

// Takes in the dictionary's next entry.
pub fn Ledger.admit(edit self, take entry: Entry) {
  proved require @has_room() and @open_count() < @overrun.entries
  proved require entry.text.size <= @overrun.longest_entry
  claim @held_count() == (old self).held_count() and @waiting_count == old @waiting_count
  claim @history == old @history + [old entry] and @released == old @released
  claim @trial_count() == (old self).trial_count()
  claim every position: Int {
    @stage(position) == if position == @history.size { :unsent } else { (old self).stage(position) }
  }

  @history = proof_only(@history + [entry])
  @bytes += entry.text.size
  @slots.push_back(Slot { entry, stage: :unsent })
  @unsent_count += 1
}

// All the entries that no worker has been sent yet.
pub fn Ledger.unsent_batch(self) -> Batch? {
  claim (result is none) == (@unsent_count == 0)
  claim if result is some(batch) { batch.attempt is :first_try and @can_hand_over(batch) }

  if @unsent_count == 0 { return none }
  Batch { first: @next_position() - @unsent_count, count: @unsent_count }
}

// The oldest entry that's waiting for this kind of worker, as a batch of its own.
pub fn Ledger.next_retry(self, need: Need) -> Batch? {
  claim (result is not none) == @has_waiting(need)
  claim if result is some(batch) {
    batch.attempt == need.attempt and @stage(batch.first) == :waiting(need)
  }

  if @waiting_count == 0 { return none }
  for i in 0..@slots.size {
    if @slots[i].stage == :waiting(need) {
      return Batch { first: @released + i + 1, count: 1, attempt: need.attempt }
    }
  }

  none
}

pub spec fn Ledger.can_hand_over(self, batch: Batch) -> Bool {
  if batch.attempt is not :first_try {
    @stage(batch.first) is some(:waiting(need)) and batch.attempt == need.attempt
  } else {
    batch.count == @unsent_count and batch.first + batch.count == @history.size + 1
  }
}

// Records that a worker has been sent this batch.
pub fn Ledger.hand_over(edit self, batch: Batch, holder: WorkerId) {
  proved require @can_hand_over(batch)
  claim @keeps_all_but(old self, batch.first, batch.end())
  claim every position in batch.first..batch.end() { @stage(position) == :with_worker(holder) }
  claim @held_count() == (old self).held_count() + batch.count
  claim @unsent_count <= old @unsent_count
  spec is_trial = (old self).stage(batch.first) == :waiting(:fresh_worker)
  claim @trial_count() == (old self).trial_count() - if is_trial { 1 } else { 0 }

  spec start = self
  for next in batch.first..batch.end() {
    invariant @trial_count()
      == start.trial_count() - if is_trial and next > batch.first { 1 } else { 0 }
    invariant @keeps_all_but(start, batch.first, next)

    @hand_over_entry(next, holder)
  }
}

fn Ledger.hand_over_entry(edit self, position: Size, holder: WorkerId) {
  proved require @stage(position) is some(:waiting(_) | :unsent) and @stage(position - 1) != :unsent
  claim @only_moved(old self, position, :with_worker(holder))
  claim @held_count() == (old self).held_count() + 1
  claim @trial_count()
    == (old self).trial_count()
      - if (old self).stage(position) == :waiting(:fresh_worker) { 1 } else { 0 }

  edit slot = @slots[position - @released - 1]
  if slot.stage is :unsent { @unsent_count -= 1 } else { @waiting_count -= 1 }
  slot.stage = :with_worker(holder)
}

pub spec fn Ledger.is_with_worker(self, position: Int) -> Bool {
  @stage(position) is some(:with_worker(_))
}

// Gives each of the batch's entries its answer.
pub fn Ledger.tag(edit self, batch: Batch, answers: [List<u8>]) {
  proved require answers.size == batch.count
  proved require every answer in answers { answer.size <= @overrun.bytes_each }
  proved require every position in batch.first..batch.end() { @is_with_worker(position) }
  claim @keeps_all_but(old self, batch.first, batch.end())
  claim every position in batch.first..batch.end() {
    @stage(position) == :settled(:tagged(answers[position - batch.first]))
  }

  claim @trial_count() == (old self).trial_count()
  claim @held_count() == (old self).held_count() - batch.count

  spec start = self
  for i, answer in answers {
    invariant @held_count() == start.held_count() - i
    invariant @keeps_all_but(start, batch.first, batch.first + i)
    invariant every position in batch.first..batch.first + i {
      @stage(position) == :settled(:tagged(answers[position - batch.first]))
    }

    @settle(batch.first + i, :tagged(answer))
  }
}

pub fn Ledger.reject(edit self, guilt: Guilt, take complaint: Complaint) {
  proved require @is_with_worker(guilt.position) and complaint.text_bytes() <= @overrun.bytes_each
  claim @only_moved(old self, guilt.position, :settled(:rejected(old complaint)))

  @settle(guilt.position, :rejected(complaint))
}

// An entry gets an outcome only once, since it's then no longer with a worker.
fn Ledger.settle(edit self, position: Size, take outcome: Outcome) {
  proved require @is_with_worker(position) and outcome.text_bytes() <= @overrun.bytes_each
  claim @only_moved(old self, position, :settled(old outcome))
  claim @trial_count() == (old self).trial_count()
  claim @held_count() == (old self).held_count() - 1

  spec start = self
  @bytes += outcome.size_in_bytes()
  @slots[position - @released - 1].stage = :settled(outcome)
  prove @text_bytes() <= start.text_bytes() + @overrun.bytes_each
  prove @held_count() == start.held_count() - 1
  prove @open_count() == start.open_count() - 1
  prove @open_count() * @overrun.bytes_each
    == start.open_count() * @overrun.bytes_each - @overrun.bytes_each
}

// Takes back a batch whose worker went down, to be retried singly. Only the likeliest culprit waits
// for a fresh worker. The others will probably pass, and needn't each cost a start.
pub fn Ledger.put_back(edit self, batch: Batch, likeliest: Int) {
  proved require every position in batch.first..batch.end() { @is_with_worker(position) }
  claim @keeps_all_but(old self, batch.first, batch.end())
  claim every position in batch.first..batch.end() {
    @stage(position) == :waiting(if position == likeliest { :fresh_worker } else { :any_worker })
  }

  claim @trial_count() <= (old self).trial_count() + 1
  claim @held_count() == (old self).held_count() - batch.count

  spec start = self
  for next in batch.first..batch.end() {
    invariant @trial_count() <= start.trial_count() + if next > likeliest { 1 } else { 0 }
    invariant @keeps_all_but(start, batch.first, next)
    invariant every position in batch.first..next {
      @stage(position) == :waiting(if position == likeliest { :fresh_worker } else { :any_worker })
    }

    @put_back_entry(next, if next == likeliest { :fresh_worker } else { :any_worker })
  }
}

fn Ledger.put_back_entry(edit self, position: Size, need: Need) {
  proved require @is_with_worker(position)
  claim @only_moved(old self, position, :waiting(need))
  claim @trial_count() == (old self).trial_count() + if need is :fresh_worker { 1 } else { 0 }
  claim @held_count() == (old self).held_count() - 1

  @slots[position - @released - 1].stage = :waiting(need)
  @waiting_count += 1
}

// Whether the only change since `before` is that this entry has reached this stage.
spec fn Ledger.only_moved(self, before: Ledger, position: Int, stage: Stage) -> Bool {
  @keeps_all_but(before, position, position + 1) and @stage(position) == stage
}

// Whether nothing has changed since `before`, apart from the stages of the entries in first..end.
spec fn Ledger.keeps_all_but(self, before: Ledger, first: Int, end: Int) -> Bool {
  @history == before.history and @released == before.released and every position: Int {
    first <= position < end or @stage(position) == before.stage(position)
  }
}

pub spec fn Ledger.can_release(self) -> Bool { @stage(@released + 1) is some(:settled(_)) }

// Removes the oldest entry, if it has its outcome.
pub fn Ledger.release(edit self) -> Finished? {
  claim @history == old @history and @trial_count() == (old self).trial_count()
  claim @held_count() == (old self).held_count()
  claim (result is not none) == (old self).can_release()
  claim if result is some(finished) {
    finished.position == old @released + 1
      and @released == finished.position
      and finished.entry == @history[finished.position - 1]
      and (old self).stage(finished.position) == :settled(finished.outcome)
      and every position: Int {
        position == finished.position or @stage(position) == (old self).stage(position)
      }
  } else {
    identical(self, old self)
  }

  if @slots.is_empty() or @slots[0].stage is not :settled(_) { return none }
  spec before = @slots
  Slot { entry, stage } = @slots.pop_front() else panic("there is a first slot")
  :settled(outcome) = stage else panic("the first slot is settled")
  @bytes -= entry.text.size + outcome.size_in_bytes()
  @released += 1
  prove every i in 0..@slots.size { @slots[i] == before[i + 1] }
  Finished { position: @released, entry, outcome }
}

fn Outcome.size_in_bytes(self) -> Int {
  match self {
    :tagged(answer) => answer.size
    :rejected(complaint) => complaint.reason.size + complaint.last_words.size
  }
}

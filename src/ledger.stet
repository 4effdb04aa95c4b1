// The ledger keeps each entry from when it's first handed out until it's written. Workers finish in
// any order, and entries leave the ledger in the dictionary's.

// Why a worker went down, and the end of what it said.
pub data Complaint { reason: Text, last_words: List<u8> }

pub type Outcome = tagged(List<u8>) | rejected(Complaint)

// An entry that's ready to be written. Its number is its line in the dictionary, counting from 1.
pub data Finished { number: Size, entry: List<u8>, outcome: Outcome }

pub type Stage = with_worker | settled(Outcome)

pub data Slot { entry: List<u8>, stage: Stage }

// No more is handed out once the ledger has this many entries, or this many bytes.
pub data Capacity { entries: Size, bytes: Size } where entries > 0, bytes > 0

pub type Ledger {
  pub readonly capacity: Capacity,
  // How many entries have left, and so how many come before the first slot.
  pub readonly released: Size = 0,
  slots: Deque<Slot> = Deque(),
  bytes: Int = 0,
  // Every entry that has ever been admitted, in order.
  history: ProofOnly<List<List<u8>>> = proof_only([]),
}
  claim @slots.size <= @capacity.entries
  // Each entry has either left or has exactly one slot, which holds its own text.
  claim @history.size == @released + @slots.size
  claim every i in 0..@slots.size { @slots[i].entry == @history[@released + i] }

pub fn Ledger.new(capacity: Capacity) -> Ledger {
  claim result.capacity == capacity and result.history.size == 0

  Ledger { capacity }
}

pub fn Ledger.is_empty(self) -> Bool {
  claim result == (@released == @history.size)

  @slots.is_empty()
}

pub fn Ledger.has_room(self) -> Bool {
  claim result == (@slots.size < @capacity.entries and @bytes < @capacity.bytes)

  @slots.size < @capacity.entries and @bytes < @capacity.bytes
}

// The number that the next entry to be admitted will have.
pub fn Ledger.next_number(self) -> Size { @released + @slots.size + 1 }

pub fn Ledger.entry(self, number: Size) -> [u8] {
  require @released < number < @next_number()
  claim result == @history[number - 1]

  @slots[number - @released - 1].entry
}

// Records that the dictionary's next entry is going to a worker.
pub fn Ledger.admit(edit self, take entry: List<u8>) {
  require @has_room()
  claim @history == old @history + [old entry]
  claim @released == old @released and @is_with_worker(old @next_number())

  @history = proof_only(@history + [entry])
  @bytes += entry.size
  @slots.push_back(Slot { entry, stage: :with_worker })
}

pub fn Ledger.is_with_worker(self, number: Int) -> Bool {
  @released < number <= @released + @slots.size
    and @slots[number - @released - 1].stage is :with_worker
}

// Gives an entry its outcome. That can happen only once, since it's then no longer with a worker.
pub fn Ledger.settle(edit self, number: Size, take outcome: Outcome) {
  require @is_with_worker(number)
  claim @history == old @history and @released == old @released
  claim every i in 0..@slots.size {
    @slots[i].stage
      == if @released + i + 1 == number { :settled(old outcome) } else { (old @slots)[i].stage }
  }

  @bytes += outcome.size_in_bytes()
  @slots[number - @released - 1].stage = :settled(outcome)
}

// Removes the oldest entry, if it has its outcome.
pub fn Ledger.release(edit self) -> Finished? {
  claim @history == old @history
  claim (result is not none) == (old @slots.size > 0 and (old @slots)[0].stage is :settled(_))
  claim if result is some(finished) {
    finished.number == old @released + 1
      and @released == finished.number
      and finished.entry == @history[finished.number - 1]
      and (old @slots)[0].stage == :settled(finished.outcome)
      and every i in 0..@slots.size { @slots[i] == (old @slots)[i + 1] }
  } else {
    @released == old @released and @slots == old @slots
  }

  if @slots.is_empty() or @slots[0].stage is not :settled(_) { return none }
  Slot { entry, stage } = @slots.pop_front() else panic("there is a first slot")
  :settled(outcome) = stage else panic("the first slot is settled")
  @bytes -= entry.size + outcome.size_in_bytes()
  @released += 1
  Finished { number: @released, entry, outcome }
}

fn Outcome.size_in_bytes(self) -> Int {
  match self {
    :tagged(answer) => answer.size
    :rejected(complaint) => complaint.reason.size + complaint.last_words.size
  }
}

// The ledger keeps each entry from when it's first handed out until it's written. Workers finish in
// any order, and entries leave the ledger in the dictionary's.
import ./session { Guilt }

// Why a worker went down, and the end of what it said.
pub data Complaint { reason: Text, last_words: List<u8> }

pub type Outcome = tagged(List<u8>) | rejected(Complaint)

// An entry that's ready to be written. Its number is its line in the dictionary, counting from 1.
pub data Finished { number: Size, entry: List<u8>, outcome: Outcome }

// The kind of worker that an entry is to be retried on.
pub type Need = any_worker | fresh_worker

type Stage = with_worker | waiting(Need) | settled(Outcome)

data Slot { entry: List<u8>, stage: Stage }

// No more is handed out once the ledger has this many entries, or this many bytes.
pub data Capacity { entries: Size, bytes: Size } where entries > 0, bytes > 0

pub type Ledger {
  pub readonly capacity: Capacity,
  // How many entries have left, and so how many come before the first slot.
  pub readonly released: Size = 0,
  slots: Deque<Slot> = Deque(),
  bytes: Int = 0,
  // This saves a search for retries when there are none, as is usual.
  waiting_count: Size = 0,
  // Every entry that has ever been admitted, in order.
  history: ProofOnly<List<List<u8>>> = proof_only([]),
}
  claim @slots.size <= @capacity.entries
  claim @bytes == @slots.items().sum(slot => slot.size_in_bytes())
  claim @waiting_count == @slots.count(slot => slot.stage is :waiting(_))
  // Each entry has either left or has exactly one slot, which holds its own text.
  claim @history.size == @released + @slots.size
  claim every i in 0..@slots.size { @slots[i].entry == @history[@released + i] }

pub fn Ledger.new(capacity: Capacity) -> Ledger {
  claim result.capacity == capacity and result.history.size == 0

  Ledger { capacity }
}

pub fn Ledger.is_empty(self) -> Bool {
  claim result == (@released == @history.size)

  @slots.is_empty()
}

pub fn Ledger.has_room(self) -> Bool {
  @slots.size < @capacity.entries and @bytes < @capacity.bytes
}

// The number that the next entry to be admitted will have.
pub fn Ledger.next_number(self) -> Size { @released + @slots.size + 1 }

pub fn Ledger.entry(self, number: Size) -> [u8] {
  require @released < number < @next_number()
  claim result == @history[number - 1]

  @slots[number - @released - 1].entry
}

// Records that the dictionary's next entry is going to a worker.
pub fn Ledger.admit(edit self, take entry: List<u8>) {
  proved require @has_room()
  claim @history == old @history + [old entry]
  claim @released == old @released and @is_with_worker(old @next_number())
  claim every i, slot in old @slots { @slots[i] == slot }

  @history = proof_only(@history + [entry])
  @bytes += entry.size
  @slots.push_back(Slot { entry, stage: :with_worker })
}

pub fn Ledger.is_with_worker(self, number: Int) -> Bool {
  @released < number <= @released + @slots.size
    and @slots[number - @released - 1].stage is :with_worker
}

pub fn Ledger.tag(edit self, number: Size, take answer: List<u8>) {
  require @is_with_worker(number)
  claim @only_moved(old self, number, :settled(:tagged(old answer)))

  @settle(number, :tagged(answer))
}

pub fn Ledger.reject(edit self, guilt: Guilt, take complaint: Complaint) {
  require @is_with_worker(guilt.number)
  claim @only_moved(old self, guilt.number, :settled(:rejected(old complaint)))

  @settle(guilt.number, :rejected(complaint))
}

// An entry gets an outcome only once, since it's then no longer with a worker.
fn Ledger.settle(edit self, number: Size, take outcome: Outcome) {
  require @is_with_worker(number)

  @bytes += outcome.size_in_bytes()
  @slots[number - @released - 1].stage = :settled(outcome)
}

// Takes back an entry whose worker went down, to be retried by itself.
pub fn Ledger.put_back(edit self, number: Size, need: Need) {
  require @is_with_worker(number)
  claim @only_moved(old self, number, :waiting(need))

  @slots[number - @released - 1].stage = :waiting(need)
  @waiting_count += 1
}

// Records that the oldest entry that's waiting for this kind of worker is going to one, and returns
// its number.
pub fn Ledger.start_retry(edit self, need: Need) -> Size? {
  claim if result is some(number) {
    @only_moved(old self, number, :with_worker)
      and (old @slots)[number - @released - 1].stage == :waiting(need)
  } else {
    identical(self, old self) and every slot in @slots { slot.stage != :waiting(need) }
  }

  if @waiting_count == 0 { return none }
  for i in 0..@slots.size {
    if @slots[i].stage == :waiting(need) {
      @slots[i].stage = :with_worker
      @waiting_count -= 1
      return @released + i + 1
    }
  }

  none
}

// Whether the only change since `before` is that this entry has reached this stage.
spec fn Ledger.only_moved(self, before: Ledger, number: Int, stage: Stage) -> Bool {
  @history == before.history
    and @released == before.released
    and @released < number <= @history.size
    and every i in 0..@slots.size {
      @slots[i].stage == if @released + i + 1 == number { stage } else { before.slots[i].stage }
    }
}

// Removes the oldest entry, if it has its outcome.
pub fn Ledger.release(edit self) -> Finished? {
  claim @history == old @history
  claim (result is not none) == (old @slots.size > 0 and (old @slots)[0].stage is :settled(_))
  claim if result is some(finished) {
    finished.number == old @released + 1
      and @released == finished.number
      and finished.entry == @history[finished.number - 1]
      and (old @slots)[0].stage == :settled(finished.outcome)
      and every i in 0..@slots.size { @slots[i] == (old @slots)[i + 1] }
  } else {
    @released == old @released and @slots == old @slots
  }

  if @slots.is_empty() or @slots[0].stage is not :settled(_) { return none }
  Slot { entry, stage } = @slots.pop_front() else panic("there is a first slot")
  :settled(outcome) = stage else panic("the first slot is settled")
  @bytes -= entry.size + outcome.size_in_bytes()
  @released += 1
  Finished { number: @released, entry, outcome }
}

spec fn Slot.size_in_bytes(self) -> Int {
  @entry.size + if @stage is :settled(outcome) { outcome.size_in_bytes() } else { 0 }
}

fn Outcome.size_in_bytes(self) -> Int {
  match self {
    :tagged(answer) => answer.size
    :rejected(complaint) => complaint.reason.size + complaint.last_words.size
  }
}

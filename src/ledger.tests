// An entry's number needn't be its position.
fn entry_of(text: Str) -> Entry { Entry { number: 100 + Int(text[0]), text: copy text.bytes } }

// Admits an entry and hands it over, if there's room.
fn Ledger.send(edit self, entry: Str) {
  if not @has_room() { return }
  @admit(entry_of(entry))
  if @unsent_batch() is some(batch) { @hand_over(batch, holder: 1) }
}

fn ledger_of(
  entries: [Str],
  capacity: Capacity = Capacity { entries: 100, bytes: 1000 },
  done: [Entry] = [],
) -> Ledger {
  spec overrun = Overrun { longest_entry: 1000, entries: 100, bytes_each: 100 }
  var ledger = Ledger.new(capacity, proof_only(overrun), done.size, proof_only(done))
  for entry in entries { ledger.send(entry) }
  ledger
}

// Hands over the next retry of this kind, and returns its position.
fn Ledger.start_retry(edit self, need: Need) -> Size? {
  batch = try @next_retry(need)
  @hand_over(batch, holder: 1)
  batch.first
}

fn answer(text: Str) -> Outcome { :tagged(copy text.bytes) }

test "an answer waits for the entries before it" {
  var ledger = ledger_of(["a", "b"])
  ledger.settle(2, answer("B"))
  expect ledger.release() is none

  ledger.settle(1, answer("A"))
  expect ledger.release() == Finished { position: 1, entry: entry_of("a"), outcome: answer("A") }
  expect ledger.release() == Finished { position: 2, entry: entry_of("b"), outcome: answer("B") }
  expect ledger.release() is none and ledger.is_empty()
}

test "entries are numbered on from those that are done, which take up no room" {
  var ledger =
    ledger_of(["c"], Capacity { entries: 1, bytes: 1 }, done: [entry_of("a"), entry_of("b")])
  ledger.settle(3, answer("C"))
  expect ledger.release() == Finished { position: 3, entry: entry_of("c"), outcome: answer("C") }
}

test "a slow entry uses up the room, even if those behind it are done" {
  var ledger = ledger_of(["a", "b"], Capacity { entries: 2, bytes: 1000 })
  ledger.settle(2, answer("B"))
  expect not ledger.has_room()

  ledger.settle(1, answer("A"))
  _ = ledger.release()
  expect ledger.has_room()
}

test "long answers use up the room too, and give it back when they leave" {
  var ledger = ledger_of(["a", "b"], Capacity { entries: 100, bytes: 10 })
  expect ledger.has_room()
  ledger.settle(2, answer("12345678"))
  expect not ledger.has_room()

  ledger.settle(1, :rejected(Complaint { reason: "hung", last_words: ['x'] }))
  while ledger.release() is not none {}
  expect ledger.has_room() and ledger.bytes == 0
}

test "entries leave in order, whichever is settled first" (picks: List<u8>) {
  var ledger = ledger_of([], Capacity { entries: 4, bytes: 1000 })
  var held = List<Size>(), admitted = 0, left = 0
  for pick in picks {
    while ledger.has_room() {
      admitted += 1
      held.push(ledger.next_position())
      ledger.send("entry {admitted}")
    }

    position = held.remove(Int(pick) % held.size)
    ledger.settle(position, answer("answer {position}"))
    while ledger.release() is some(finished) {
      left += 1
      expect finished.position == left and finished.entry == entry_of("entry {left}")
      expect finished.outcome == answer("answer {left}")
    }

    expect left == (held.min() else admitted + 1) - 1
  }
}

test "an entry that's put back waits for its kind of worker, and holds up the line" {
  var ledger = ledger_of(["a", "b", "c"])
  ledger.put_back(Batch { first: 1, count: 3 }, likeliest: 1)
  expect ledger.start_retry(:any_worker) == 2 and ledger.start_retry(:any_worker) == 3
  expect ledger.start_retry(:any_worker) is none and ledger.release() is none
  expect ledger.start_retry(:fresh_worker) == 1 and ledger.slots[0].stage is :with_worker(_)
}

test "entries are on offer until a worker takes them" {
  var ledger = ledger_of(["a"])
  ledger.admit(entry_of("b"))
  expect ledger.unsent_batch() == Batch { first: 2, count: 1 } and ledger.slots[1].stage == :unsent

  ledger.admit(entry_of("c"))
  expect ledger.unsent_batch() == Batch { first: 2, count: 2 }
  ledger.hand_over(Batch { first: 2, count: 2 }, holder: 7)
  expect ledger.unsent_batch() is none
  expect ledger.slots[1].stage == :with_worker(7) and ledger.slots[2].stage == :with_worker(7)
}

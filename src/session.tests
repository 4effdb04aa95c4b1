fn greeted() -> Session {
  var session = Session.new(max_line_bytes: 20)
  expect session.hear_output("0\tok\n0\tok\n") == :greeting
  session
}

// A session whose worker holds entries 9 and 10, which are at positions 3 and 4.
fn working() -> Session {
  var session = greeted()
  session.begin(Batch { first: 3, count: 2 }, [9, 10])
  session
}

expect greeting("word") == "0\tword\n0\tword\n".bytes

expect request([Entry { number: 9, text: ['a'] }, Entry { number: 10, text: [] }], "word")
  == "9\ta\n10\t\n0\tword\n".bytes

test "a worker has started only once it has answered both probes" {
  var session = Session.new(max_line_bytes: 20)
  expect session.hear_output("0\tok\n") == :progress and not session.is_idle()
  expect session.hear_output("0\to") == :part_of_a_line and not session.is_idle()
  expect session.hear_output("k\n") == :greeting and session.is_idle()
}

test "answers count only once the probe after them is answered" {
  var session = working()
  expect session.hear_output("9\ta\n10\tb\n") == :progress and session.batch is not none
  expect session.hear_output("0\tok\n") == :answers(Batch { first: 3, count: 2 }, [['a'], ['b']])
  expect session.is_idle()
}

test "the output may be cut anywhere" {
  output = "9\ta\tb\n10\t\n0\tok\n".bytes
  first_cut = each(0..output.size)
  second_cut = each(first_cut..output.size)
  var session = working()
  _ = session.hear_output(output[..first_cut])
  _ = session.hear_output(output[first_cut..second_cut])
  expect session.hear_output(output[second_cut..])
    == :answers(Batch { first: 3, count: 2 }, [['a', '\t', 'b'], []])
}

test "a missing, repeated or extra line is out of turn" {
  var session = working()
  output = each(
    "10\tb\n",
    "90\ta\n",
    "9\n",
    "9\ta\n9\ta\n",
    "9\ta\n0\tok\n",
    "9\ta\n10\tb\nmore\n0\tok\n",
    "9\ta\n10\tb\n0\tok\nx",
  )
  expect session.hear_output(output) fails :out_of_turn
  expect session.batch == Batch { first: 3, count: 2 }
}

test "an idle worker has to be silent" {
  var session = greeted()
  expect session.hear_output("0") fails :out_of_turn
}

test "a worker can't make up for a bad line" {
  var session = working()
  expect session.hear_output("oops\n") fails :out_of_turn
  expect session.hear_output("9\ta\n10\tb\n0\tok\n") fails :out_of_turn
}

test "a line may be as long as the limit, and no longer" {
  var session = working()
  expect session.hear_output("9\t{"a".repeat(18)}\n") == :progress
  expect session.hear_output("10\t{"b".repeat(17)}") == :part_of_a_line
  expect session.hear_output(each("b", "b\n")) fails :too_long
}

test "the last words have the errors and the stray output, but no answers" {
  var session = working()
  session.hear_error("warning\n")
  _ = session.hear_output("9\ta\nSegm")
  expect session.hear_output("entation fault\n") fails :out_of_turn
  expect session.last_words.excerpt(100) == "warning\nSegmentation fault\n".bytes
}

test "the likeliest culprit is the entry that the worker had got to" {
  var session = working()
  expect session.verdict() is :unclear(Batch { first: 3, count: 2, .. }, likeliest: 3)
  _ = session.hear_output("9\ta\n10\tb\n")
  expect session.verdict() is :unclear(_, likeliest: 4)
  _ = session.hear_output("0\tok\n")
  expect session.verdict() is :held_nothing
}

test "only a trial on a fresh worker is blamed" {
  attempt = each(Attempt.all)
  is_fresh = each(false, true)
  var session = greeted()
  if not is_fresh {
    session.begin(Batch { first: 1, count: 1 }, [1])
    _ = session.hear_output("1\ta\n0\tok\n")
  }

  session.begin(Batch { first: 5, count: 1, attempt }, [5])
  expect (session.verdict() is :guilty(Guilt { position: 5 })) == (attempt is :trial and is_fresh)
}

fn ids(count: Size) -> List<EntryId> {
  List.filled_by(count, position => EntryId { poet: "gwen", position })
}

test "entries are numbered only in a full batch, and those with numbers don't count" {
  var ledger = Ledger()
  ledger.number_batch(ids(2) + ids(2), 3)
  expect ledger.numbers.is_empty()
  ledger.number_batch(ids(3), 3)
  first_batch = copy ledger.numbers
  expect first_batch.size == 3
  ledger.number_batch(ids(5), 3)
  expect ledger.numbers == first_batch
  ledger.number_batch(ids(6), 3)
  expect ledger.numbers.size == 6
}

test "numbers say nothing of the order of arrival" {
  var ledger = Ledger()
  for count in 1..=1000 { ledger.number_batch(ids(count)[count - 1..], 1) }
  numbers = ledger.numbers.values()
  expect numbers.all(number => 10_000 <= number <= 99_999)

  // In a random order, about half of the steps go up, with a standard deviation of 9.
  var rises = 0
  for at in 1..numbers.size {
    if numbers[at - 1] < numbers[at] { rises += 1 }
  }

  expect 440 < rises < 560
}

// Returns the batch that menna is to be sent, with a minimum of three.
fn Ledger.offer(edit self, numbers: [Int], arrived: [Int] = []) -> List<Int> {
  @hand_out("menna", Set.of(numbers), Set.of(arrived), 3)
  @batch_for("menna").keys().sorted()
}

test "a judge is given numbers only in a full batch" {
  var ledger = Ledger()
  expect ledger.offer([1, 2, 2]).is_empty() and not ledger.confirm("menna")
  expect not ledger.has_given("menna", 1)
  expect ledger.offer([1, 2, 3]) == [1, 2, 3] and ledger.confirm("menna")
  expect ledger.offer([1, 2, 3, 4, 5]).is_empty() and not ledger.confirm("menna")
  expect ledger.has_given("menna", 3) and not ledger.has_given("menna", 4)
  expect not ledger.has_given("alun", 3)
}

test "a batch that wasn't confirmed counts for as much of it as arrived" {
  (arrived, numbers, batch): (List<Int>, List<Int>, List<Int>) = each(
    ([], [1, 2, 3], [1, 2, 3]),
    ([], [3], []),
    ([], [2, 3, 4], [2, 3, 4]),
    ([1], [1, 2, 3], [1, 2, 3]),  // It's finished,
    ([1], [1, 3], []),            // but not if it has shrunk,
    ([1], [1, 3, 4], []),         // and a copy that the judge has can't pad out a new one.
    ([1, 2, 3], [1, 2, 3, 4], [1, 2, 3]),
    ([1, 2, 3], [1, 4, 5, 6], [4, 5, 6]),
    ([4], [4], []),  // The judge made this file.
  )

  var ledger = Ledger()
  _ = ledger.offer([1, 2, 3])
  expect ledger.offer(numbers, arrived) == batch
  for number in 1..=6 {
    expect ledger.has_given("menna", number) == (number <= 3 and arrived.has(number))
  }
}

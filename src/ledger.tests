fn ids(count: Size) -> List<EntryId> {
  List.filled_by(count, position => EntryId { poet: "gwen", position })
}

test "entries are numbered only in a full batch, and those with numbers don't count" {
  var ledger = Ledger()
  ledger.number_batch(ids(2) + ids(2), 3)
  expect ledger.numbers.is_empty()
  ledger.number_batch(ids(3), 3)
  first_batch = copy ledger.numbers
  expect first_batch.size == 3
  ledger.number_batch(ids(5), 3)
  expect ledger.numbers == first_batch
  ledger.number_batch(ids(6), 3)
  expect ledger.numbers.size == 6
}

test "numbers say nothing of the order of arrival" {
  var ledger = Ledger()
  for count in 1..=1000 { ledger.number_batch(ids(count)[count - 1..], 1) }
  numbers = ledger.numbers.values()
  expect numbers.all(number => 10_000 <= number <= 99_999)

  // In a random order, about half of the steps go up, with a standard deviation of 9.
  var rises = 0
  for at in 1..numbers.size {
    if numbers[at - 1] < numbers[at] { rises += 1 }
  }

  expect 440 < rises < 560
}

test "a judge is given numbers only in a full batch" {
  var ledger = Ledger()
  ledger.hand_out("menna", [1, 2, 2], 3)
  expect not ledger.has_given("menna", 1)
  ledger.hand_out("menna", [1, 2, 3], 3)
  ledger.hand_out("menna", [1, 2, 3, 4, 5], 3)
  expect ledger.has_given("menna", 3) and not ledger.has_given("menna", 4)
  expect not ledger.has_given("alun", 3)
}

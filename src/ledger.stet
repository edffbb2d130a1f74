// Which number each entry has, and which numbers each judge has been given.
import bytes { Bytes }
import ./portfolio { Position }

pub data EntryId { poet: Text, position: Position }

pub type Ledger {
  pub readonly numbers: Map<EntryId, Int> = Map(),
  owners: Map<Int, EntryId> = Map(),
  given: Map<Text, Set<Int>> = Map(),
}
  // No two entries have the same number.
  claim every id, number in @numbers { @owners.get(number) == id }
  // An entry's number never changes.
  claim every method {
    every id, number in old @numbers { @numbers.get(id) == number }
  }

pub Ledger is Bytes

pub fn Ledger.new() -> Ledger { Ledger {} }

const lowest_number = 10_000
const five_digit_numbers = 90_000

// Numbers those of `ready` that have no number yet, if they make a large enough batch.
pub fn Ledger.number_batch(edit self, ready: [EntryId], smallest_batch: Int) {
  claim is_full_or_empty(@numbers.size - (old @numbers).size, smallest_batch)

  batch = Set.of(ready.filter(id => not @numbers.has(id))).keys()
  if batch.size < smallest_batch { return }

  // Numbers are drawn at random, so their order says nothing. At least half are always free.
  choices = max(five_digit_numbers, 2 * (@owners.size + batch.size))
  for done, id in batch {
    invariant @numbers.size == (old @numbers).size + done
    invariant every later in done..batch.size { not @numbers.has(batch[later]) }

    var number = lowest_number + Random.below(choices)
    while @owners.has(number) { number = lowest_number + Random.below(choices) }
    @numbers[id] = number
    @owners[number] = id
  }
}

spec fn is_full_or_empty(batch: Int, smallest: Int) -> Bool { batch == 0 or batch >= smallest }

pub fn Ledger.has_given(self, judge: Str, number: Int) -> Bool {
  @given.get(judge) is some(given) and given.has(number)
}

spec fn Ledger.count_given(self, judge: Str) -> Int { @given.get(judge)?.size else 0 }

// Gives the judge those of `numbers` that are new to them, if they make a large enough batch. A
// judge's conflicts can leave too little of a full batch, and that waits for the next one.
pub fn Ledger.hand_out(edit self, judge: Str, numbers: [Int], smallest_batch: Int) {
  claim is_full_or_empty(@count_given(judge) - (old self).count_given(judge), smallest_batch)

  var given = copy @given.get(judge) else Set()
  had = given.size
  given.extend(numbers)
  if given.size - had >= smallest_batch { @given[judge] = given }
}

// Which number each entry has, and which numbers each judge has been given.
import bytes { Bytes }
import ./entry { Position }

pub data EntryId { poet: Text, position: Position }

pub type Ledger {
  pub readonly numbers: Map<EntryId, Int> = Map(),
  owners: Map<Int, EntryId> = Map(),
  // By judge. A batch is in `sending` until it's known to have arrived.
  given: Map<Text, Set<Int>> = Map(),
  sending: Map<Text, Set<Int>> = Map(),
}
  // No two entries have the same number.
  claim every id, number in @numbers { @owners.get(number) == id }
  // An entry's number never changes.
  claim every method {
    every id, number in old @numbers { @numbers.get(id) == number }
  }

pub Ledger is Bytes

pub fn Ledger.new() -> Ledger { Ledger {} }

const lowest_number = 10_000
const five_digit_numbers = 90_000

// Numbers those of `ready` that have no number yet, if they make a large enough batch.
pub fn Ledger.number_batch(edit self, ready: [EntryId], smallest_batch: Int) {
  claim is_full_or_empty(@numbers.size - (old @numbers).size, smallest_batch)
  claim if smallest_batch <= 1 {
    every id in ready { @numbers.has(id) }
  }

  claim every judge: Text { @is_same_for(judge, old self) }

  batch = Set.of(ready.filter(id => not @numbers.has(id))).keys()
  prove every id in ready { @numbers.has(id) or batch.has(id) }
  if batch.size < smallest_batch { return }

  // Numbers are drawn at random, so their order says nothing. At least half are always free.
  choices = max(five_digit_numbers, 2 * (@owners.size + batch.size))
  for done, id in batch {
    invariant @numbers.size == (old @numbers).size + done
    invariant every earlier in 0..done { @numbers.has(batch[earlier]) }
    invariant every had, _ in old @numbers { @numbers.has(had) }
    invariant every later in done..batch.size { not @numbers.has(batch[later]) }

    var number = lowest_number + Random.below(choices)
    while @owners.has(number) { number = lowest_number + Random.below(choices) }
    @numbers[id] = number
    @owners[number] = id
  }
}

spec fn is_full_or_empty(batch: Int, smallest: Int) -> Bool { batch == 0 or batch >= smallest }

// Returns whether a copy is known to have reached the judge, now or at any time before.
pub fn Ledger.has_given(self, judge: Str, number: Int) -> Bool {
  @given.get(judge) is some(given) and given.has(number)
}

pub fn Ledger.is_sending(self, judge: Str, number: Int) -> Bool {
  @sending.get(judge) is some(batch) and batch.has(number)
}

// Returns the batch that's on its way to the judge, which is empty if there's none.
pub fn Ledger.batch_for(self, judge: Str) -> Set<Int> { copy @sending.get(judge) else Set() }

// Rule 4, for one judge, from the ledger that `was` to this one.
pub spec fn Ledger.follows_batch_rule(
  self,
  was: Ledger,
  judge: Str,
  arrived: Set<Int>,
  smallest_batch: Int,
) -> Bool {
  // Nothing more counts as given, but what was sent and has been found in their folder.
  counts_arrivals = every number: Int {
    @has_given(judge, number)
      == (was.has_given(judge, number) or (was.is_sending(judge, number) and arrived.has(number)))
  }

  // What they already have can't pad out a batch, except in finishing the one that it came in.
  is_new = every number: Int {
    not (@is_sending(judge, number) and @has_given(judge, number))
  }

  is_retry = every number: Int {
    if @is_sending(judge, number) { was.is_sending(judge, number) }
  }

  counts_arrivals
    and (is_new or is_retry)
    and is_full_or_empty(@sending.get(judge)?.size else 0, smallest_batch)
}

pub spec fn Ledger.is_same_for(self, judge: Str, was: Ledger) -> Bool {
  identical(@given.get(judge), was.given.get(judge))
    and identical(@sending.get(judge), was.sending.get(judge))
}

// Chooses the judge's batch from `numbers`. A judge's conflicts can leave too little of a full
// batch, and so can withdrawals after a delivery has failed. That waits for the next one.
//
// `arrived` has the copies that an unconfirmed delivery left in the judge's folder.
pub fn Ledger.hand_out(
  edit self,
  judge: Str,
  numbers: Set<Int>,
  arrived: Set<Int>,
  smallest_batch: Int,
) {
  claim @follows_batch_rule(old self, judge, arrived, smallest_batch)
  claim if smallest_batch <= 1 {
    every number in numbers { @has_given(judge, number) or @is_sending(judge, number) }
  }

  claim every number: Int {
    if @is_sending(judge, number) { numbers.has(number) }
  }

  claim every other: Text { other == judge or @is_same_for(other, old self) }
  claim identical(@numbers, old @numbers)

  unconfirmed = @batch_for(judge)
  @given.get_or_insert(judge, Set()).add_all(unconfirmed.intersection(arrived))

  unseen = numbers.difference(@given[judge])
  batch = if unseen.size >= smallest_batch { unseen } else { unconfirmed.intersection(numbers) }
  if batch.size >= smallest_batch {
    @sending[judge] = batch
  } else {
    _ = @sending.swap_remove(judge)
  }
}

// Records that the judge's batch has been delivered, and returns whether there was one.
pub fn Ledger.confirm(edit self, judge: Str) -> Bool {
  claim every number: Int {
    @has_given(judge, number)
      == ((old self).has_given(judge, number) or (old self).is_sending(judge, number))
  }

  claim every number: Int { not @is_sending(judge, number) }
  claim every other: Text { other == judge or @is_same_for(other, old self) }

  batch = @sending.swap_remove(judge) else return false
  @given.get_or_insert(judge, Set()).add_all(batch)
  true
}

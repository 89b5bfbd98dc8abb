// Who waits for what in a `run --wait`, and who goes on next.
import sorted { SortedSet }
import ./batches { Batches }

// Waits are numbered in the order in which they began.
type Number = Size

// A worker that has given way waits for the end of another's batch, and holds no key meanwhile.
pub type Awaited = key(Text) | batch(of: Text)

pub data Wait { worker: Text, awaited: Awaited }

// Only the first in a key's line can be the next to go on. That wait is either a candidate or
// blocked, so a key that comes free costs the same however many wait for it.
pub type Waits {
  by_number: Map<Number, Wait> = Map(),
  numbers: Map<Text, Number> = Map(),               // by worker
  lines: Map<Text, Deque<Number>> = Map(),          // by key
  candidates: SortedSet<Number> = SortedSet.new(),  // the waits that may be over
  blocked: Map<Text, Set<Number>> = Map(),          // by the worker that holds their keys
  giving_way: Map<Text, List<Number>> = Map(),      // by the worker whose batch they wait for
  shortcuts: Map<Number, Number> = Map(),           // see `further_in_chain`
  next_number: Number = 0,
}

pub fn Waits.new() -> Waits { Waits {} }

pub fn Waits.is_empty(self) -> Bool { @numbers.is_empty() }

pub fn Waits.is_waiting(self, worker: Str) -> Bool { @numbers.has(worker) }

pub fn Waits.add(edit self, take wait: Wait) {
  require not @is_waiting(wait.worker)

  number = @next_number
  @next_number += 1
  match wait.awaited {
    :key(key) => {
      edit line = @lines.get_or_insert(key, Deque())
      if line.is_empty() { _ = @candidates.add(number) }
      line.push_back(number)
    }
    :batch(holder) => @giving_way.get_or_insert(holder, []).push(number)
  }

  @numbers[wait.worker] = number
  @by_number[number] = wait
}

// Call this when a batch has committed, aborted or been rolled back as left open.
pub fn Waits.end_batch(edit self, holder: Str) {
  @free_keys(holder)
  for number in @giving_way.swap_remove(holder) else [] { _ = @candidates.add(number) }
}

// Call this when a batch has given way, which frees its keys but doesn't count as its end.
pub fn Waits.free_keys(edit self, holder: Str) {
  for number in @blocked.swap_remove(holder) else Set() { _ = @candidates.add(number) }
}

// Call this when a change has been taken back, which may have freed its key.
pub fn Waits.recheck_key(edit self, holder: Str, key: Str) {
  number = @lines.get(key)?.first() else return
  if edit @blocked.get(holder) is some(numbers) { numbers.swap_remove(number) }
  _ = @candidates.add(number)
}

// Ends and returns the earliest wait whose worker is ready.
pub fn Waits.pop_ready(edit self, batches: Batches) -> Wait? {
  claim if result is some(wait) {
    not @is_waiting(wait.worker)
      and if wait.awaited is :key(key) { batches.rival(wait.worker, key) is none }
  }

  while @candidates.pop_first() is some(number) {
    holder = @by_number[number].key_holder(batches) else return @remove(number)
    @blocked.get_or_insert(holder, Set()).add(number)
  }

  none
}

fn Waits.remove(edit self, number: Number) -> Wait {
  wait = @by_number.swap_remove(number) else panic("a candidate is still waiting")
  @numbers.swap_remove(wait.worker)
  @shortcuts.swap_remove(number)
  if wait.awaited is :key(key) {
    edit line = @lines[key]
    line.pop_front()
    if line.first() is some(next) { _ = @candidates.add(next) } else { @lines.swap_remove(key) }
  }

  wait
}

fn Wait.key_holder(self, batches: Batches) -> Str? {
  from batches

  if @awaited is :key(key) { batches.rival(@worker, key) } else { none }
}

// Whether the holder waits for a key that the asker holds, directly or through other workers.
pub fn Waits.would_close_circle(edit self, batches: Batches, asker: Str, holder: Str) -> Bool {
  var number = @numbers.get(holder) else return false
  while @further_in_chain(batches, number) is some(next) {
    // Each walk about halves the next one, or building a long chain would take quadratic time.
    if @further_in_chain(batches, next) is some(beyond) { @shortcuts[number] = beyond }
    number = next
  }

  @by_number[number].key_holder(batches) == asker
}

// Returns a wait that this one is stuck behind. A waiting worker keeps its keys, so a chain comes
// apart only from its far end, and a shortcut is good for as long as the wait that it leads to.
fn Waits.further_in_chain(self, batches: Batches, number: Number) -> Number? {
  if @shortcuts.get(number) is some(far) and @by_number.has(far) { return far }
  @numbers.get(try @by_number[number].key_holder(batches))
}

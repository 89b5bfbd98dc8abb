// One worker's steps that have come up in a `run --wait`, and how far it has got with them.
import ./script { Request }

// The steps before `settled` are never taken again. From there to `taken` are those of the open
// batch, if there is one. The rest are set aside.
pub type Backlog { steps: List<Request> = [], settled: Size = 0, taken: Size = 0 }
  claim @settled <= @taken <= @steps.size

  // What can be taken again starts with a `begin`, and has no commit or abort that was taken.
  claim @settled == @taken or @steps.get(@settled) is some(:begin)
  claim every at in @settled..@taken { @steps.get(at) is not some(:commit | :abort) }
  claim every method { @settled >= old @settled }

pub fn Backlog.new() -> Backlog { Backlog {} }

pub fn Backlog.add(edit self, request: Request) {
  from request
  claim @steps == old @steps + [request] and @taken == old @taken and @settled == old @settled

  @steps.push(request)
}

pub fn Backlog.next(self) -> Request? { @steps.get(@taken) }

// Moves past the next step, which has been served or refused.
pub fn Backlog.advance(edit self) {
  claim @steps == old @steps and @taken == old @taken + 1

  // A batch's steps can all be taken again until its commit or abort.
  spec step = old @steps[old @taken]
  claim if step is :begin or (old @settled < old @taken and step is not :commit | :abort) {
    @settled == old @settled
  }

  is_batch_open = match @steps[@taken] {
    :begin => true
    :commit | :abort => false
    :put(_, _) | :delete(_) | :get(_) | :take_back => @settled < @taken
  }

  @taken += 1
  if not is_batch_open { @settled = @taken }
}

// Sets the open batch's steps aside again, from its `begin`.
pub fn Backlog.rewind(edit self) {
  claim @steps == old @steps and @taken == old @settled

  @taken = @settled
}

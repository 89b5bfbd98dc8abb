// One worker's steps that have come up in a `run --wait`, and how far it has got with them.
import ./script { Request }

// The steps before `settled` are never taken again. From there to `taken` are those of the open
// batch, if there is one. The rest are set aside.
pub type Backlog { steps: List<Request> = [], settled: Size = 0, taken: Size = 0 }

pub fn Backlog.new() -> Backlog { Backlog {} }

pub fn Backlog.add(edit self, request: Request) {
  from request

  @steps.push(request)
}

pub fn Backlog.next(self) -> Request? { @steps.get(@taken) }

// Moves past the next step, which has been served or refused.
pub fn Backlog.advance(edit self) {
  is_batch_open = match @steps[@taken] {
    :begin => true
    :commit | :abort => false
    :put(_, _) | :delete(_) | :get(_) => @settled < @taken
  }

  @taken += 1
  if not is_batch_open { @settled = @taken }
}

// Sets the open batch's steps aside again, from its `begin`.
pub fn Backlog.rewind(edit self) { @taken = @settled }

// One worker's steps that have come up in a `run --wait`, and how far it has got with them.
import ./script { Request }

// The steps from `taken` on are set aside.
pub type Backlog { steps: List<Request> = [], taken: Size = 0 }

pub fn Backlog.new() -> Backlog { Backlog {} }

pub fn Backlog.add(edit self, request: Request) {
  from request

  @steps.push(request)
}

pub fn Backlog.next(self) -> Request? { @steps.get(@taken) }

// Moves past the next step, which has been served or refused.
pub fn Backlog.advance(edit self) { @taken += 1 }

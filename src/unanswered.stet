// Each open batch's puts and deletes that no `undo` has answered yet. Refused ones count too, so
// that the script alone says which step an `undo` answers.
import ./script { Request }

pub type Outcome = served | refused

pub type Unanswered { by_worker: Map<Text, List<Outcome>> = Map() }

pub fn Unanswered.new() -> Unanswered { Unanswered {} }

// Returns the outcome of the step that an `undo` would answer now.
pub fn Unanswered.newest(self, worker: Str) -> Outcome? { @by_worker.get(worker)?.last() }

// Call this for each step that has been served or refused, and not for one that has to wait.
pub fn Unanswered.note(edit self, worker: Str, request: Request, outcome: Outcome) {
  match request {
    // A batch that's tried again starts afresh here too.
    :begin => if outcome is :served { @by_worker[worker] = [] }
    :put(_, _) | :delete(_) => if edit @by_worker.get(worker) is some(steps) { steps.push(outcome) }
    :take_back => if edit @by_worker.get(worker) is some(steps) { _ = steps.pop() }
    :commit | :abort => _ = @by_worker.swap_remove(worker)
    :get(_) => {}
  }
}

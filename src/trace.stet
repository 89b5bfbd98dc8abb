// The engine reports each choice that it makes as an event, and this module puts them in words.
import ./batches { Change }
import ./history { Logged, Lsn }
import ./page { PageId }
import ./record { Action }
import ./undo { Obstacle }

pub type Event =
  | action(Lsn, Action)
  | rollback(worker: Text, left: Size, already_undone: Size)
  | undo_in_place(worker: Text, Change)
  | undo_blocked(worker: Text, Change, Obstacle)
  | undo_by_search(worker: Text, Change, found: PageId)
  | recovery(checkpoint: Lsn, records: Size)
  | torn_log(size: Size)
  | redo(Logged)
  | uncommitted(worker: Text)
  | recovered

pub port Trace {
  note(event: Event)
}

pub fn Event.explanation(self) -> Text {
  match self {
    :action(lsn, action) => "{action.description()} (finished action, record {lsn})"
    :rollback(worker, left, 0) => "roll back {worker}: {changes(left)} to undo"
    :rollback(worker, left, undone) =>
      "roll back {worker}: {changes(left)} to undo, after {undone} undone before the crash"
    :undo_in_place(worker, change) =>
      "undo {worker} {change.key}: {outcome(change)} its original page {change.page}, "
        + "where the key still belongs and the change fits"
    :undo_blocked(worker, change, obstacle) =>
      "undo {worker} {change.key}: original page {change.page} {reason(obstacle)}, "
        + "so search from the root"
    :undo_by_search(worker, change, found) =>
      "undo {worker} {change.key}: {outcome(change)} page {found}, found by search"
    :recovery(checkpoint, records) => "recovery: {records.with_noun("record", "records")} to redo "
      + "after the checkpoint at record {checkpoint}"
    :torn_log(size) =>
      "recovery: the log ends in an unfinished write of {size.with_noun("byte", "bytes")}, "
        + "so drop that"
    :redo(logged) => "redo {logged.lsn}: {logged.record.description()}"
    :uncommitted(worker) => "recovery: {worker} has no commit record, so roll it back"
    :recovered => "recovery: done"
  }
}

fn changes(count: Int) -> Text { count.with_noun("change", "changes") }

fn outcome(change: Change) -> Str {
  if change.before is none { "removed from" } else { "restored on" }
}

fn reason(obstacle: Obstacle) -> Text {
  match obstacle {
    :freed => "was freed by a merge"
    :not_a_leaf => "is no longer a leaf"
    :key_moved(range) => "now covers {range}"
    :no_room => "has no room for the old value"
  }
}

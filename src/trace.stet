// The engine reports each choice that it makes as an event, and this module puts them in words.
import ./record { Action }
import ./wal { Lsn }

pub type Event = | action(Lsn, Action)

pub port Trace {
  note(event: Event)
}

pub fn Event.explanation(self) -> Text {
  match self {
    :action(lsn, action) => "{action.description()} (finished action, record {lsn})"
  }
}

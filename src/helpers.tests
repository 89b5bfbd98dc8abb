// Helpers for the tests that call modules directly. commands.tests has those for running main.
import io
import ./trace { Event, Trace }

// The working folder, for tests of the modules below the engine.
pub fn here() -> io.Folder { io.Folder.open_to_edit(".") }

pub shared type Transcript { pub lines: List<Text> = [] }

pub Transcript is Trace {
  fn note(edit self, event: Event) { @lines.push(event.explanation()) }
}

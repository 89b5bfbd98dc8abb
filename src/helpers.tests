// What the tests of several modules share.
import ./trace { Event, Trace }

pub shared type Transcript { pub lines: List<Text> = [] }

pub Transcript is Trace {
  fn note(edit self, event: Event) { @lines.push(event.explanation()) }
}

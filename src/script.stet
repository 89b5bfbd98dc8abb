// The language of scripts, and how several are interleaved. README.md describes each step.
import random

// Scripts spell `take_back` as `undo`. In the code, to undo is to reverse one change, which a
// rollback does too.
pub type Request =
  | begin
  | put(key: Str, value: Str)
  | delete(key: Str)
  | get(key: Str)
  | take_back
  | commit
  | abort

pub fn Request.key(self) -> Str? {
  match self {
    :put(key, _) | :delete(key) | :get(key) => key
    :begin | :take_back | :commit | :abort => none
  }
}

// A step for the engine itself, which belongs to no worker.
pub type Directive = flush | checkpoint | compact | crash

pub type Step = request(worker: Str, Request) | directive(Directive)

pub data Script { name: Text, text: Text }

pub type Problem = not_a_step | not_utf8 | nul_byte | shared_worker(other_script: Text)
pub data Invalid { script: Text, line_number: Int, problem: Problem }

pub fn Invalid.message(self) -> Text {
  reason: Text = match @problem {
    :not_a_step => "expected WORKER begin|put KEY VALUE|delete KEY|get KEY|undo|commit|abort, "
      + "or flush|checkpoint|compact|crash"
    :not_utf8 => "the line isn't UTF-8"
    :nul_byte => "a script can't contain a NUL byte"
    :shared_worker(other) => "this worker is already in {other}"
  }

  "{@script}:{@line_number}: {reason}"
}

pub fn Script.of(name: Str, contents: [u8]) -> Script {
  if contents.utf8() is some(text) { return Script { name, text } }
  at = contents.split('\n').list().find_where(line => line.utf8() is none)
    else panic("invalid text has an invalid line")
  fail Invalid { script: name, line_number: at + 1, problem: :not_utf8 }
}

// Returns the steps of all the scripts, in the order in which to run them. The scripts take turns a
// step at a time, unless there's a seed to choose among them.
pub fn schedule(scripts: [Script], seed: Int?) -> List<Step> {
  parsed = parse_all(scripts)
  var turns = take_turns(parsed.map(steps => steps.size))
  if seed is some(number) {
    var rng = random.new(number)
    rng.shuffle(edit turns)
  }

  var taken = List.filled(parsed.size, 0), ordered = List<Step>()
  for index in turns {
    ordered.push(parsed[index][taken[index]])
    taken[index] += 1
  }

  ordered
}

// Returns whose turn each step is, when scripts of these sizes take one each until they run out.
// A script leaves the line once it has ended, so that it costs the longer ones nothing.
fn take_turns(sizes: [Size]) -> List<Size> {
  var line = Deque<(Size, Size)>(), turns = List<Size>()
  for index, size in sizes {
    if size > 0 { line.push_back((index, size)) }
  }

  while line.pop_front() is some((index, left)) {
    turns.push(index)
    if left > 1 { line.push_back((index, left - 1)) }
  }

  turns
}

// A worker may appear in only one script, or one script's abort could undo another's entries.
fn parse_all(scripts: [Script]) -> List<List<Step>> {
  var parsed = List<List<Step>>(), homes = Map<Text, Int>()
  for index, script in scripts {
    var steps = List<Step>()
    for at, line in script.text.lines() {
      {
        step = parse_line(line) else continue
        if step is :request(worker, _) {
          home = homes.get_or_insert(worker, index)
          if home != index { fail Problem.shared_worker(scripts[home].name) }
        }

        steps.push(step)
      } catch problem {
        fail Invalid { script: script.name, line_number: at + 1, problem }
      }
    }

    parsed.push(steps)
  }

  parsed
}

// Returns none for a blank line or a comment.
fn parse_line(line: Str) -> Step? {
  // Without NUL bytes, no value can pass for a frame's header in a torn log.
  if line.has(0) { fail Problem.nul_byte }
  (first, rest) = first_word(line)
  if first.is_empty() or first.starts_with("#") { return none }
  if rest.is_empty() {
    return Step.directive(Directive.from_name(first) else fail Problem.not_a_step)
  }

  Step.request(first, parse_request(rest) else fail Problem.not_a_step)
}

fn parse_request(text: Str) -> Request? {
  (verb, operands) = first_word(text)
  if operands.is_empty() {
    return match verb {
      "begin" => :begin
      "undo" => :take_back
      "commit" => :commit
      "abort" => :abort
      else => none
    }
  }

  (key, value) = first_word(operands)
  match verb {
    "put" => :put(key, value)
    "delete" if value.is_empty() => :delete(key)
    "get" if value.is_empty() => :get(key)
    else => none
  }
}

// Returns the first word and the rest, both trimmed.
fn first_word(text: Str) -> (Str, Str) {
  trimmed = text.trim()
  word = trimmed.words().first() else ""
  (word, trimmed[word.size..].trim())
}

// Runs of random scripts, with and without `--wait`, compared with a slow model that has no pages,
// no log and no lines of waiters.
import random { Rng }
import system { FakeDisk, FakeStdout, Stdout }
import ./engine { scan_entries }
import ./helpers { Transcript }
import ./node { KeyRange }
import ./opening
import ./page { Layout }
import ./pager { Crashed, RecordCount }
import ./runner
import ./scheduler
import ./script { Script }
import ./sizing { Sizing }
import ./trace { Trace }

with Trace = Transcript {}, Fs, Disk, FileInfo, FileControl = FakeDisk.new()
with Stdout, Console = FakeStdout.new()

type Verb = begin | put | delete | get | undo | commit | abort
data Line { worker: Text, verb: Verb, key: Text = "", value: Text = "" }

// A batch's changes are kept aside, in order, until it commits. Each has its line's position.
data Attempt { lines: List<Line> = [], changes: List<(Text, Text?, Int)> = [] }

// Returns the positions of the puts and deletes that no undo has answered, in one batch's lines.
// That depends only on how they're written.
fn unanswered(lines: [Line]) -> List<Int> {
  var positions = List<Int>()
  for at, line in lines {
    if line.verb is :put | :delete { positions.push(at) }
    if line.verb is :undo { _ = positions.pop() }
  }

  positions
}

// The limit for a key and its value, on these tests' pages.
const max_entry_size = 74

fn Line.is_too_large(self) -> Bool { @key.size + @value.size > max_entry_size }

type Until = free(key: Text) | ended(holder: Text) | now
data Waiter { worker: Text, until: Until }

type Model {
  can_wait: Bool,
  open: Map<Text, Attempt> = Map(),
  set_aside: List<Line> = [],
  waiters: List<Waiter> = [],               // in the order in which their waits began
  states: List<Map<Text, Text>> = [Map()],  // the entries at first, and after each commit
  output: List<Text> = [],
}

fn Model.of(lines: [Line], can_wait: Bool = true) -> Model {
  var model = Model { can_wait }
  for line in lines {
    model.set_aside.push(line)
    model.work(line.worker)
    model.let_ready_go_on()
  }

  while model.open.keys().filter(worker => model.until(worker) is none).min() is some(worker) {
    model.end(worker, "rolled back, since the batch was left open")
    model.let_ready_go_on()
  }

  expect model.open.is_empty() and model.waiters.is_empty() and model.set_aside.is_empty()
  model
}

fn Model.committed(self) -> Map<Text, Text> { @states[@states.size - 1] }

fn Model.holder(self, key: Str) -> Text? {
  @open.keys().first_where(worker => @open[worker].changes.any(change => change.0 == key))
}

// Returns the other worker that holds the key, if the line needs one.
fn Model.rival(self, line: Line) -> Text? {
  is_change = line.verb is :put | :delete and @open.has(line.worker) and not line.is_too_large()
  holder = try @holder(line.key)
  if (is_change or line.verb is :get) and holder != line.worker { holder } else { none }
}

fn Model.until(self, worker: Str) -> Until? {
  @waiters.first_where(waiter => waiter.worker == worker)?.until
}

fn Model.is_ready(self, waiter: Waiter) -> Bool {
  if waiter.until is :free(key) { @holder(key) is none } else { waiter.until is :now }
}

fn Model.let_ready_go_on(edit self) {
  while @waiters.find_where(waiter => @is_ready(waiter)) is some(at) {
    waiter = @waiters.remove(at)
    @output.push("{waiter.worker} {if waiter.until is :now { "tries again" } else { "goes on" }}")
    @work(waiter.worker)
  }
}

fn Model.work(edit self, worker: Str) {
  while @until(worker) is none
      and @set_aside.find_where(line => line.worker == worker) is some(at) {
    line = @set_aside[at]
    if @can_wait and @rival(line) is some(holder) {
      @meet_holder(worker, line.key, holder)
    } else {
      @serve(@set_aside.remove(at))
    }
  }
}

fn Model.leads_to(self, worker: Str, asker: Str) -> Bool {
  if worker == asker { return true }
  @until(worker) is some(:free(key)) and @holder(key) is some(next) and @leads_to(next, asker)
}

fn Model.meet_holder(edit self, worker: Str, key: Str, holder: Str) {
  if @leads_to(holder, worker) {
    @set_aside = @open[worker].lines + @set_aside
    @open.swap_remove(worker)
    @output.push("{worker} rolled back, to give way to {holder} on {key}")
    @waiters.push(Waiter { worker, until: :ended(holder) })
  } else {
    @output.push("{worker} waits for {key}: {holder} holds the key")
    @waiters.push(Waiter { worker, until: :free(key) })
  }
}

fn Model.serve(edit self, line: Line) {
  (worker, key) = (line.worker, line.key)
  is_open = @open.has(worker)
  var entries = @committed()
  if is_open {
    @open[worker].lines.push(line)
    for (changed, value, _) in @open[worker].changes {
      if value is some(text) { entries[changed] = text } else { entries.swap_remove(changed) }
    }
  }

  if @rival(line) is some(holder) { return @refuse(line, "{holder} holds the key") }
  at = (@open.get(worker)?.lines.size else 0) - 1
  match line.verb {
    :get if entries.has(key) => @output.push("{worker} reads {key}: {entries[key]}")
    :get => @output.push("{worker} finds no {key}")
    :begin if is_open => @refuse(line, "a batch is already open")
    :begin => @open[worker] = Attempt { lines: [line] }
    _ if not is_open => @refuse(line, "no batch is open")
    :put if line.is_too_large() =>
      @refuse(line, "a key and its value can have at most {max_entry_size} bytes")
    :put => @open[worker].changes.push((key, some(line.value), at))
    :delete if entries.has(key) => @open[worker].changes.push((key, none, at))
    :delete => @refuse(line, "there's no such key")
    :undo => match unanswered(@open[worker].lines[..at]).last() {
      some(answered) => @take_back(line, answered)
      none => @refuse(line, "there's nothing to take back")
    }
    :abort => @end(worker, "rolled back")
    :commit => {
      @states.push(entries)
      @end(worker, "committed")
    }
  }
}

fn Model.take_back(edit self, undo: Line, answered: Int) {
  at = @open[undo.worker].changes.find_where(change => change.2 == answered)
    else return @refuse(undo, "that step was refused")
  (key, _, _) = @open[undo.worker].changes.remove(at)
  @output.push("{undo.worker} took back {key}")
}

fn Model.refuse(edit self, line: Line, reason: Str) {
  @output.push("{line.worker} can't {"{line.verb.name} {line.key}".trim()}: {reason}")
}

fn Model.end(edit self, worker: Str, how: Str) {
  @open.swap_remove(worker)
  @output.push("{worker} {how}")
  for edit waiter in @waiters {
    if waiter.until is :ended(holder) and holder == worker { waiter.until = :now }
  }
}

// Few keys make crowds and short circles. As many keys as workers make long chains.
fn random_lines(edit rng: Rng) -> List<Line> {
  workers = 2 + rng.below(15)
  keys = 1 + rng.below(2 * workers)
  choices = 24 + [0, 4, 12][rng.below(3)]  // Scripts have no undos, a few or many.
  var lines = List<Line>(), begun = Set<Text>()
  for number in 0..rng.below(20 * workers) {
    (worker, key) = ("w{rng.below(workers)}", "k{rng.below(keys)}")
    var line = match if begun.has(worker) or rng.below(8) == 0 { rng.below(choices) } else { 0 } {
      0 => Line { worker, verb: :begin }
      1..=3 => Line { worker, verb: :commit }
      4 => Line { worker, verb: :abort }
      5..=7 => Line { worker, verb: :get, key }
      8..=10 => Line { worker, verb: :delete, key }
      11..=23 => Line { worker, verb: :put, key, value: "{number}{"-".repeat(rng.below(60))}" }
      else => Line { worker, verb: :undo }
    }

    if line.verb is :put and rng.below(20) == 0 { line.value.add("-".repeat(max_entry_size)) }
    if line.verb is :begin { begun.add(worker) }
    if line.verb is :commit | :abort { begun.swap_remove(worker) }
    lines.push(line)
  }

  lines
}

// Runs the lines on a new tree, with directives among them. Returns the number of refusals.
fn run_lines(
  lines: [Line],
  edit rng: Rng,
  can_wait: Bool = true,
  crash_after: RecordCount? = none,
) -> Int {
  var text = ""
  for line in lines {
    text.add("{line.worker} {line.verb.name} {line.key} {line.value}\n")
    if rng.below(20) == 0 {
      text.add(["flush\n", "checkpoint\n", "compact\n"][rng.below(3)])
    }
  }

  scripts = [Script { name: "random", text }]
  steps = script.schedule(scripts, none)
  opening.create("db", Layout { page_size: 256 })
  folder = opening.open_folder("db")
  var store = opening.open_to_write(folder, Sizing { cache: :fixed(2 + rng.below(8)) }, crash_after)
  if can_wait { scheduler.run(edit store, steps) } else { runner.run(edit store, steps) }
}

fn printed_lines() -> List<Text> { Stdout.out.utf8_lossy().lines().map(line => copy line) }

fn stored_entries() -> Map<Text, Text> {
  folder = opening.open_folder("db")
  var store = opening.open_to_write(folder), entries = Map<Text, Text>()
  scan_entries(edit store, KeyRange {}, (key, value) => { entries[key] = value })
  entries
}

// Returns the model, once the run has agreed with it.
fn compare_with_model(lines: [Line], edit rng: Rng, can_wait: Bool = true) -> Model {
  model = Model.of(lines, can_wait)
  refused = run_lines(lines, edit rng, can_wait)
  expect printed_lines() == model.output
  expect refused == model.output.count(line => line.contains("can't"))
  expect stored_entries() == model.committed()
  model
}

test "a run prints and stores what the model does" (seed: Int) {
  set_time_limit(120s)
  var rng = random.new(seed)
  _ = compare_with_model(random_lines(edit rng), edit rng)
}

test "a run that can't wait prints and stores what the model does" (seed: Int) {
  set_time_limit(120s)
  var rng = random.new(seed)
  _ = compare_with_model(random_lines(edit rng), edit rng, can_wait: false)
}

// This needs no model of a run. Nothing can refuse or overwrite a put to a key of its own, so the
// script alone says whether it's kept, whatever becomes of the steps on shared keys around it.
test "a committed batch keeps just the puts that no undo answers" (seed: Int, can_wait: Bool) {
  set_time_limit(120s)
  var rng = random.new(seed), lines = random_lines(edit rng)
  for at, edit line in lines {
    if line.verb is :put and rng.below(2) == 0 { line = Line { ..line, key: "own{at}", value: "" } }
  }

  var batches = Map<Text, List<Line>>(), kept = Set<Text>()
  for line in lines {
    if line.verb is :begin or batches.has(line.worker) {
      batches.get_or_insert(line.worker, []).push(line)
    }

    if line.verb is :commit | :abort
        and batches.swap_remove(line.worker) is some(batch)
        and line.verb is :commit {
      kept.extend(unanswered(batch).map(at => batch[at].key))
    }
  }

  _ = run_lines(lines, edit rng, can_wait)
  kept.retain(key => key.starts_with("own"))
  expect Set.of(stored_entries().keys().filter(key => key.starts_with("own"))) == kept
}

test "a long run meets every kind of line, and agrees with the model" {
  var rng = random.new(1), lines = List<Line>()
  for _ in 0..10 { lines.append(random_lines(edit rng)) }
  model = compare_with_model(lines, edit rng)
  kinds = [
    "waits for",
    "goes on",
    "give way",
    "tries again",
    "left open",
    "no such key",
    "took back",
    "nothing to take back",
    "that step was refused",
    "can have at most",
  ]
  for words in kinds { expect model.output.any(line => line.contains(words)) }
}

test "a crash after any record leaves the commits that the model had made by then" (seed: Int) {
  set_time_limit(120s)
  var rng = random.new(seed)
  lines = random_lines(edit rng)
  model = Model.of(lines)
  crash_after = 1 + rng.below(lines.size + 1)
  _ = run_lines(lines, edit rng, crash_after: crash_after) catch Crashed(_) {}

  output = printed_lines()
  expect output == model.output.first_items(output.size)

  // The crash may have come between a commit's record and its line.
  commits = output.count(line => line.ends_with("committed"))
  is_in_doubt = model.output.get(output.size) is some(next) and next.ends_with("committed")
  entries = stored_entries()
  expect entries == model.states[commits] or (is_in_doubt and entries == model.states[commits + 1])
}

// Random lines seldom make a chain so long that its shortcuts are taken after it has come apart.
test "chains that grow, come apart and close agree with the model" (seed: Int) {
  set_time_limit(120s)
  var rng = random.new(seed), lines = List<Line>()
  for number in 0..16 {
    lines.push(Line { worker: "w{number}", verb: :begin })
    lines.push(Line { worker: "w{number}", verb: :put, key: "k{number}", value: "own" })
  }

  for number in 1..16 {
    lines.push(Line { worker: "w{number}", verb: :get, key: "k{number - 1}" })
  }

  for number in 0..16 {
    worker = "w{number}"
    lines.push(Line { worker: "reader{number}", verb: :get, key: "k{rng.below(16)}" })
    for _ in 0..rng.below(3) {
      lines.push(Line { worker, verb: :get, key: "k{rng.below(16)}" })
    }

    lines.push(Line { worker, verb: :commit })
  }

  _ = compare_with_model(lines, edit rng)
}

// Long random interleavings, with crashes and disk faults, compared with a model that has no pages
// and no log.
import io
import random { Rng }
import system { FakeDisk }
import ./engine { Engine, Refusal, Settings }
import ./helpers { Transcript }
import ./node { KeyRange }
import ./page { Layout }
import ./pager { Crashed }
import ./trace { Trace }

with Trace = Transcript {}, Fs, Disk, FileInfo, FileControl = FakeDisk.new()

// A batch's changes are kept aside until it commits.
type Model { committed: Map<Text, Text> = Map(), pending: Map<Text, Map<Text, Text?>> = Map() }

fn Model.set(edit self, worker: Str, key: Str, value: Text?) -> Refusal? {
  for other, changes in @pending {
    if other != worker and changes.has(key) { return :held_by(other) }
  }

  edit mine = @pending[worker]
  exists = if mine.has(key) { mine[key] is not none } else { @committed.has(key) }
  if value is none and not exists { return :no_such_key }
  mine[key] = value
  none
}

fn Model.after_commit(self, worker: Str) -> Map<Text, Text> {
  var entries = @committed
  for key, value in @pending[worker] {
    if value is some(text) { entries[key] = text } else { _ = entries.swap_remove(key) }
  }

  entries
}

// `in_doubt` is the outcome of a commit that has been asked for, and not yet acknowledged.
type Trial { rng: Rng, model: Model = Model {}, in_doubt: Map<Text, Text>? = none, steps: Int = 0 }

fn Trial.new(seed: Int) -> Trial {
  engine.create("db", Layout { page_size: 256 })
  Trial { rng: random.new(seed) }
}

fn Trial.step(edit self, edit store: Engine) {
  @steps += 1
  worker = "worker{@rng.below(4)}"
  if not @model.pending.has(worker) {
    store.begin(worker)
    @model.pending[worker] = Map()
  }

  // The first worker's batches are long, so that plenty happens to their pages.
  match @rng.below(if worker == "worker0" { 100 } else { 16 }) {
    0 | 1 => @commit(edit store, worker)
    2 => @roll_back(edit store, worker)
    3 if @rng.below(4) == 0 => store.compact()
    else => @change_a_key(edit store, worker)
  }
}

fn Trial.change_a_key(edit self, edit store: Engine, worker: Str) {
  number = @rng.below(50)
  key = "{number}".pad_end(number % 17, '-')

  // Spells of growing and shrinking take turns, which splits and merges pages at every level.
  is_delete = @rng.below(10) < if @steps / 150 % 2 == 0 { 1 } else { 9 }
  value: Text? = if is_delete { none } else { "{@steps}".pad_end(@rng.below(59), '.') }
  var refusal: Refusal? = none
  store.set(worker, key, value) catch Refusal(reason) { refusal = reason }
  expect refusal == @model.set(worker, key, value)
}

fn Trial.commit(edit self, edit store: Engine, worker: Str) {
  @in_doubt = @model.after_commit(worker)
  store.commit(worker)
  @in_doubt = none
  @model.committed = @model.after_commit(worker)
  _ = @model.pending.swap_remove(worker)
}

fn Trial.roll_back(edit self, edit store: Engine, worker: Str) {
  before = leaf_starts(edit store)
  store.roll_back(worker)
  _ = @model.pending.swap_remove(worker)
  after = leaf_starts(edit store)
  expect after.has_all(before)
}

// Returns each leaf's number and low key, which only a merge can take away.
fn leaf_starts(edit store: Engine) -> Set<(Int, Text)> {
  var starts = Set<(Int, Text)>()
  _ = store.survey((position, found) => if found is :leaf(_) {
    starts.add((Int(position.id), position.range.low))
  })

  starts
}

// Checks that the tree is sound, and holds exactly the committed entries.
fn Trial.check_recovered(edit self, edit store: Engine) {
  var found = Map<Text, Text>()
  store.scan(KeyRange {}, (key, value) => { found[key] = value })
  expect found.keys().is_sorted()
  summary = store.survey((_, _) => {})
  expect summary.entries == found.size
  if @in_doubt.take() == found { @model.committed = found }
  expect found == @model.committed
  @model.pending = Map()
}

// Recovers, works for a while, and then drops the engine without warning.
fn Trial.session(edit self, settings: Settings, steps: Int) {
  var store = engine.open("db", settings)
  @check_recovered(edit store)
  for _ in 0..steps { @step(edit store) }
}

fn Trial.random_settings(edit self) -> Settings {
  Settings {
    cache_pages: [2, 8, 1000][@rng.below(3)],
    checkpoint_bytes: [500, 5000, 1 << 20][@rng.below(3)],
  }
}

test "a long run meets every kind of undo, and agrees with the model" {
  var trial = Trial.new(1)
  for _ in 0..8 { trial.session(Settings {}, 700) }
  trial.session(Settings {}, 0)
  for words in ["still belongs", "now covers", "no room", "was freed", "no longer a leaf"] {
    expect Trace.lines.any(line => line.contains(words))
  }
}

test "a crash after any record leaves the committed entries" (seed: Int) {
  set_time_limit(120s)
  var trial = Trial.new(seed)
  for round in 0..12 {
    // Every other crash comes early enough to interrupt the recovery from the one before.
    crash_after = 1 + trial.rng.below(if round % 2 == 0 { 150 } else { 10 })
    trial.session(Settings { ..trial.random_settings(), crash_after }, 150) catch Crashed(_) {}
  }

  trial.session(Settings {}, 0)
}

test "power cuts and failing writes lose no acknowledged commit" (seed: Int) {
  set_time_limit(120s)
  var trial = Trial.new(seed)
  Disk.garbles_torn_writes = true
  for _ in 0..12 {
    is_power_cut = trial.rng.below(2) == 0
    delay = trial.rng.below(80)
    if is_power_cut { Disk.power_loss_after = delay } else { Disk.failing_changes = [delay] }
    settings = trial.random_settings()
    trial.session(settings, 100) catch io.Error(_) {}
    if is_power_cut { Disk.restart(trial.rng.below(1000)) }
    Disk.power_loss_after = -1
    Disk.failing_changes = []
  }

  Disk.restart(trial.rng.below(1000))
  trial.session(Settings {}, 0)
}

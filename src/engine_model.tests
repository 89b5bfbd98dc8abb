// Long random interleavings of the engine's calls, with crashes and disk faults, compared with a
// model that has no pages and no log.
import io
import random { Rng }
import system { FakeDisk }
import ./damage { Damage }
import ./engine { Engine, Refusal, scan_entries, survey_pages }
import ./helpers { Transcript }
import ./node { KeyRange }
import ./opening
import ./page { Layout, PageSize }
import ./pager { Crashed, RecordCount }
import ./sizing { Sizing }
import ./trace { Trace }

with Trace = Transcript {}, Fs, Disk, FileInfo, FileControl = FakeDisk.new()

// A batch's changes are kept aside, in order, until it commits.
type Model { committed: Map<Text, Text> = Map(), pending: Map<Text, List<(Text, Text?)>> = Map() }

// What a worker is told when it reads a key.
type Reading = value(Text?) | refused(Refusal)

fn Model.get(self, worker: Str, key: Str) -> Reading {
  for owner, changes in @pending {
    (_, value) = changes.last_where(change => change.0 == key) else continue
    return if owner == worker { :value(value) } else { :refused(:held_by(owner)) }
  }

  :value(@committed.get(key))
}

fn Model.set(edit self, worker: Str, key: Str, value: Text?) -> Refusal? {
  match @get(worker, key) {
    :refused(refusal) => return refusal
    :value(none) if value is none => return :no_such_key
    :value(_) => @pending[worker].push((key, value))
  }

  none
}

// Returns the entries that there would be if these workers committed.
fn Model.after_commits(self, workers: [Text]) -> Map<Text, Text> {
  var entries = @committed
  for worker in workers {
    for (key, value) in @pending[worker] {
      if value is some(text) { entries[key] = text } else { _ = entries.swap_remove(key) }
    }
  }

  entries
}

// `in_doubt` is the outcome of a commit that has been asked for, and not yet acknowledged.
type Trial {
  rng: Rng,
  page_size: PageSize,
  model: Model = Model {},
  in_doubt: Map<Text, Text>? = none,
  steps: Int = 0,
}

fn Trial.new(seed: Int, page_size: PageSize = 256) -> Trial {
  pager.create(io.Folder.open_or_create("db"), Layout { page_size })
  Trial { rng: random.new(seed), page_size }
}

// Characters of one to four bytes. The last two would sort the other way around in UTF-16.
const key_prefixes: List<Text> = ["", "z", "é", "～", "😀"]

// There are 50 keys, and the longest are as long as a key can be.
fn Trial.random_key(edit self) -> Text {
  number = @rng.below(50)
  padded("{key_prefixes[number % 5]}{number}", number % 17 * @page_size / 256)
}

// The longest value just fits with the longest key. Large pages get many short values too.
fn Trial.random_value(edit self) -> Text {
  max_size = @page_size * 7 / 16 - 38 - @page_size / 16
  is_short = @page_size > 256 and @rng.below(2) == 0
  limit = if is_short { min(200, max_size) } else { max_size }
  padded("{@steps}ñ", @rng.below(limit + 1))
}

fn padded(text: Str, size: Int) -> Text { "{text}{"-".repeat(max(size - text.size, 0))}" }

fn Trial.step(edit self, edit store: Engine) {
  @steps += 1
  worker = "worker{@rng.below(4)}"
  if not @model.pending.has(worker) {
    store.begin(worker)
    @model.pending[worker] = []
  }

  // The first worker's batches are long, so that plenty happens to their pages.
  match @rng.below(if worker == "worker0" { 100 } else { 16 }) {
    0 | 1 => @commit(edit store, worker)
    2 => @roll_back(edit store, worker)
    3 if @rng.below(4) == 0 => store.compact()
    else => @change_a_key(edit store, worker)
  }

  // Undos come on top of the other steps, and sometimes several in a row.
  while @rng.below(7) == 0 { @take_back(edit store, worker) }

  // Any worker may read, whether or not it has a batch open.
  @check_reading(edit store, "worker{@rng.below(5)}", @random_key())
}

fn Trial.check_reading(self, edit store: Engine, worker: Str, key: Str) {
  reading = Reading.value(store.get(worker, key)) catch Refusal(reason) { Reading.refused(reason) }
  expect reading == @model.get(worker, key)
}

fn Trial.change_a_key(edit self, edit store: Engine, worker: Str) {
  key = @random_key()

  // Spells of growing and shrinking take turns, which splits and merges pages at every level.
  is_delete = @rng.below(10) < if @steps / 150 % 2 == 0 { 1 } else { 9 }
  value: Text? = if is_delete { none } else { @random_value() }
  var refusal: Refusal? = none
  store.set(worker, key, value) catch Refusal(reason) { refusal = reason }
  expect refusal == @model.set(worker, key, value)
  @check_reading(edit store, worker, key)
}

fn Trial.take_back(edit self, edit store: Engine, worker: Str) {
  if not @model.pending.has(worker) {
    expect store.take_back(worker) fails Refusal.no_batch
  } else if @model.pending[worker].pop() is some((key, _)) {
    taken_back = store.take_back(worker)
    expect taken_back == key
    @check_reading(edit store, worker, key)
    @check_reading(edit store, "onlooker", key)
  } else {
    expect store.take_back(worker) fails Refusal.nothing_to_take_back
  }
}

fn Trial.commit(edit self, edit store: Engine, worker: Str) {
  @in_doubt = @model.after_commits([worker])
  store.commit(worker)
  @in_doubt = none
  @model.committed = @model.after_commits([worker])
  _ = @model.pending.swap_remove(worker)
}

fn Trial.roll_back(edit self, edit store: Engine, worker: Str) {
  before = @check_leaves(edit store)
  store.roll_back(worker)
  _ = @model.pending.swap_remove(worker)
  after = @check_leaves(edit store)
  expect after.has_all(before)
}

// Checks that the tree is sound, and holds the committed entries with every open batch's changes.
// Returns each leaf's number and low key, which only a merge can take away.
fn Trial.check_leaves(self, edit store: Engine) -> Set<(Int, Text)> {
  var starts = Set<(Int, Text)>(), entries = Map<Text, Text>()
  _ = survey_pages(edit store, (position, found) => if found is :leaf(leaf) {
    starts.add((Int(position.id), position.range.low))
    for entry in leaf.entries { entries[entry.key] = entry.value }
  })

  expect entries == @model.after_commits(@model.pending.keys())
  starts
}

// Checks that the tree is sound, and returns its entries.
fn entries_of(edit store: Engine) -> Map<Text, Text> {
  var found = Map<Text, Text>()
  scan_entries(edit store, KeyRange {}, (key, value) => { found[key] = value })
  expect found.keys().map(key => copy key.bytes).is_sorted()
  summary = survey_pages(edit store, (_, _) => {})
  expect summary.entries == found.size
  found
}

fn Trial.check_recovered(edit self, edit store: Engine) {
  found = entries_of(edit store)
  if @in_doubt.take() == found { @model.committed = found }
  expect found == @model.committed
  @model.pending = Map()
}

// Recovers, works for a while, and then drops the engine without warning.
fn Trial.session(edit self, sizing: Sizing, steps: Int, crash_after: RecordCount? = none) {
  folder = opening.open_folder("db")
  var store = opening.open_to_write(folder, sizing, crash_after)
  @check_recovered(edit store)
  for _ in 0..steps { @step(edit store) }
  _ = @check_leaves(edit store)
}

fn Trial.random_sizing(edit self) -> Sizing {
  Sizing {
    cache: :fixed([2, 8, 1000][@rng.below(3)]),
    checkpoint_bytes: [500, 5000, 1 << 20][@rng.below(3)],
    max_checkpoint_bytes: [500, 500, 1 << 20][@rng.below(3)],
  }
}

test "a long run meets every kind of undo, and agrees with the model" {
  var trial = Trial.new(1)
  for _ in 0..8 { trial.session(Sizing {}, 700) }
  trial.session(Sizing {}, 0)
  for words in ["still belongs", "now covers", "no room", "was freed", "no longer a leaf"] {
    expect Trace.lines.any(line => line.contains(words))
  }
}

fn Trial.run_with_crashes(edit self) {
  for round in 0..12 {
    // Every other crash comes early enough to interrupt the recovery from the one before.
    crash_after = 1 + @rng.below(if round % 2 == 0 { 150 } else { 10 })
    @session(@random_sizing(), 150, crash_after) catch Crashed(_) {}
  }

  @session(Sizing {}, 0)
}

fn Trial.run_with_disk_faults(edit self) {
  Disk.garbles_torn_writes = true
  for _ in 0..12 {
    is_power_cut = @rng.below(2) == 0
    delay = @rng.below(80)
    if is_power_cut { Disk.power_loss_after = delay } else { Disk.failing_changes = [delay] }
    @session(@random_sizing(), 100) catch io.Error(_) {}
    if is_power_cut { Disk.restart(@rng.below(1000)) }
    Disk.power_loss_after = -1
    Disk.failing_changes = []
  }

  Disk.restart(@rng.below(1000))
  @session(Sizing {}, 0)
}

test "a crash after any record leaves the committed entries" (seed: Int) {
  set_time_limit(120s)
  var trial = Trial.new(seed)
  trial.run_with_crashes()
}

test "power cuts and failing writes lose no acknowledged commit" (seed: Int) {
  set_time_limit(120s)
  var trial = Trial.new(seed)
  trial.run_with_disk_faults()
}

test "larger pages agree with the model too, through crashes and disk faults" {
  set_time_limit(120s)
  var trial = Trial.new(each(0..3), page_size: each(512, 1024, 4096, 16_384, 65_536))
  trial.run_with_crashes()
  trial.run_with_disk_faults()
  for words in ["split page", "merge page", "found by search"] {
    expect Trace.lines.any(line => line.contains(words))
  }
}

type LogLoss = flipped_bit | cut_short | older_copy

// Commits can be lost with the log's end, but only whole, and only the latest ones.
test "a log that has lost its end is reported, or else leaves an earlier commit's entries" (
  seed: Int,
  loss: LogLoss,
) {
  set_time_limit(120s)
  var trial = Trial.new(seed), logs = List<List<u8>>(), states = List<Map<Text, Text>>()
  trial.session(Sizing {}, 60)
  folder = opening.open_folder("db")
  var store = opening.open_to_write(folder, trial.random_sizing())
  trial.check_recovered(edit store)
  for _ in 0..=trial.rng.below(60) {
    logs.push(io.read("db/log"))
    states.push(trial.model.committed)
    trial.step(edit store)
  }

  states.push(trial.model.committed)
  crash(store)
  if trial.rng.below(2) == 0 { Disk.restart(trial.rng.below(1000)) }

  var log = io.read("db/log")
  match loss {
    :flipped_bit => log[log.size - 1 - trial.rng.below(20)] ^= 1
    :cut_short => log.truncate(log.size - 1 - trial.rng.below(log.size))
    :older_copy => log = logs[trial.rng.below(logs.size)]
  }

  io.save("db/log", log)
  after_restart = opening.open_folder("db")
  var recovered = opening.open_to_write(after_restart) catch Damage(_) { return }
  expect states.has(entries_of(edit recovered))
}

fn crash(take _store: Engine) {}

type StandIn = missing | cut_short | blank | older_copy | other_trees

// Works for a while, and crashes. Returns the page file as it was at an earlier crash.
fn Trial.crash_twice(edit self) -> List<u8> {
  @session(Sizing {}, 60)
  older_pages = io.read("db/pages")
  @session(@random_sizing(), @rng.below(30))
  older_pages
}

// Returns the page file of a tree that has had the same steps, but with other values.
fn pages_of_twin(seed: Int) -> List<u8> {
  var twin = Trial { ..Trial.new(seed), steps: 300 }
  _ = twin.crash_twice()
  pages = io.read("db/pages")
  io.remove_tree("db")
  pages
}

// The log has the only copy of the latest commits, so the wrong page file mustn't cost it them.
test "a stand-in for the page file gives the committed entries, or is refused and does no harm" (
  seed: Int,
  stand_in: StandIn,
) {
  set_time_limit(120s)
  other_pages = pages_of_twin(seed)
  var trial = Trial.new(seed)
  older_pages = trial.crash_twice()

  (log, pages) = (io.read("db/log"), io.read("db/pages"))
  match stand_in {
    :missing => io.remove("db/pages")
    :cut_short => io.save("db/pages", pages[..trial.rng.below(pages.size)])
    :blank => io.save("db/pages", List.filled(pages.size, u8(0)))
    :older_copy => io.save("db/pages", older_pages)
    :other_trees => io.save("db/pages", other_pages)
  }

  opening.recover("db") catch Damage(_) | io.Error { reason: :missing, .. } {
    expect io.read("db/log") == log
    io.save("db/pages", pages)
  }

  trial.session(Sizing {}, 0)
}

// Several commands at once on one tree. These tests run the real main on a simulated machine.
import sim
import tasks
import unix { Stderr }
import server/scenarios {
  CommandResult, HostProcess, becomes_true, main_host, run_command, start_command, wait, write_file,
}
import ./commands { init_tree, run_script, tree_files }
import ./main as pagetree

// Whether anybody is reading the output of the commands that `start_unread` starts.
shared port Pipes = PipeState { is_read, start_reading }

type PipeState { has_reader: Bool = false }

fn PipeState.is_read(self) -> Bool { @has_reader }
fn PipeState.start_reading(edit self) { @has_reader = true }

with Pipes = PipeState {}

// An output that has room for one line, and then blocks its command until it's read.
type FullPipe {}

FullPipe is Console {
  fn print(self, text: Str) {
    Console.print(text)
    _ = Stdout.flush()
    block_until_read()
  }

  fn line(self, _text: LogLine) { panic("pagetree prints with Console.print") }
}

FullPipe is Stderr {
  fn write(self, bytes: [u8]) -> Stderr.write {
    written = Stderr.write(bytes)
    block_until_read()
    written
  }
}

fn block_until_read() {
  while not Pipes.is_read() { sim.block_core(1s) }
}

// Which of a command's outputs nobody reads.
type Unread = stdout | both

fn unread_main(unread: Str) -> u8 {
  with Console = FullPipe {} {
    if Unread.from_name(unread) is some(:stdout) { return pagetree.main() }
    with Stderr = FullPipe {} { pagetree.main() }
  }
}

fn start_unread(arguments: Str, unread: Unread = :stdout) -> HostProcess {
  start_command(arguments, program: unread.name)
}

fn has_printed(process: HostProcess, unread: Unread = :stdout) -> Bool {
  not process.stdout().is_empty() or (unread is :both and process.stderr().contains("recovery"))
}

// Runs a scene on a tree with two committed entries. A crash leaves uncommitted ones there too.
fn with_two_entries(has_crashed: Bool, scene: fn()) {
  scenarios.run(pagetree.main, autostart: false, other_programs: unread_main, () => {
    init_tree()
    script = "ann begin; ann put a 1; ann put b 2; ann commit; bob begin; bob put a 3; bob put c 4"
    ending = if has_crashed { "flush; crash" } else { "bob abort" }
    _ = run_script("{script}; {ending}", options: "")
    scene()
  })
}

const totals = "2 entries, 1 leaf, 0 branches, 0 free pages, height 1\n"

table Reading | arguments: Str | output: Str {
  scan        | "scan db"      | "a 1\nb 2\n"
  get         | "get db a"     | "1\n"
  tree        | "tree db"      | "page 1 [..) leaf: a b\n{totals}"
  check       | "check db"     | totals
  log         | "log db"       | "15: checkpoint\n"
}

type Readings = List<Reading> where 2 <= it.size <= 4

test "no reader waits for another's output to be read" (
  drawn: Readings,
  has_crashed: Bool,
  unread: Unread,
) with scenarios {
  // A recovery is allowed to wait for a `log`.
  readings = drawn.filter(reading => not (has_crashed and reading is :log))
  with_two_entries(has_crashed, () => {
    sim.set_max_delay(100ms)
    readers = simulate(only: [], () => {
      started = tasks.map(readings, reading => start_unread(reading.arguments, unread))
      expect becomes_true(1m, () => started.all(reader => has_printed(reader, unread)))
      started
    })

    Pipes.start_reading()
    for at, reader in readers {
      expect reader.wait_for_exit(1m) == 0
      expect reader.stdout() == readings[at].output
    }

    recoveries = readers.sum(reader => reader.stderr().count("recovery: done"))
    expect recoveries == if has_crashed and not readers.is_empty() { 1 } else { 0 }
  })
}

test "a recovery waits for a log that's still printing, and says so as a run would" with scenarios {
  with_two_entries(has_crashed: true, () => {
    log = start_unread("log db")
    expect becomes_true(1s, () => has_printed(log))
    reader = start_command("get db a -q")
    writer = start_command("init db")
    wait(9s)
    expect reader.stderr() == ""
    wait(30s)
    expect reader.stderr().starts_with("waiting for the lock on db/")
    expect reader.stderr() == writer.stderr()

    // Another log can still come and go, and finds nothing recovered.
    other_log = start_command("log db")
    expect other_log.wait_for_exit(1s) == 0
    expect reader.exit_code() is none

    Pipes.start_reading()
    expect reader.wait_for_exit(1s) == 0 and reader.stdout() == "1\n"
    expect other_log.stdout() == log.stdout()
  })
}

test "a reader that waits to recover quotes an unusual folder's name as a run would"
    with scenarios {
  with_two_entries(has_crashed: true, () => {
    files = tree_files()
    write_file("é/log", files.log)
    write_file("é/pages", files.pages)
    log = start_unread("log é")
    expect becomes_true(1s, () => has_printed(log))
    (reader, writer) = (start_command("get é a -q"), start_command("init é"))
    wait(30s)
    Pipes.start_reading()
    expect reader.stderr().starts_with("waiting for the lock on \"é/\"")
    expect reader.stderr() == writer.stderr()
  })
}

table Writing | arguments: Str  | exit_code: Int {
  init        | "init db"       | 3
  run         | "run db script" | 0
  recover     | "recover db"    | 0
}

test "a writer waits for a reader, and holds up no new reader meanwhile" with scenarios {
  with_two_entries(has_crashed: false, () => {
    (reading, writing) = (each(Reading.all), each(Writing.all))
    write_file("script", "cy begin\ncy put a 5\ncy commit")
    before = tree_files()
    reader = start_unread(reading.arguments)
    expect becomes_true(1s, () => has_printed(reader))
    writer = start_command(writing.arguments)
    wait(2s)
    for later in Reading.all {
      expect run_command(later.arguments) == CommandResult { stdout: later.output }
    }

    expect writer.exit_code() is none and tree_files() == before
    Pipes.start_reading()
    expect writer.wait_for_exit(5s) == writing.exit_code
    expect reader.stdout() == reading.output
  })
}

test "every reader waits for a run or a recovery that has begun" with scenarios {
  with_two_entries(has_crashed: true, () => {
    write_file("script", "cy begin\ncy put a 5\nflush\ncy get a\ncy abort")
    writer = start_unread(each("run db script -q", "recover db"))
    expect becomes_true(1s, () => has_printed(writer))
    readers = Reading.all.map(reading => start_command(reading.arguments))
    wait(2s)
    expect readers.all(reader => reader.exit_code() is none and not has_printed(reader))

    Pipes.start_reading()
    for at, reading in Reading.all {
      expect readers[at].wait_for_exit(5s) == 0 and readers[at].stderr() == ""
      if reading is not :log { expect readers[at].stdout() == reading.output }
    }
  })
}

test "a reader that's waiting to recover goes on once another command has" with scenarios {
  with_two_entries(has_crashed: true, () => {
    sim.set_max_delay(100ms)
    simulate(only: [], () => {
      (_, readers) = tasks.all(
        () => start_command("recover db"),
        () => tasks.map_index(2, _ => start_unread("scan db")),
      )

      expect becomes_true(1m, () => readers.all(reader => has_printed(reader)))
    })

    Pipes.start_reading()
  })
}

test "a run holds up no reader while it waits for its script" with scenarios {
  with_two_entries(has_crashed: false, () => {
    run = start_command("run db -")
    wait(1s)
    expect run_command("get db a") == CommandResult { stdout: "1\n" }
    run.close_input()
    expect run.wait_for_exit(1s) == 0
  })
}

test "a reader of a tree that needs no recovery changes nothing on the disk" with scenarios {
  with_two_entries(has_crashed: false, () => {
    before = main_host().edit_disk(disk => disk.changes_tried)
    for reading in Reading.all {
      expect run_command(reading.arguments) == CommandResult { stdout: reading.output }
    }

    expect main_host().edit_disk(disk => disk.changes_tried) == before
  })
}

// Expects each reader to print the two entries at once. `log` may show any records.
fn expect_every_reader_to_end() {
  for reading in Reading.all {
    reader = start_command("{reading.arguments} -q")
    expect reader.wait_for_exit(1s) == 0
    if reading is not :log { expect reader.stdout() == reading.output }
  }
}

test "readers answer after many runs that only flush" with scenarios {
  with_two_entries(has_crashed: false, () => {
    for _ in 0..49 { expect run_script("flush", options: "") == CommandResult {} }

    expect_every_reader_to_end()
  })
}

// The same two entries, after 60 such runs of a release in which each added an empty frame to the
// log.
const after_idle_flushes = embed "samples/idle-flushes/"

test "readers answer from a log that an earlier release has padded, and change nothing"
    with scenarios {
  with_two_entries(has_crashed: false, () => {
    for (name, contents) in after_idle_flushes { write_file("db/{name}", contents) }
    before = main_host().edit_disk(disk => disk.changes_tried)
    expect_every_reader_to_end()
    expect main_host().edit_disk(disk => disk.changes_tried) == before
  })
}

// Runs that leave the entries as they are.
table Idle   | script: Str {
  empty      | ""
  flush      | "flush"
  checkpoint | "checkpoint"
  compact    | "compact"
  lookup     | "cy get a"
  refusal    | "cy commit"
  abort      | "cy begin; cy put a 5; cy abort"
  crash      | "flush; crash"
  open_crash | "cy begin; cy put a 5; flush; crash"
}

type Spell { first: Idle, second: Idle, runs: RunCount }
type RunCount = Int where 1 <= it <= 70
type Spells = List<Spell> where 1 <= it.size <= 3

test "every reader ends after any spells of idle runs, and they don't make the log grow" (
  spells: Spells,
) with scenarios {
  set_time_limit(120s)
  with_two_entries(has_crashed: false, () => {
    for spell in spells {
      script = "{spell.first.script}; {spell.second.script}"
      for _ in 0..spell.runs { _ = run_script(script, options: "") }
    }

    expect tree_files().log.size < 512
    expect_every_reader_to_end()
  })
}

// The keys lie on several leaves.
const spread_keys = "a b g m t z"

fn value_of(round: Int) -> Text { "{round}".repeat(70) }

// Commits the round's value for every key, and then writes other values that it doesn't commit.
fn run_round(round: Int, crashes: Bool) {
  keys = spread_keys.words().list()
  committed = keys.map(key => "ann put {key} {value_of(round)}\n").join("")
  abandoned = keys.map(key => "bob put {key} abandoned\n").join("")
  ending = if crashes { "crash" } else { "bob abort" }
  script = "ann begin\n{committed}ann commit\nbob begin\n{abandoned}flush\n{ending}"
  expect run_script(script, "--cache-pages 2").exit_code == if crashes { 4 } else { 0 }
}

fn scanned_round() -> Int {
  scan = run_command("scan db -q")
  round = scan.stdout.slice(2, 3)?.to_int() else panic("the scan printed no entry: {scan}")
  entries = spread_keys.words().map(key => "{key} {value_of(round)}\n").join("")
  expect scan.exit_code == 0 and scan.stdout == entries

  // The simulation can slow the runs enough that a scan says that it's waiting.
  expect scan.stderr.lines().all(line => line.starts_with("waiting for the lock on db/"))
  round
}

test "scans among runs and crashes each show one moment's committed entries" (crashes: [Bool; 3])
    with scenarios {
  with_two_entries(has_crashed: false, () => {
    run_round(0, crashes[0])
    simulate(only: [], () => {
      _ = tasks.all(
        () => for round in 1..3 { run_round(round, crashes[round]) },
        () => tasks.map_index(3, _ => { expect scanned_round() <= scanned_round() }),
      )
    })

    expect scanned_round() == 2
  })
}

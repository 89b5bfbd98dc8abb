// Several commands at once on one tree. These tests run the real main on a simulated machine.
import sim
import tasks
import unix { Stderr }
import server/scenarios {
  CommandResult, HostProcess, becomes_true, run_command, start_command, wait,
}
import ./main as pagetree

// Whether anybody is reading the output of the commands that `start_unread` starts.
shared port Pipes = PipeState { is_read, start_reading }

type PipeState { has_reader: Bool = false }

fn PipeState.is_read(self) -> Bool { @has_reader }
fn PipeState.start_reading(edit self) { @has_reader = true }

with Pipes = PipeState {}

// An output that has room for one line, and then blocks its command until it's read.
type FullPipe {}

FullPipe is Console {
  fn print(self, text: Str) {
    Console.print(text)
    _ = Stdout.flush()
    block_until_read()
  }

  fn line(self, _text: LogLine) { panic("pagetree prints with Console.print") }
}

FullPipe is Stderr {
  fn write(self, bytes: [u8]) -> Stderr.write {
    written = Stderr.write(bytes)
    block_until_read()
    written
  }
}

fn block_until_read() {
  while not Pipes.is_read() { sim.block_core(1s) }
}

// Which of a command's outputs nobody reads.
type Unread = stdout | both

fn unread_main(unread: Str) -> u8 {
  with Console = FullPipe {} {
    if Unread.from_name(unread) is some(:stdout) { return pagetree.main() }
    with Stderr = FullPipe {} { pagetree.main() }
  }
}

fn start_unread(arguments: Str, unread: Unread = :stdout) -> HostProcess {
  start_command(arguments, program: unread.name)
}

fn has_printed(process: HostProcess, unread: Unread = :stdout) -> Bool {
  not process.stdout().is_empty() or (unread is :both and process.stderr().contains("recovery"))
}

// Runs a scene on a tree with two committed entries. A crash leaves uncommitted ones there too.
fn with_tree(has_crashed: Bool, scene: fn()) {
  scenarios.run(pagetree.main, autostart: false, other_programs: unread_main, () => {
    expect run_command("init db --page-size 256") == CommandResult {}
    script = "ann begin; ann put a 1; ann put b 2; ann commit; bob begin; bob put a 3; bob put c 4"
    ending = if has_crashed { "flush; crash" } else { "bob abort" }
    _ = run_command("run db -", input: "{script}; {ending}".replace("; ", "\n"))
    scene()
  })
}

const totals = "2 entries, 1 leaf, 0 branches, 0 free pages, height 1\n"

table Reading | arguments: Str | output: Str {
  scan        | "scan db"      | "a 1\nb 2\n"
  get         | "get db a"     | "1\n"
  tree        | "tree db"      | "page 1 [..) leaf: a b\n{totals}"
  check       | "check db"     | totals
  log         | "log db"       | "15: checkpoint\n"
}

type Readings = List<Reading> where 2 <= it.size <= 4

test "no reader waits for another's output to be read" (
  drawn: Readings,
  has_crashed: Bool,
  unread: Unread,
) with scenarios {
  // A recovery is allowed to wait for a `log`.
  readings = drawn.filter(reading => not (has_crashed and reading is :log))
  with_tree(has_crashed, () => {
    sim.set_max_delay(100ms)
    readers = simulate(only: [], () => {
      started = tasks.map(readings, reading => start_unread(reading.arguments, unread))
      expect becomes_true(1m, () => started.all(reader => has_printed(reader, unread)))
      started
    })

    Pipes.start_reading()
    for at, reader in readers {
      expect reader.wait_for_exit(1m) == 0
      expect reader.stdout() == readings[at].output
    }

    recoveries = readers.sum(reader => reader.stderr().count("recovery: done"))
    expect recoveries == if has_crashed and not readers.is_empty() { 1 } else { 0 }
  })
}

test "a recovery waits for a log that's still printing, and says so as a run would" with scenarios {
  with_tree(has_crashed: true, () => {
    log = start_unread("log db")
    expect becomes_true(1s, () => has_printed(log))
    reader = start_command("get db a -q")
    writer = start_command("init db")
    wait(9s)
    expect reader.stderr() == ""
    wait(30s)
    expect reader.stderr().starts_with("waiting for the lock on db/")
    expect reader.stderr() == writer.stderr()

    // Another log can still come and go, and finds nothing recovered.
    other_log = start_command("log db")
    expect other_log.wait_for_exit(1s) == 0
    expect reader.exit_code() is none

    Pipes.start_reading()
    expect reader.wait_for_exit(1s) == 0 and reader.stdout() == "1\n"
    expect other_log.stdout() == log.stdout()
  })
}

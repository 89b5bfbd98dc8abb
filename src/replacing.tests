// Another tree takes the place of a command's own. These tests run the real main on a simulated
// machine.
import file_details
import io
import sim
import server/scenarios { CommandResult, main_host, run_command, write_file }
import ./commands { TreeFiles, find_tree_files, tree_files }
import ./main as pagetree

// Commands are given `current`, which is a link to `mon`. A replacement makes it lead to what was
// `tue`, and the columns say where the two folders are afterward.
table Replacement | mon: Str | tue: Str {
  repointed_link  | "mon"    | "tue"
  moved_folder    | "old"    | "mon"
}

fn Replacement.make(self) {
  match self {
    :repointed_link => {
      io.remove("current")
      file_details.make_symlink("tue", "current")
    }
    :moved_folder => {
      io.rename("mon", "old")
      io.rename("tue", "mon")
    }
  }
}

fn with_folders(scene: fn()) {
  scenarios.run(pagetree.main, autostart: false, () => {
    main_host().run_function(() => set_up() catch e { panic("{e}") })
    scene()
  })
}

fn set_up() {
  io.make_folders("mon")
  io.make_folders("tue")
  file_details.make_symlink("mon", "current")
}

const max_operations = 100

// Makes the replacement just before one of the command's file operations, and tries each of them.
// Returns none if the command had ended by then.
fn run_replaced(arguments: Str, replacement: Replacement) -> CommandResult? {
  operation = each(1..=max_operations)
  (result, made) = sim.pause_at_file_operation(
    operation,
    1m,
    () => run_command(arguments),
    _ => {
      main_host().run_function(() => replacement.make() catch e { panic("{e}") })
    },
  )

  if operation == max_operations { expect made is none }  // So no operation was left out.
  if made is none { none } else { result }
}

data Outcome { result: CommandResult, before: TreeFiles, after: TreeFiles }

// Makes a tree that holds its own name. Returns what the command does to a copy that's left alone.
fn make_tree(name: Str, has_crashed: Bool, command: Command) -> Outcome {
  _ = run_command("init {name} --page-size 256")
  ending = if has_crashed { "bob begin\nbob put a Uncommitted\nflush\ncrash" } else { "" }
  _ = run_command("run {name} -", input: "ann begin\nann put {name} 1\nann commit\n{ending}")

  before = tree_files(name)
  write_file("{name}-copy/log", before.log)
  write_file("{name}-copy/pages", before.pages)
  result = run_command(command.on("{name}-copy"))
  Outcome { result, before, after: tree_files("{name}-copy") }
}

// `get`, `tree` and `check` open the tree as `scan` does.
type Command = run | recover | scan | log

fn Command.on(self, folder: Str) -> Text {
  if self is :run { "run {folder} script" } else { "{@name} {folder}" }
}

test "whenever its folder is replaced, a command does all of its work in one tree" with scenarios {
  set_time_limit(120s)
  (command, has_crashed) = (each(Command.all), each(false, true))
  replacement = each(Replacement.all)
  with_folders(() => {
    write_file(
      "script",
      "cy begin\ncy put b 2\ncy commit\ncheckpoint\ncy begin\ncy put c 3\ncy commit",
    )
    (mon, tue) = (make_tree("mon", has_crashed, command), make_tree("tue", has_crashed, command))
    result = run_replaced(command.on("current"), replacement) else return

    found = (result, tree_files(replacement.mon), tree_files(replacement.tue))
    expect found == (mon.result, mon.after, tue.before)
      or found == (tue.result, mon.before, tue.after)
  })
}

test "whenever its folder is replaced, init makes one tree and leaves the other folder alone"
    with scenarios {
  (replacement, has_tree) = (each(Replacement.all), each(false, true))
  with_folders(() => {
    if has_tree { _ = make_tree("tue", has_crashed: true, :log) }
    before = find_tree_files("tue")
    result = run_replaced("init current", replacement) else return

    is_in_mon = find_tree_files(replacement.mon) is not none
    if is_in_mon or has_tree { expect find_tree_files(replacement.tue) == before }
    if is_in_mon or not has_tree {
      expect result == CommandResult {}
      made = if is_in_mon { replacement.mon } else { replacement.tue }
      expect run_command("log {made}") == CommandResult { stdout: "3: checkpoint\n" }
    } else {
      expect result
        == CommandResult { exit_code: 3, stderr: "pagetree: \"current\": it already exists\n" }
    }
  })
}

// Helpers for the tests that run the real main on a simulated machine.
import server/scenarios { CommandResult, read_file_bytes, run_command, write_file }
import ./main as pagetree

const examples = embed "../examples/"

// Runs a scene on a machine that has the example scripts, and an empty tree in the folder db.
pub fn with_tree(scene: fn()) {
  scenarios.run(pagetree.main, autostart: false, () => {
    for (name, contents) in examples { write_file("examples/{name}", contents) }
    init_tree()
    scene()
  })
}

pub fn init_tree() {
  expect run_command("init db --page-size 256") == CommandResult {}
}

// Takes a script with "; " or a newline between its steps.
pub fn run_script(steps: Str, options: Str = "-q") -> CommandResult {
  run_command("run db - {options}", input: steps.replace("; ", "\n"))
}

pub fn printed(lines: Str, exit_code: Int = 0) -> CommandResult {
  CommandResult { exit_code, stdout: "{lines}\n" }
}

pub fn failure(exit_code: Int, message: Str) -> CommandResult {
  CommandResult { exit_code, stderr: "pagetree: {message}\n" }
}

// The result of a crash that was asked for, after any lines that were printed.
pub fn crashed(lines: Str? = none) -> CommandResult {
  stdout: Text = if lines is some(text) { "{text}\n" } else { "" }
  CommandResult { ..failure(4, "crashed, as asked"), stdout }
}

pub data TreeFiles { log: List<u8>, pages: List<u8> }

// Returns none if the folder has neither file, and fails the test if it has just one.
pub fn find_tree_files(folder: Str) -> TreeFiles? {
  (log, pages) = (read_file_bytes("{folder}/log"), read_file_bytes("{folder}/pages"))
  expect (log is none) == (pages is none)
  TreeFiles { log: try log, pages: try pages }
}

pub fn tree_files(folder: Str = "db") -> TreeFiles {
  find_tree_files(folder) else panic("{folder} has no tree")
}

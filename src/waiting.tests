// `run --wait`. These tests run the real main on a simulated machine.
import server/scenarios { CommandResult, run_command }
import ./main as pagetree

fn with_tree(scene: fn()) {
  scenarios.run(pagetree.main, autostart: false, () => {
    expect run_command("init db --page-size 256") == CommandResult {}
    scene()
  })
}

// Takes a script with "; " or a newline between its steps.
fn run_script(steps: Str, options: Str = "-q") -> CommandResult {
  run_command("run db - --wait {options}", input: steps.replace("; ", "\n"))
}

fn printed(lines: Str, exit_code: Int = 0) -> CommandResult {
  CommandResult { exit_code, stdout: "{lines}\n" }
}

test "a waiting worker's steps are set aside, while others carry on" with scenarios {
  script = """
    ann begin; ann put r10 Lamp out again
    bob begin; bob put r10 Lamp replaced
    cy get r10
    di begin; di put r60 Graffiti
    bob put r61 Pothole; bob commit
    di commit
    cy get r61
    ann abort
    """
  expected = """
    bob waits for r10: ann holds the key
    cy waits for r10: ann holds the key
    di committed
    ann rolled back
    bob goes on
    bob committed
    cy goes on
    cy reads r10: Lamp replaced
    cy reads r61: Pothole
    """
  with_tree(() => { expect run_script(script) == printed(expected) })
}

test "a worker whose key is taken again keeps its place, and a new wait goes last" with scenarios {
  script = """
    ann begin; ann put a 1; ann put b 1
    bob begin; bob put a 2; bob put c 2
    cy get b; cy get a
    di get a
    ann commit
    bob commit
    """
  expected = """
    bob waits for a: ann holds the key
    cy waits for b: ann holds the key
    di waits for a: ann holds the key
    ann committed
    bob goes on
    cy goes on
    cy reads b: 1
    cy waits for a: bob holds the key
    bob committed
    di goes on
    di reads a: 2
    cy goes on
    cy reads a: 2
    """
  with_tree(() => { expect run_script(script) == printed(expected) })
}

test "a batch that's left open frees its keys, and a step is judged when it runs" with scenarios {
  script = """
    zoe begin; zoe put r80 Never finished
    bob begin; bob put r81 Blocked drain; bob delete r80; bob commit
    cy begin; cy put r81 Left open too
    """
  expected = """
    bob waits for r80: zoe holds the key
    cy waits for r81: bob holds the key
    zoe rolled back, since the batch was left open
    bob goes on
    bob can't delete r80: there's no such key
    bob committed
    cy goes on
    cy rolled back, since the batch was left open
    """
  with_tree(() => {
    expect run_script(script) == printed(expected, exit_code: 1)
    expect run_command("scan db") == printed("r81 Blocked drain")
  })
}

test "a step that's refused for another reason doesn't wait" with scenarios {
  script = "ann begin; ann put a 1; bob delete a; bob begin; bob put a {"v".repeat(74)}; bob commit"
  expected = """
    bob can't delete a: no batch is open
    bob can't put a: a key and its value can have at most 74 bytes
    bob committed
    ann rolled back, since the batch was left open
    """
  with_tree(() => { expect run_script(script) == printed(expected, exit_code: 1) })
}

// `run --wait`. These tests run the real main on a simulated machine.
import server/scenarios { CommandResult, run_command, write_file }
import ./commands { crashed, printed, run_script, with_tree }

test "a waiting worker's steps are set aside, while others carry on" with scenarios {
  script = """
    ann begin; ann put r10 Lamp out again
    bob begin; bob put r10 Lamp replaced
    cy get r10
    di begin; di put r60 Graffiti
    bob put r61 Pothole; bob commit
    di commit
    cy get r61
    ann abort
    """
  expected = """
    bob waits for r10: ann holds the key
    cy waits for r10: ann holds the key
    di committed
    ann rolled back
    bob goes on
    bob committed
    cy goes on
    cy reads r10: Lamp replaced
    cy reads r61: Pothole
    """
  with_tree(() => { expect run_script(script, "--wait -q") == printed(expected) })
}

test "a worker whose key is taken again keeps its place, and a new wait goes last" with scenarios {
  script = """
    ann begin; ann put a 1; ann put b 1
    bob begin; bob put a 2; bob put c 2
    cy get b; cy get a
    di get a
    ann commit
    bob commit
    """
  expected = """
    bob waits for a: ann holds the key
    cy waits for b: ann holds the key
    di waits for a: ann holds the key
    ann committed
    bob goes on
    cy goes on
    cy reads b: 1
    cy waits for a: bob holds the key
    bob committed
    di goes on
    di reads a: 2
    cy goes on
    cy reads a: 2
    """
  with_tree(() => { expect run_script(script, "--wait -q") == printed(expected) })
}

test "a batch that's left open frees its keys, and a step is judged when it runs" with scenarios {
  script = """
    zoe begin; zoe put r80 Never finished
    bob begin; bob put r81 Blocked drain; bob delete r80; bob commit
    cy begin; cy put r81 Left open too
    """
  expected = """
    bob waits for r80: zoe holds the key
    cy waits for r81: bob holds the key
    zoe rolled back, since the batch was left open
    bob goes on
    bob can't delete r80: there's no such key
    bob committed
    cy goes on
    cy rolled back, since the batch was left open
    """
  with_tree(() => {
    expect run_script(script, "--wait -q") == printed(expected, exit_code: 1)
    expect run_command("scan db") == printed("r81 Blocked drain")
  })
}

test "a step that's refused for another reason doesn't wait" with scenarios {
  script = "ann begin; ann put a 1; bob delete a; bob begin; bob put a {"v".repeat(74)}; bob commit"
  expected = """
    bob can't delete a: no batch is open
    bob can't put a: a key and its value can have at most 74 bytes
    bob committed
    ann rolled back, since the batch was left open
    """
  with_tree(() => {
    expect run_script(script, "--wait -q") == printed(expected, exit_code: 1)
  })
}

test "the worker that would close a circle gives way, and tries again" with scenarios {
  expected = """
      split page 1: keys from r20 move to page 2 (finished action, record 10)
    bob waits for r10: ann holds the key
      roll back ann: 2 changes to undo
      undo ann r50: original page 1 now covers [..r20), so search from the root
      undo ann r50: removed from page 2, found by search
      undo ann r10: removed from its original page 1, where the key still belongs and the change fits
    ann rolled back, to give way to bob on r30
    bob goes on
    bob committed
    ann tries again
    ann committed
    """
  entries = """
    r10 Broken lamp on the corner of Mill Lane
    r20 Flooded underpass by the station
    r30 Paving relaid
    r50 Fallen tree across the cycle path
    """
  with_tree(() => {
    expect run_command("run db examples/give-way.txt --wait") == printed(expected)
    expect run_command("scan db") == printed(entries)
  })
}

test "a circle can go through several scripts" with scenarios {
  expected = """
    ann waits for r71: bob holds the key
    bob waits for r72: cy holds the key
    cy rolled back, to give way to ann on r70
    bob goes on
    bob committed
    ann goes on
    ann committed
    cy tries again
    cy reads r71: A
    cy committed
    """
  with_tree(() => {
    write_file("a", "ann begin\nann put r70 A\nann put r71 A\nann commit\n")
    write_file("b", "bob begin\nbob put r71 B\nbob put r72 B\nbob commit\n")
    write_file("c", "cy begin\ncy put r72 C\ncy put r70 C\ncy get r71\ncy commit\n")
    expect run_command("run db a b c --wait -q") == printed(expected)
    expect run_command("scan db") == printed("r70 C\nr71 A\nr72 C")
  })
}

test "a crash loses what's set aside, and the attempt that gave way" with scenarios {
  script = """
    ann begin; bob begin; ann put r90 First; bob put r91 Second; bob get r10
    ann put r91 Third; bob delete r90; bob commit
    cy begin; cy put r92 Kept; cy commit
    flush; crash; ann commit
    """
  expected = """
    bob reads r10: Lamp replaced
    ann waits for r91: bob holds the key
    bob rolled back, to give way to ann on r90
    ann goes on
    cy committed
    """
  with_tree(() => {
    _ = run_script("bob begin; bob put r10 Lamp replaced; bob commit", "--wait -q")
    expect run_script(script, "--wait -q") == crashed(expected)
    expect run_command("scan db -q") == printed("r10 Lamp replaced\nr92 Kept")
  })
}

test "a batch that's tried again repeats its reads" with scenarios {
  script = """
    ann begin; bob begin; ann put r90 First; bob put r91 Second; bob get r92
    ann put r91 Third; bob delete r90
    ann commit; bob get r90; bob commit
    """
  expected = """
    bob reads r92: Kept
    ann waits for r91: bob holds the key
    bob rolled back, to give way to ann on r90
    ann goes on
    ann committed
    bob tries again
    bob reads r92: Kept
    bob finds no r90
    bob committed
    """
  with_tree(() => {
    _ = run_script("cy begin; cy put r92 Kept; cy commit", "--wait -q")
    expect run_script(script, "--wait -q") == printed(expected)
  })
}

test "only the open batch is tried again, with the steps that were refused" with scenarios {
  script = """
    ann begin; ann put z 1; ann commit; ann get z
    ann begin; ann put a 1; ann begin; ann delete b
    bob begin; bob put b 2; bob put a 2; bob commit
    ann get b; ann commit
    """
  expected = """
    ann committed
    ann reads z: 1
    ann can't begin: a batch is already open
    ann can't delete b: there's no such key
    bob waits for a: ann holds the key
    ann rolled back, to give way to bob on b
    bob goes on
    bob committed
    ann tries again
    ann can't begin: a batch is already open
    ann finds no b
    ann committed
    """
  with_tree(() => {
    expect run_script(script, "--wait -q") == printed(expected, exit_code: 1)
  })
}

test "a holder that gives way in its turn hasn't ended its batch" with scenarios {
  script = """
    ann begin; ann put a 1; bob begin; bob put b 2; cy begin; cy put c 3
    bob put a 2; ann put b 1; ann commit
    cy put b 3; bob put c 2
    """
  expected = """
    bob waits for a: ann holds the key
    ann rolled back, to give way to bob on b
    bob goes on
    cy waits for b: bob holds the key
    bob rolled back, to give way to cy on c
    cy goes on
    cy rolled back, since the batch was left open
    bob tries again
    bob rolled back, since the batch was left open
    ann tries again
    ann committed
    """
  with_tree(() => { expect run_script(script, "--wait -q") == printed(expected) })
}

const crew: List<Text> = ["ann", "bob", "cy", "di"]

// Returns the streets that a batch updates, in an order that clashes with other batches'.
fn streets_of(worker: Str, batch: Int) -> List<Text> {
  [0, 1, 2].map(turn => "street{(worker[0] + batch + turn * worker.size) % 5}")
}

// Writes a script of six batches for each of the crew.
fn write_crew_scripts() {
  for worker in crew {
    var text = ""
    for batch in 0..6 {
      text.add("{worker} begin\n{worker} put {worker}{batch} report\n")
      for street in streets_of(worker, batch) {
        text.add("{worker} put {street} {worker}{batch}\n")
      }

      text.add("{worker} commit\n")
    }

    write_file("{worker}", text)
  }
}

// Returns what a scan would show if the crew's batches were made one at a time, in this order.
fn scan_after(committers: [Text]) -> Text {
  var entries = Map<Text, Text>()
  for at, worker in committers {
    batch = committers[..at].count(earlier => earlier == worker)
    entries["{worker}{batch}"] = "report"
    for street in streets_of(worker, batch) { entries[street] = "{worker}{batch}" }
  }

  entries.keys().sorted().map(key => "{key} {entries[key]}\n").join("")
}

fn committers_in(output: Str) -> List<Text> {
  output.lines().filter_map(line => copy try line.strip_suffix(" committed"))
}

test "in any order of turns, each batch commits once and whole" (seed: Int) with scenarios {
  with_tree(() => {
    write_crew_scripts()
    outcome = run_command("run db ann bob cy di --wait --seed {seed} --cache-pages 2")
    committers = committers_in(outcome.stdout)
    expect outcome.exit_code == 0 and not outcome.stdout.contains("can't")
    expect committers.sorted() == crew.flat_map(worker => List.filled(6, worker))
    expect run_command("scan db") == CommandResult { stdout: scan_after(committers) }
  })
}

test "a crash at each record of giving way leaves only whole batches" with scenarios {
  with_tree(() => {
    records = each(1..=18)
    outcome =
      run_command("run db examples/give-way.txt --wait -q --cache-pages 1 --crash-after {records}")
    expect outcome.exit_code == 4

    // Bob's commit is the run's 13th record, and Ann's is its last.
    expect run_command("scan db").stdout.lines().map(line => copy line[..7]) == match records {
      18 => ["r10 Bro", "r20 Flo", "r30 Pav", "r50 Fal"]
      13..=17 => ["r10 Lam", "r20 Flo", "r30 Loo"]
      else => []
    }
  })
}

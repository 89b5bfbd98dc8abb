// The `undo` step. These tests run the real main on a simulated machine.
import server/scenarios { CommandResult, check_all_or_nothing, run_command, write_file }
import ./commands { crashed, printed, run_script, with_tree }

// These five scripts make a day's work on one tree, in this order.
const after_a_split = """
  ann begin; ann put r10 Broken lamp on the corner of Mill Lane
  ann put r50 Fallen tree across the cycle path
  bob begin; bob put r20 Flooded underpass by the station
  bob put r30 Loose paving outside the library
  ann undo; bob put r50 Tree cleared
  ann put r15 Wrong street; ann undo; ann commit; bob commit
  """

const before_an_abort = """
  ann begin; ann put r11 Litter; ann put r50 Tree down again; ann undo; ann put r12 Noise
  bob get r50; ann abort
  """

const with_refusals = """
  cy undo; cy begin; cy undo; cy delete r20; cy put r30 Paving relaid; cy delete r99
  cy undo; cy undo; cy undo; cy get r20; cy put r60 Graffiti; cy commit
  """

const with_waiters = """
  ann begin; bob begin; ann put r70 A; bob put r71 B; bob put r72 Slip; bob undo
  ann put r71 A; bob put r70 B; bob commit
  cy begin; cy put r71 C; cy undo; cy commit
  ann undo; ann undo; di get r70; ann put r73 A; ann commit
  """

const before_a_crash = """
  ann begin; ann put r80 Never finished; ann put r81 Slip
  bob begin; bob put r82 Pothole; bob delete r10
  checkpoint; ann undo; bob undo
  bob put r81 Blocked drain; ann put r83 Never finished; bob commit; flush; crash
  """

test "undo has a rollback's trace for one change, and frees the key" with scenarios {
  expected = """
      split page 1: keys from r20 move to page 2 (finished action, record 10)
      undo ann r50: original page 1 now covers [..r20), so search from the root
      undo ann r50: removed from page 2, found by search
    ann took back r50
      undo ann r15: removed from its original page 1, where the key still belongs and the change fits
    ann took back r15
    ann committed
    bob committed
    """
  with_tree(() => {
    expect run_script(after_a_split, options: "") == printed(expected)
  })
}

test "a later rollback counts and undoes only the changes that are left" with scenarios {
  expected = """
      undo ann r50: restored on its original page 2, where the key still belongs and the change fits
    ann took back r50
    bob reads r50: Tree cleared
      roll back ann: 2 changes to undo
      undo ann r12: removed from its original page 1, where the key still belongs and the change fits
      undo ann r11: removed from its original page 1, where the key still belongs and the change fits
    ann rolled back
    """
  with_tree(() => {
    _ = run_script(after_a_split)
    expect run_script(before_an_abort, options: "") == printed(expected)
  })
}

test "undo needs an open batch with a step to answer, and refused steps count" with scenarios {
  expected = """
    cy can't undo: no batch is open
    cy can't undo: there's nothing to take back
    cy can't delete r99: there's no such key
    cy can't undo: that step was refused
    cy took back r30
    cy took back r20
    cy reads r20: Flooded underpass by the station
    cy committed
    """
  with_tree(() => {
    _ = run_script(after_a_split)
    expect run_script(with_refusals) == printed(expected, exit_code: 1)
  })
}

test "undo is set aside and repeated, and wakes a waiter but not one that gave way" with scenarios {
  expected = """
    bob took back r72
    ann waits for r71: bob holds the key
    bob rolled back, to give way to ann on r70
    ann goes on
    cy waits for r71: ann holds the key
    ann took back r71
    cy goes on
    cy took back r71
    cy committed
    ann took back r70
    di finds no r70
    ann committed
    bob tries again
    bob took back r72
    bob committed
    """
  with_tree(() => {
    expect run_script(with_waiters, "--wait -q") == printed(expected)
  })
}

test "a key that the batch changed twice is waited for until both are taken back" with scenarios {
  script = """
    ann begin; ann put a 1; ann put a 2; bob begin; bob put a 3; bob commit
    ann undo; ann get a; ann undo; ann abort
    """
  expected = """
    bob waits for a: ann holds the key
    ann took back a
    ann reads a: 1
    ann took back a
    bob goes on
    bob committed
    ann rolled back
    """
  with_tree(() => {
    expect run_script(script, "--wait -q") == printed(expected)
    expect run_command("scan db") == printed("a 3")
  })
}

test "after a crash and a wrong script, nothing that was taken back is there" with scenarios {
  entries = """
    r10 Broken lamp on the corner of Mill Lane
    r20 Flooded underpass by the station
    r30 Loose paving outside the library
    r50 Tree cleared
    r60 Graffiti
    r70 B
    r71 B
    r73 A
    r81 Blocked drain
    r82 Pothole
    """
  with_tree(() => {
    for script in [after_a_split, before_an_abort, with_refusals] { _ = run_script(script) }
    _ = run_script(with_waiters, "--wait")
    expect run_script(before_a_crash)
      == crashed("ann took back r81\nbob took back r10\nbob committed")
    expect run_script("ann begin; ann put r90 Never runs; ann undo r90; ann commit")
      == CommandResult {
        exit_code: 2,
        stderr: "pagetree: -:3: expected WORKER begin|put KEY VALUE|delete KEY|get KEY|undo|"
          + "commit|abort, or flush|checkpoint|compact|crash\n",
      }

    expect run_command("scan db -q") == printed(entries)
  })
}

// In each of these three, Ann's `delete` is refused on just one of her two tries.
const refused_at_first = """
  ann begin; ann put a Kept; ann delete x; ann undo; ann put b Tree
  bob begin; bob put x Lamp; bob get b; ann get x; bob commit; ann commit
  """

const refused_later = """
  ann begin; bob begin; bob put c Drain; ann put d Good; ann delete x; ann undo
  bob delete x; bob get d; ann get c; bob commit; ann commit
  """

const with_a_further_undo = """
  ann begin; ann put e Wrong; ann delete y; ann undo; ann undo; ann put f Litter
  bob begin; bob put y Noise; bob get f; ann get y; bob commit; ann commit
  """

test "an undo answers the same step on every try, whether or not that was refused" with scenarios {
  at_first = """
    ann can't delete x: there's no such key
    ann can't undo: that step was refused
    bob waits for b: ann holds the key
    ann rolled back, to give way to bob on x
    bob goes on
    bob finds no b
    bob committed
    ann tries again
    ann took back x
    ann reads x: Lamp
    ann committed
    """
  later = """
    ann took back x
    bob waits for d: ann holds the key
    ann rolled back, to give way to bob on c
    bob goes on
    bob finds no d
    bob committed
    ann tries again
    ann can't delete x: there's no such key
    ann can't undo: that step was refused
    ann reads c: Drain
    ann committed
    """
  further = """
    ann can't delete y: there's no such key
    ann can't undo: that step was refused
    ann took back e
    bob waits for f: ann holds the key
    ann rolled back, to give way to bob on y
    bob goes on
    bob finds no f
    bob committed
    ann tries again
    ann took back y
    ann took back e
    ann reads y: Noise
    ann committed
    """
  with_tree(() => {
    expect run_script(refused_at_first, "--wait -q") == printed(at_first, exit_code: 1)
    expect run_script(refused_later, "--wait -q") == printed(later, exit_code: 1)
    expect run_script(with_a_further_undo, "--wait -q") == printed(further, exit_code: 1)
    expect run_command("scan db") == printed("a Kept\nb Tree\nc Drain\nd Good\nf Litter\ny Noise")
  })
}

test "undo answers a put on a held key, but no other step and none before the batch"
    with scenarios {
  script = """
    bob begin; bob put g Graffiti; ann put h Early; ann begin; ann undo
    ann put h Slip; ann put g Mine; ann put i Slip; ann get g; ann begin
    ann undo; ann undo; ann undo; ann undo; ann commit; bob commit
    """
  expected = """
    ann can't put h: no batch is open
    ann can't undo: there's nothing to take back
    ann can't put g: bob holds the key
    ann can't get g: bob holds the key
    ann can't begin: a batch is already open
      undo ann i: removed from its original page 1, where the key still belongs and the change fits
    ann took back i
    ann can't undo: that step was refused
      undo ann h: removed from its original page 1, where the key still belongs and the change fits
    ann took back h
    ann can't undo: there's nothing to take back
    ann committed
    bob committed
    """
  with_tree(() => {
    expect run_script(script, options: "") == printed(expected, exit_code: 1)
    expect run_command("scan db") == printed("g Graffiti")
  })
}

test "an undo that answers a refused step changes nothing and logs nothing" with scenarios {
  script = """
    cy begin; cy delete z; cy abort; cy begin; cy undo
    cy put j Pothole; cy put a-key-that-is-too-long Slip; checkpoint; cy undo; cy commit
    di begin; di put k Unfinished; di delete z; di undo; flush; crash
    """
  expected = """
    cy can't delete z: there's no such key
    cy rolled back
    cy can't undo: there's nothing to take back
    cy can't put a-key-that-is-too-long: a key can have at most 16 bytes
    cy can't undo: that step was refused
    cy committed
    di can't delete z: there's no such key
    di can't undo: that step was refused
    """
  log = """
    9: checkpoint
      cy is open, with 1 change
    10: cy commits
    11: di begins
    12: whole copy of page 1, in case the page file's is torn
    13: di puts k on page 1
    """
  with_tree(() => {
    expect run_script(script, each("-q", "--wait -q")) == crashed(expected)
    expect run_command("log db") == printed(log)
    expect run_command("scan db -q") == printed("j Pothole")
  })
}

test "whatever fails, a run saves all of the changes that are left or none" with scenarios {
  script = "ann begin; ann put a 1; ann delete r10; flush; ann undo; ann put z 2; ann commit"
  with_tree(() => {
    _ = run_script(after_a_split)
    write_file("slip", script.replace("; ", "\n"))
    check_all_or_nothing("run db slip -q --cache-pages 2", reads: ["scan db -q"])
  })
}

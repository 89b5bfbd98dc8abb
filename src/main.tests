// These tests run the real main on a simulated machine.
import server/scenarios {
  CommandResult, check_all_or_nothing, check_concurrent, power_loss, read_file_bytes, remove_file,
  run_command, write_file,
}
import ./commands { crashed, failure, printed, run_script, tree_files, with_tree }

// The files that examples/key-moved.txt and crash.txt left, in the last release whose trees had no
// id.
const earlier_tree = embed "samples/no-tree-id/"

// A crash in the last release without `undo`. Ann and Bob were open at the checkpoint, and then
// both changed a key again, and Bob committed.
const earlier_open_batches = embed "samples/open-batches/"

test "the trace explains a rollback after a split" with scenarios {
  trace = """
      split page 1: keys from r30 move to page 2 (finished action, record 12)
      roll back ann: 2 changes to undo
      undo ann r50: original page 1 now covers [..r30), so search from the root
      undo ann r50: removed from page 2, found by search
      undo ann r10: removed from its original page 1, where the key still belongs and the change fits
    ann rolled back
    bob committed
    """
  with_tree(() => {
    expect run_command("run db examples/key-moved.txt") == CommandResult { stdout: "{trace}\n" }
    expect run_command("scan db --from r30 --before r60")
      == CommandResult { stdout: "r30 Fallen tree on Mill Lane\nr40 Blocked drain by the school\n" }
  })
}

test "the trace explains a recovery" with scenarios {
  with_tree(() => {
    _ = run_command("run db examples/key-moved.txt")
    expect run_command("run db examples/crash.txt -q") == crashed("di committed")
    interrupted = run_command("recover db --crash-after 1")
    expect interrupted.exit_code == 4
    expect interrupted.stdout.ends_with("undo cy r70: removed from page 4, found by search\n")

    scan = run_command("scan db")
    expect scan.stderr.contains("undo cy r40: original page 2 has no room for the old value")
    expect scan.stdout.lines().map(line => line[..3]).join(" ") == "r20 r30 r35 r40 r45 r60"
    expect run_command("recover db") == CommandResult { stdout: "nothing is left to recover\n" }
  })
}

test "a rollback that a crash cuts short is finished by recovery, and the tree goes on"
    with scenarios {
  script = """
    ann begin; ann put r10 Broken lamp on the corner of Mill Lane
    ann put r50 Fallen tree across the cycle path
    bob begin; bob put r20 Flooded underpass by the station
    bob put r30 Loose paving outside the library; bob commit; ann abort
    """
  run = """
      split page 1: keys from r20 move to page 2 (finished action, record 10)
    bob committed
      roll back ann: 2 changes to undo
      undo ann r50: original page 1 now covers [..r20), so search from the root
      undo ann r50: removed from page 2, found by search
    """
  recovery = """
      recovery: 10 records to redo after the checkpoint at record 3
      redo 4: ann begins
      redo 5: whole copy of page 1, in case the page file's is torn
      redo 6: ann puts r10 on page 1
      redo 7: ann puts r50 on page 1
      redo 8: bob begins
      redo 9: bob puts r20 on page 1
      redo 10: split page 1: keys from r20 move to page 2 (finished action)
      redo 11: bob puts r30 on page 2
      redo 12: bob commits
      redo 13: ann undoes r50 on page 2
      recovery: ann has no commit record, so roll it back
      roll back ann: 1 change to undo, after 1 undone before the crash
      undo ann r10: removed from its original page 1, where the key still belongs and the change fits
      recovery: done
    nothing is left to recover
    """
  pages = """
    page 3 [..) branch
      page 1 [..r20) empty leaf
      page 2 [r20..) leaf: r20 r30
    2 entries, 2 leaves, 1 branch, 0 free pages, height 2
    """
  with_tree(() => {
    expect run_script(script, "--crash-after 10") == crashed(run)
    expect run_command("recover db") == printed(recovery)
    expect run_command("tree db") == printed(pages)
    expect run_script("compact", "--cache-pages 1")
      == printed("  merge page 2: keys from r20 move to page 1 (finished action, record 17)")

    write_file("a.txt", "cy begin\ncy put r40 Graffiti\ncy commit\n")
    write_file("b.txt", "# Cy again\ncy get r20\n")
    expect run_command("run db a.txt b.txt")
      == failure(2, "b.txt:2: this worker is already in a.txt")
    expect run_command("check db")
      == printed("2 entries, 1 leaf, 0 branches, 2 free pages, height 1")
    expect run_command("scan db --from r20 --before r30")
      == printed("r20 Flooded underpass by the station")
  })
}

test "a reader's trace is a recovery's, on standard error, unless it's quiet" with scenarios {
  with_tree(() => {
    _ = run_script("ann begin; ann put a 1; ann commit; bob begin; bob put a 2; flush; crash")
    files = tree_files()
    write_file("copy/log", files.log)
    write_file("copy/pages", files.pages)
    trace = run_command("recover copy").stdout.replace("nothing is left to recover\n", "")
    expect trace.contains("  roll back bob")

    (option, stderr) = each(("", trace), ("-q", ""))
    reader = run_command("{each("scan db", "get db a", "tree db", "check db")} {option}")
    expect reader.exit_code == 0 and reader.stderr == stderr
    expect not reader.stdout.contains("recovery")
  })
}

test "a refused step is reported, and the run goes on" with scenarios {
  with_tree(() => {
    write_file("ann", "ann begin\nann put a mine\nann get a\n")
    write_file("bob", "bob begin\nbob put a ours\nbob get b\nbob put b kept\nbob commit\n")
    expected = """
      bob can't put a: ann holds the key
      ann reads a: mine
      bob finds no b
      bob committed
      ann rolled back, since the batch was left open
      """
    expect run_command("run db ann bob -q")
      == CommandResult { exit_code: 1, stdout: "{expected}\n" }
    expect run_command("scan db") == CommandResult { stdout: "b kept\n" }
  })
}

test "open batches are rolled back in order of their workers' names" with scenarios {
  with_tree(() => {
    expect run_script("cy begin; ann begin; bob begin").stdout.lines().map(line => line[..2])
      == ["an", "bo", "cy"]
    _ = run_script("cy begin; ann begin; bob begin; flush; crash")
    rollbacks = run_command("recover db").stdout.lines().filter(line => line.contains("roll back"))
    expect rollbacks.map(line => copy line.trim())
      == ["ann", "bob", "cy"].map(worker => "roll back {worker}: 0 changes to undo")
  })
}

test "a run crashes after the record that it's told to" with scenarios {
  with_tree(() => {
    script = "ann begin; ann put a 1; ann commit"
    expect run_script(script, "-q --crash-after 3") == crashed()
    expect run_command("scan db -q") == CommandResult {}
    expect run_script(script, "-q --crash-after 4") == crashed()
    expect run_command("scan db -q") == CommandResult { stdout: "a 1\n" }
  })
}

test "a seed shuffles the scripts' turns, the same way each time" with scenarios {
  with_tree(() => {
    for worker in ["ann", "bob"] { write_file("{worker}", "{worker} get a\n".repeat(10)) }
    shuffled = run_command("run db ann bob --seed 1")
    expect run_command("run db ann bob --seed 1") == shuffled
    expect run_command("run db ann bob") != shuffled
  })
}

test "a seed gives uneven scripts the order that it gave in earlier releases" with scenarios {
  expected = """
    di finds no n1
    ann finds no n1
    ann finds no n2
    cy finds no n1
    bob finds no n1
    ann finds no n3
    cy finds no n2
    ann finds no n4
    ann finds no n5
    ann finds no n6
    """
  with_tree(() => {
    for (worker, size) in [("ann", 6), ("bob", 1), ("cy", 2), ("di", 1)] {
      write_file(worker, List.filled_by(size, at => "{worker} get n{at + 1}\n").join(""))
    }

    expect run_command("run db bob ann cy di --seed 1 -q")
      == CommandResult { stdout: "{expected}\n" }
  })
}

test "a mistake anywhere in a script changes nothing" with scenarios {
  with_tree(() => {
    mistaken = run_script("ann begin; ann put a 1; ann commit; ann comit")
    expect mistaken.exit_code == 2 and mistaken.stderr.starts_with("pagetree: -:4: expected")
    expect run_command("run db examples/key-moved.txt -", input: ['\n', 0xff])
      == failure(2, "-:2: the line isn't UTF-8")
    expect run_command("run db examples/key-moved.txt x")
      == failure(2, "\"x\": no such file or folder")
    expect run_command("scan db") == CommandResult {}
  })
}

test "messages name a tree's folder as they always have" with scenarios {
  with_tree(() => {
    slash = each("", "/")
    expect run_command("init db{slash}") == failure(3, "\"db{slash}\": it already exists")
    expect run_command("{each("scan", "log", "recover")} other{slash}")
      == failure(3, "\"other{slash}/\": no such file or folder")
  })
}

test "a tree that's missing, already there or damaged is reported" with scenarios {
  with_tree(() => {
    expect run_command("init other --page-size 300").exit_code == 2
    expect run_command("scan other") == failure(3, "\"other/\": no such file or folder")
    expect run_command("init db").exit_code == 3

    var pages = tree_files().pages
    pages[256 + 20] ^= 1
    write_file("db/pages", pages)
    expect run_command("scan db") == failure(3, "page 1 is damaged")
    write_file("db/log", "")
    expect run_command("scan db") == failure(3, "the log is damaged at byte 0")
  })
}

// Commits keys that lie on several leaves, from a to z.
fn fill_several_leaves() {
  puts = "a g m t z".words().map(key => "ann put {key} {"v".repeat(70)}").join("; ")
  expect run_script("ann begin; {puts}; ann commit").exit_code == 0
}

// Expects every command that opens the tree to report the damage, and to leave the files alone.
fn expect_damage(message: Str) {
  before = tree_files()
  for command in [
    "scan db",
    "check db",
    "get db z",
    "tree db",
    "recover db",
    "run db examples/key-moved.txt",
  ] {
    expect run_command(command) == failure(3, message)
  }

  expect tree_files() == before
}

test "damage to the log's last write is reported if a page depends on it" with scenarios {
  with_tree(() => {
    fill_several_leaves()
    _ = run_script("x begin; x put a X; x commit; b begin; b put z UNCOMMITTED; flush; crash")
    var log = tree_files().log
    log[log.size - 3] ^= 1
    write_file("db/log", log)
    expect_damage("the log is older than the page file")
  })
}

test "an older copy of the log is reported, with or without records to redo" with scenarios {
  with_tree(() => {
    fill_several_leaves()
    _ = run_script(each("", "x begin; x put a X; x commit; crash"))
    older_log = tree_files().log
    _ = run_script(
      "b begin; b put z NEWER; {each("flush; crash", "checkpoint; crash", "b commit")}"
    )
    write_file("db/log", older_log)
    expect_damage("the log is older than the page file")
  })
}

test "an older copy of the page file is reported" with scenarios {
  with_tree(() => {
    fill_several_leaves()
    _ = run_script(each("", "x begin; x put a X; flush; crash"))
    older_pages = tree_files().pages
    _ = run_script("b begin; b put z NEWER; b commit")
    write_file("db/pages", older_pages)
    expect_damage("the page file is older than the log")
  })
}

// Leaves a commit in the log alone. It splits a page, so redo has the header without the page file.
fn crash_after_a_split() {
  fill_several_leaves()
  expect run_script("b begin; b put zz {"v".repeat(70)}; b commit; crash").exit_code == 4
}

fn scanned_keys() -> Text {
  run_command("scan db").stdout.lines().map(line => copy line.cut(' ').0).join(" ")
}

test "a missing page file is reported, and nothing is lost once it's back" with scenarios {
  with_tree(() => {
    crash_after_a_split()
    pages = tree_files().pages
    remove_file("db/pages")
    expect run_command("recover db -q") == failure(3, "\"db/pages\": no such file or folder")
    expect read_file_bytes("db/pages") is none

    write_file("db/pages", pages)
    expect scanned_keys() == "a g m t z zz"
  })
}

test "a page file that's cut short or blank is reported" with scenarios {
  with_tree(() => {
    crash_after_a_split()
    pages = tree_files().pages
    write_file("db/pages", pages[..each(0, 256, pages.size - 1)])
    expect_damage("the page file is cut short")
    write_file("db/pages", List.filled(pages.size, u8(0)))
    expect_damage("page 1 is damaged")

    write_file("db/pages", pages)
    expect scanned_keys() == "a g m t z zz"
  })
}

test "a page file with more pages than the log knows of is reported" with scenarios {
  with_tree(() => {
    write_file("db/pages", tree_files().pages + List.filled(each(1, 256), u8(0)))
    expect_damage("the log is older than the page file")
  })
}

test "a reader whose recovery fails still shows how far that got" with scenarios {
  with_tree(() => {
    fill_several_leaves()
    _ = run_script("b begin; b put z UNCOMMITTED; checkpoint; crash")
    pages = tree_files().pages
    write_file("db/pages", pages[..256] + List.filled(pages.size - 256, u8(0)))
    scan = run_command("scan db")
    expect scan.exit_code == 3 and scan.stdout == ""
    expect scan.stderr.contains("roll back b: 1 change to undo\npagetree: page ")
  })
}

test "another tree's page file is reported, even after the same number of records" with scenarios {
  with_tree(() => {
    _ = run_command("init other --page-size 256")
    _ = run_command("run other -", input: "bob begin\nbob put a theirs\nbob commit")
    _ = run_script("ann begin; ann put a ours; ann commit")
    write_file("db/pages", tree_files("other").pages)
    expect_damage("the page file and the log are from different trees")
  })
}

test "a crashed tree from an earlier release is recovered, and goes on working" with scenarios {
  with_tree(() => {
    for (name, contents) in earlier_tree { write_file("db/{name}", contents) }
    expect run_script("eve begin; eve put r80 Later; eve commit; flush; crash").exit_code == 4
    expect scanned_keys() == "r20 r30 r35 r40 r45 r60 r80"
    expect run_command("check db").exit_code == 0
  })
}

test "the open batches in an earlier release's checkpoint are recovered" with scenarios {
  with_tree(() => {
    for (name, contents) in earlier_open_batches { write_file("db/{name}", contents) }
    scan = run_command("scan db")
    expect scan.stderr.contains("roll back ann: 4 changes to undo\n")
    expect scan.stdout == "a kept\nc kept\n"
  })
}

test "get, tree and check show what's stored" with scenarios {
  with_tree(() => {
    _ = run_command("run db examples/key-moved.txt")
    expect run_command("get db r20") == CommandResult { stdout: "Flooded underpass\n" }
    expect run_command("get db r10") == failure(1, "there's no key r10")

    totals = "4 entries, 2 leaves, 1 branch, 0 free pages, height 2"
    expect run_command("check db") == CommandResult { stdout: "{totals}\n" }
    expect run_command("tree db").stdout.trim() == """
      page 3 [..) branch
        page 1 [..r30) leaf: r20
        page 2 [r30..) leaf: r30 r40 r60
      {totals}
      """
  })
}

test "keys outside ASCII are ordered and limited by their bytes" with scenarios {
  with_tree(() => {
    puts = "😀 ～ é z Z éééééééé éééééééée".words().map(key => "zoë put {key} naïve").join("; ")
    expect run_script("zoë begin; {puts}; zoë get é; zoë commit").stdout.lines() == [
      "zoë can't put éééééééée: a key can have at most 16 bytes",
      "zoë reads é: naïve",
      "zoë committed",
    ]
    expect run_command("scan db").stdout.replace(" naïve\n", " ") == "Z z é éééééééé ～ 😀 "
    expect run_command("scan db --from éé --before 😀").stdout == "éééééééé naïve\n～ naïve\n"
    expect run_command("get db 😀") == CommandResult { stdout: "naïve\n" }
  })
}

test "a form feed or a carriage return ends a key, in a put as in a delete" with scenarios {
  with_tree(() => {
    space = each("\u{c}", "\r")
    script = "ann begin; ann put a{space} 1; ann get a{space} ; ann delete a{space} ; ann commit"
    expect run_script(script) == CommandResult { stdout: "ann reads a: 1\nann committed\n" }
    expect run_command("scan db") == CommandResult {}
  })
}

test "an abandoned batch's pages stay until they're compacted" with scenarios {
  with_tree(() => {
    long = "v".repeat(73)
    _ = run_script("ann begin; ann put a {long}; ann put b {long}; ann put c {long}; ann abort")
    expect run_command("tree db").stdout.count("empty leaf") == 2
    expect run_script("compact", options: "").stdout.starts_with("  merge page 2")
    expect run_command("check db").stdout
      == "0 entries, 1 leaf, 0 branches, 2 free pages, height 1\n"
  })
}

test "log shows what a crash left, and doesn't recover" with scenarios {
  with_tree(() => {
    _ = run_script(
      "ann begin; ann put a 1; checkpoint; ann delete a; ann abort; flush; bob begin; crash"
    )
    expect run_command("log db").stdout.trim() == """
      7: checkpoint
        ann is open, with 1 change
      8: whole copy of page 1, in case the page file's is torn
      9: ann deletes a from page 1
      10: ann undoes a on page 1
      11: ann undoes a on page 1
      12: ann is rolled back
      """
    expect run_command("recover db").stdout.contains("5 records to redo")
  })
}

test "whatever fails, a run saves Bob's whole batch or nothing" with scenarios {
  with_tree(() => check_all_or_nothing("run db examples/key-moved.txt -q --cache-pages 2", reads: [
    "scan db -q",
  ]))
}

test "whatever fails during recovery, the next one leaves the committed entries" with scenarios {
  with_tree(() => {
    _ = run_command("run db examples/key-moved.txt")
    _ = run_command("run db examples/crash.txt")
    _ = simulate(() => run_command("recover db"))
    expect run_script("eve begin; eve put r80 Later; eve commit").exit_code == 0

    power_loss()
    keys = run_command("scan db").stdout.lines().map(line => "{line[..3]}").join(" ")
    expect keys == "r20 r30 r35 r40 r45 r60 r80"
    expect run_command("check db").exit_code == 0
  })
}

test "whatever fails during init, trying again leaves a tree that works" with scenarios {
  scenarios.run(main, autostart: false, () => {
    _ = simulate(() => run_command("init db"))
    _ = run_command("init db")
    expect run_script("ann begin; ann put a 1; ann commit").exit_code == 0

    power_loss()
    expect run_command("scan db") == CommandResult { stdout: "a 1\n" }
  })
}

table Concurrent | arguments: Str {
  intake         | "run db examples/key-moved.txt -q"
  other_intake   | "run db other -q"
  scan           | "scan db"
}

test "two commands at once act as if one ran after the other" (
  first: Concurrent,
  second: Concurrent,
) with scenarios {
  with_tree(() => {
    write_file("other", "cy begin\ncy put r20 Rewritten\ncy put r25 New\ncy commit\n")
    check_concurrent(first.arguments, second.arguments, reads: ["scan db"])
  })
}

test "a scan and a run that find a crash act as if one ran after the other" with scenarios {
  with_tree(() => {
    _ = run_script("di begin; di put r20 Uncommitted; flush; crash")
    (scan, run) = (Concurrent.scan.arguments, Concurrent.intake.arguments)
    (first, second) = each((scan, run), (run, scan))
    check_concurrent(first, second, reads: ["scan db"])
  })
}

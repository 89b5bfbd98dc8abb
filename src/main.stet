// The pagetree command: its arguments, its messages and its exit codes.
import cli
import io
import system
import ./damage { Damage }
import ./inspect
import ./node { KeyRange }
import ./opening
import ./page { Layout, PageSize }
import ./pager { Crashed, RecordCount }
import ./reader { Reader }
import ./runner
import ./scheduler
import ./script { Script }
import ./sizing { CachePages, Sizing }
import ./trace { Event, Trace }

// Keeps an ordered index that workers share, and explains how their batches are undone.
data Options {
  quiet: Bool,  // leave out the trace
  command: Command,
}

type Command =
  | init(folder: cli.File, InitOptions)  // create an empty tree
  // run scripts, interleaved (- is standard input)
  | run(folder: cli.File, scripts: ScriptFiles, RunOptions)
  | recover(folder: cli.File, RecoverOptions)  // recover from a crash, and do nothing else
  | scan(folder: cli.File, ScanOptions)        // print the entries in order
  | get(folder: cli.File, key: Text)           // print a key's value
  | tree(folder: cli.File)                     // print each page, with its range and its keys
  | check(folder: cli.File)                    // check every page, and print the totals
  | log(folder: cli.File)                      // print the log as it is, without recovering

type ScriptFiles = List<cli.FileOrDash> where it.size > 0

data InitOptions {
  page_size: PageSize = 4096,  // the bytes in a page
}

data RunOptions {
  wait: Bool,  // wait for a key that another batch holds, instead of refusing the step
  seed: Int?,  // shuffle the scripts' turns, in an order that this number repeats
  cache_pages: CachePages?,  // the pages to keep in memory, instead of as needed up to 1 GiB
  crash_after: RecordCount?,  // crash once this many records are logged
}

data RecoverOptions {
  crash_after: RecordCount?,  // crash once this many records are logged
}

data ScanOptions {
  from: Text?,    // start at this key
  before: Text?,  // stop before this key
}

Options is cli.Cli { quiet as "-q --quiet", command as "COMMAND" }
InitOptions is cli.Cli
RunOptions is cli.Cli
RecoverOptions is cli.Cli
ScanOptions is cli.Cli

table Exit       | code: u8 {
  done           | 0
  refused        | 1
  bad_input      | 2
  storage_failed | 3
  crashed        | 4
}

// A reader keeps a recovery's trace out of its own output. Printing may block, so it also holds the
// lines back until it no longer has the tree to itself.
type TraceOutput = hidden | stdout | held_for_stderr

fn trace_output(options: Options) -> TraceOutput {
  if options.quiet { return :hidden }
  match options.command {
    :init(_, _) | :log(_) => :hidden
    :run(_, _, _) | :recover(_, _) => :stdout
    :scan(_, _) | :get(_, _) | :tree(_) | :check(_) => :held_for_stderr
  }
}

TraceOutput is Trace {
  fn note(self, event: Event) {
    match self {
      :hidden => {}
      :stdout => Console.print(trace_line(event))
      :held_for_stderr => Held.add(trace_line(event))
    }
  }
}

fn trace_line(event: Event) -> Text { "  {event.explanation()}" }

port Held = HeldLines { add, take_all }

type HeldLines { text: Text = "" }

fn HeldLines.add(edit self, line: Str) {
  if not @text.is_empty() { @text.add("\n") }
  @text.add(line)
}

fn HeldLines.take_all(edit self) -> Text { replace(edit @text, "") }

fn print_held_trace() {
  text = Held.take_all()
  if not text.is_empty() { io.print_error(text) }
}

fn open_reader(folder: cli.File) -> Reader {
  reader = opening.open_to_read(folder.path()) catch e {
    print_held_trace()
    fail e
  }

  print_held_trace()
  reader
}

fn report(exit: Exit, message: Str) -> Exit {
  _ = io.report(exit.code, "pagetree: {system.unquoted_line(message)}")
  exit
}

fn read_script(file: cli.FileOrDash) -> Script {
  reader = io.reader_or_stdin(file.path())
  Script.of(file.text(), reader.read_all())
}

// Every script is read first, so that a mistake in one changes nothing.
fn run_scripts(path: Path, files: [cli.FileOrDash], options: RunOptions) -> Exit {
  scripts = files.map(file => read_script(file)) catch io.Error(e) {
    return report(:bad_input, "{e}")
  }

  steps = script.schedule(scripts, options.seed)
  var sizing = Sizing {}
  if options.cache_pages is some(pages) { sizing.cache = :fixed(pages) }
  folder = opening.open_folder(path)
  var store = opening.open_to_write(folder, sizing, options.crash_after)
  refused = if options.wait {
    scheduler.run(edit store, steps)
  } else {
    runner.run(edit store, steps)
  }

  if refused == 0 { :done } else { :refused }
}

fn execute(command: Command) -> Exit {
  // A command opens one folder. Apart from making that, it changes files only through what's open.
  claim io.Folder.open_to_edit.calls.size <= 1
  claim never uses files except [
    files.read,
    io.make_folders,
    io.Folder.open_to_edit,
    io.Folder.lock,
    io.Folder.save,
    io.Folder.open_to_write,
    io.File.add,
    io.File.write_at,
    io.File.resize,
    io.File.sync,
  ]

  match command {
    :init(folder, options) => opening.create(folder.path(), Layout { page_size: options.page_size })
    :run(folder, files, options) => return run_scripts(folder.path(), files, options)
    :recover(folder, options) => {
      opening.recover(folder.path(), options.crash_after)
      Console.print("nothing is left to recover")
    }
    :scan(folder, options) => {
      var reader = open_reader(folder)
      range = KeyRange { low: options.from else "", high: options.before }
      reader.scan(range, (key, value) => Console.print("{key} {value}"))
    }
    :get(folder, key) => {
      var reader = open_reader(folder)
      Console.print(reader.lookup(key) else return report(:refused, "there's no key {key}"))
    }
    :tree(folder) => {
      var reader = open_reader(folder)
      inspect.print_tree(edit reader)
    }
    :check(folder) => {
      var reader = open_reader(folder)
      inspect.print_summary(reader.survey((_, _) => {}))
    }
    :log(folder) => opening.show_log(folder.path(), inspect.print_log)
  }

  :done
}

fn main() -> u8 {
  options = cli.read<Options>("pagetree") catch e { return cli.report(e) }
  with Held = HeldLines {}, Trace = trace_output(options) {
    exit = execute(options.command) catch e {
      match e {
        script.Invalid(invalid) => report(:bad_input, invalid.message())
        io.Error(error) => report(:storage_failed, "{error}")
        Damage(damage) => report(:storage_failed, "{damage}")
        Crashed(_) => report(:crashed, "crashed, as asked")
      }
    }

    exit.code
  }
}

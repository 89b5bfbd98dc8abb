// Takes a script's steps, and prints what each worker is told.
import ./engine { Engine, Refusal }
import ./pager { Crashed }
import ./script { Directive, Request, Step }
import ./unanswered { Unanswered }

// What a run remembers of the requests so far, with or without `--wait`.
pub type Runner { unanswered: Unanswered = Unanswered.new(), pub readonly refusals: Int = 0 }

// What a request that was served means for the workers who may be waiting.
pub type Effect = took_back(key: Text) | ended_batch | freed_nothing

pub fn Runner.new() -> Runner { Runner {} }

// Returns the number of steps that were refused. Batches that are left open are rolled back.
pub fn run(edit engine: Engine, steps: [Step]) -> Int {
  var runner = Runner.new()
  for step in steps {
    match step {
      :request(worker, request) => {
        _ = runner.serve(edit engine, worker, request) catch Refusal(refusal) {
          runner.refuse(worker, request, refusal)
        }
      }
      :directive(directive) => obey(edit engine, directive)
    }
  }

  for worker in engine.active_workers() { roll_back_left_open(edit engine, worker) }
  engine.checkpoint()
  runner.refusals
}

pub fn obey(edit engine: Engine, directive: Directive) {
  match directive {
    :flush => engine.flush()
    :checkpoint => engine.checkpoint()
    :compact => engine.compact()
    :crash => fail Crashed {}
  }
}

pub fn roll_back_left_open(edit engine: Engine, worker: Str) {
  engine.roll_back(worker)
  Console.print("{worker} rolled back, since the batch was left open")
}

// If this fails with a Refusal, the caller either passes that to `refuse` or tries again later.
pub fn Runner.serve(edit self, edit engine: Engine, worker: Str, request: Request) -> Effect {
  claim before acknowledge_commit(who) { Engine.commit(_, who) returned _ }

  var effect = Effect.freed_nothing
  match request {
    :begin => engine.begin(worker)
    :put(key, value) => engine.set(worker, key, value)
    :delete(key) => engine.set(worker, key, none)
    :get(key) => match engine.get(worker, key) {
      some(value) => Console.print("{worker} reads {key}: {value}")
      none => Console.print("{worker} finds no {key}")
    }
    :take_back => {
      if @unanswered.newest(worker) is some(:refused) { fail Refusal.step_was_refused }
      key = engine.take_back(worker)
      Console.print("{worker} took back {key}")
      effect = :took_back(key)
    }
    :commit => {
      engine.commit(worker)
      acknowledge_commit(worker)
      effect = :ended_batch
    }
    :abort => {
      engine.abort(worker)
      Console.print("{worker} rolled back")
      effect = :ended_batch
    }
  }

  @unanswered.note(worker, request, :served)
  effect
}

fn acknowledge_commit(worker: Str) {
  Console.print("{worker} committed")
  _ = Stdout.flush()  // Otherwise a kill could hide many commits that were made.
}

pub fn Runner.refuse(edit self, worker: Str, request: Request, refusal: Refusal) {
  @unanswered.note(worker, request, :refused)
  @refusals += 1
  Console.print("{worker} can't {summary(request)}: {reason(refusal)}")
}

fn summary(request: Request) -> Text {
  match request {
    :begin => "begin"
    :put(key, _) => "put {key}"
    :delete(key) => "delete {key}"
    :get(key) => "get {key}"
    :take_back => "undo"
    :commit => "commit"
    :abort => "abort"
  }
}

fn reason(refusal: Refusal) -> Text {
  match refusal {
    :no_batch => "no batch is open"
    :already_open => "a batch is already open"
    :held_by(rival) => "{rival} holds the key"
    :no_such_key => "there's no such key"
    :nothing_to_take_back => "there's nothing to take back"
    :step_was_refused => "that step was refused"
    :key_too_long(max_size) => "a key can have at most {max_size} bytes"
    :entry_too_large(max_size) => "a key and its value can have at most {max_size} bytes"
  }
}

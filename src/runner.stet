// Takes a script's steps, and prints what each worker is told.
import ./engine { Engine, Refusal }
import ./pager { Crashed }
import ./script { Directive, Request, Step }
import ./unanswered { Unanswered }

// Returns the number of steps that were refused. Batches that are left open are rolled back.
pub fn run(edit engine: Engine, steps: [Step]) -> Int {
  var unanswered = Unanswered.new(), refused = 0
  for step in steps {
    match step {
      :request(worker, request) => {
        serve(edit engine, edit unanswered, worker, request) catch Refusal(refusal) {
          refuse(edit unanswered, worker, request, refusal)
          refused += 1
        }
      }
      :directive(directive) => obey(edit engine, directive)
    }
  }

  for worker in engine.active_workers() { roll_back_left_open(edit engine, worker) }
  engine.checkpoint()
  refused
}

pub fn obey(edit engine: Engine, directive: Directive) {
  match directive {
    :flush => engine.flush()
    :checkpoint => engine.checkpoint()
    :compact => engine.compact()
    :crash => fail Crashed {}
  }
}

pub fn roll_back_left_open(edit engine: Engine, worker: Str) {
  engine.roll_back(worker)
  Console.print("{worker} rolled back, since the batch was left open")
}

pub fn serve(edit engine: Engine, edit unanswered: Unanswered, worker: Str, request: Request) {
  claim before acknowledge_commit(who) { Engine.commit(_, who) returned _ }

  match request {
    :begin => engine.begin(worker)
    :put(key, value) => engine.set(worker, key, value)
    :delete(key) => engine.set(worker, key, none)
    :get(key) => match engine.get(worker, key) {
      some(value) => Console.print("{worker} reads {key}: {value}")
      none => Console.print("{worker} finds no {key}")
    }
    :undo => {
      if unanswered.newest(worker) is some(:refused) { fail Refusal.step_was_refused }
      Console.print("{worker} took back {engine.take_back(worker)}")
    }
    :commit => {
      engine.commit(worker)
      acknowledge_commit(worker)
    }
    :abort => {
      engine.abort(worker)
      Console.print("{worker} rolled back")
    }
  }

  unanswered.note(worker, request, :served)
}

fn acknowledge_commit(worker: Str) {
  Console.print("{worker} committed")
  _ = Stdout.flush()  // Otherwise a kill could hide many commits that were made.
}

pub fn refuse(edit unanswered: Unanswered, worker: Str, request: Request, refusal: Refusal) {
  unanswered.note(worker, request, :refused)
  Console.print("{worker} can't {summary(request)}: {reason(refusal)}")
}

fn summary(request: Request) -> Text {
  match request {
    :begin => "begin"
    :put(key, _) => "put {key}"
    :delete(key) => "delete {key}"
    :get(key) => "get {key}"
    :undo => "undo"
    :commit => "commit"
    :abort => "abort"
  }
}

fn reason(refusal: Refusal) -> Text {
  match refusal {
    :no_batch => "no batch is open"
    :already_open => "a batch is already open"
    :held_by(rival) => "{rival} holds the key"
    :no_such_key => "there's no such key"
    :nothing_to_take_back => "there's nothing to take back"
    :step_was_refused => "that step was refused"
    :key_too_long(max_size) => "a key can have at most {max_size} bytes"
    :entry_too_large(max_size) => "a key and its value can have at most {max_size} bytes"
  }
}

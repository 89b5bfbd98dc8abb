// Runs steps for `run --wait`, where a worker waits for a held key instead of being refused.
import sorted { SortedSet }
import ./backlog { Backlog }
import ./engine { Engine, Refusal }
import ./runner { Runner }
import ./script { Request, Step }
import ./waits { Wait, Waits }

type Scheduler {
  backlogs: Map<Text, Backlog> = Map(),
  waits: Waits = Waits.new(),
  runner: Runner = Runner.new(),
}

// Returns the number of refusals. Batches that are left open are rolled back.
pub fn run(edit engine: Engine, steps: [Step]) -> Int {
  from steps  // The compiler can't tell that the backlogs lend the engine nothing.
  claim before Runner.refuse(_, _, _, refusal) { refusal is not :held_by(_) }
  claim if succeeds { engine.batches.open.is_empty() }

  var scheduler = Scheduler {}
  for step in steps {
    match step {
      :request(worker, request) => {
        scheduler.backlogs.get_or_insert(worker, Backlog.new()).add(request)
        scheduler.take_steps(edit engine, worker)
        while scheduler.resume_next(edit engine) is not none {}
      }
      :directive(directive) => runner.obey(edit engine, directive)
    }
  }

  scheduler.finish(edit engine)
  engine.checkpoint()
  scheduler.runner.refusals
}

// Takes the worker's steps until none is left, or it has to wait.
fn Scheduler.take_steps(edit self, edit engine: Engine, worker: Str) {
  claim before Scheduler.try_step(scheduler, _, who, request) {
    who == worker
      and not scheduler.waits.is_waiting(worker)
      and scheduler.backlogs.get(worker) is some(own)
      and own.next() == request
  }

  claim if succeeds {
    @waits.is_waiting(worker) or @backlogs[worker].next() is none
  }

  while not @waits.is_waiting(worker) and @backlogs[worker].next() is some(request) {
    @try_step(edit engine, worker, request)
  }
}

fn Scheduler.try_step(edit self, edit engine: Engine, worker: Str, request: Request) {
  // The worker moves past the step just if it was served or refused, and otherwise waits.
  claim if succeeds {
    if Runner.serve returned _ or Runner.refuse called {
      Backlog.advance.calls.size == 1
    } else {
      Backlog.advance never called and @waits.is_waiting(worker)
    }
  }

  effect = @runner.serve(edit engine, worker, request) catch Refusal(refusal) {
    if refusal is :held_by(holder) {
      key = request.key() else panic("only a step on a key can find it held")
      @wait_or_give_way(edit engine, worker, key, holder)
      return
    }

    @runner.refuse(worker, request, refusal)
    :freed_nothing
  }

  @backlogs[worker].advance()
  match effect {
    :took_back(key) => @waits.recheck_key(worker, key)
    :ended_batch => @waits.end_batch(worker)
    :freed_nothing => {}
  }
}

fn Scheduler.wait_or_give_way(edit self, edit engine: Engine, worker: Str, key: Str, holder: Str) {
  // A batch is set aside again exactly when it has been rolled back.
  claim before Backlog.rewind(_) { Engine.roll_back(_, worker) returned _ }
  claim if succeeds { Backlog.rewind.calls.size == Engine.roll_back.calls.size }
  claim if succeeds { engine.batches.keeps_others(old engine.batches, worker) }

  if @waits.would_close_circle(engine.batches, worker, holder) {
    engine.roll_back(worker)
    Console.print("{worker} rolled back, to give way to {holder} on {key}")
    @backlogs[worker].rewind()
    @waits.free_keys(worker)
    @waits.add(Wait { worker, awaited: :batch(holder) })
  } else {
    Console.print("{worker} waits for {key}: {holder} holds the key")
    @waits.add(Wait { worker, awaited: :key(key) })
  }
}

// Lets the first ready worker go on, and returns it.
fn Scheduler.resume_next(edit self, edit engine: Engine) -> Text? {
  wait = try @waits.pop_ready(engine.batches)
  match wait.awaited {
    :key(_) => Console.print("{wait.worker} goes on")
    :batch(_) => Console.print("{wait.worker} tries again")
  }

  @take_steps(edit engine, wait.worker)
  wait.worker
}

// Rolls back the batches that are left open, and lets others go on after each.
fn Scheduler.finish(edit self, edit engine: Engine) {
  var left_open =
    SortedSet.of(engine.active_workers().filter(worker => not @waits.is_waiting(worker)))
  while left_open.pop_first() is some(worker) {
    runner.roll_back_left_open(edit engine, worker)
    @waits.end_batch(worker)
    while @resume_next(edit engine) is some(resumed) {
      if engine.batches.open.has(resumed) and not @waits.is_waiting(resumed) {
        _ = left_open.add(resumed)
      }
    }
  }

  if not engine.batches.open.is_empty() or not @waits.is_empty() {
    panic("every chain of waits leads to a batch that's left open")
  }
}

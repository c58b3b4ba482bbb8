// Makes a plan's transfers, in all the systems at once, and notes how each one went.
import tasks
import ./people { PersonId }
import ./record { Record }
import ./succession { Move }
import ./systems { System }

const max_calls_per_system = 8

type Attempt = done(at: Moment) | rejected(at: Moment) | failed(Text)

// Returns whether the record has a new outcome.
pub fn make_moves(edit record: Record, systems: [System], moves: [Move]) -> Bool {
  lanes = systems.map(system => moves.filter(move => move.item.key.system == system.name))
  results = tasks.map_index(systems.size, lane => {
    tasks.map(lanes[lane], max_tasks: max_calls_per_system, move => {
      try_move(systems[lane], record.employee, move)
    })
  })

  var has_news = false
  for lane, attempts in results {
    for index, attempt in attempts {
      if note(edit record, lanes[lane][index], attempt) { has_news = true }
    }

    done = attempts.count(attempt => attempt is :done(_))
    if not attempts.is_empty() {
      Log.line("{systems[lane].name}: transferred {done} of {attempts.size}")
    }
  }

  has_news
}

fn try_move(system: System, leaver: PersonId, move: Move) -> Attempt {
  answer = system.transfer(move, leaver) catch e { return :failed(e.operator_message()) }
  match answer {
    :done => :done(Clock.now())
    :rejected => :rejected(Clock.now())
  }
}

fn note(edit record: Record, move: Move, attempt: Attempt) -> Bool {
  match attempt {
    :done(at) => record.settle_transfer(move.item.key, move.to, :done, at)
    :rejected(at) => record.settle_transfer(move.item.key, move.to, :rejected, at)
    :failed(problem) => {
      record.explain(move.item.key, "couldn't confirm its transfer to {move.to}: {problem}")
      false
    }
  }
}

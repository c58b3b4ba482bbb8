// Makes a plan's transfers, in all the systems at once, and notes how each one went.
import tasks
import ./items { ItemKey }
import ./people { PersonId }
import ./record { Record, TransferStatus }
import ./succession { Move }
import ./systems { System }

const max_calls_per_system = 8

// After this long no more calls are begun, so that a slow system doesn't hold up the requests, and
// no transfer rests on an old look at the directory. The next plan takes up the rest.
const round_time_limit = 5m

type Attempt = done(at: Moment) | rejected(at: Moment) | failed(Text) | postponed

// Items that keep failing go last, or they could use up every round.
pub type Mover { failures: Map<ItemKey, Int> }

pub fn Mover.new() -> Mover { Mover { failures: Map() } }

// Returns whether the record has a new outcome.
pub fn Mover.make_moves(edit self, edit record: Record, systems: [System], moves: [Move]) -> Bool {
  lanes = systems.map(system => {
    var lane = moves.filter(move => move.item.key.system == system.name)
    lane.sort_by_int(move => @failures.get(move.item.key) else 0)
    lane
  })

  deadline = Clock.monotonic() + round_time_limit
  results = tasks.map_index(systems.size, lane => {
    tasks.map(lanes[lane], max_tasks: max_calls_per_system, move => {
      if Clock.monotonic() >= deadline { return Attempt.postponed }
      try_move(systems[lane], record.employee, move)
    })
  })

  var has_news = false
  for lane, attempts in results {
    for index, attempt in attempts {
      if @note(edit record, lanes[lane][index], attempt) { has_news = true }
    }

    done = attempts.count(attempt => attempt is :done(_))
    if not attempts.is_empty() {
      Log.line("transfers in {systems[lane].name}: {done} of {attempts.size} done")
    }
  }

  has_news
}

fn try_move(system: System, leaver: PersonId, move: Move) -> Attempt {
  claim if result is :done(_) { System.transfer returned :done }

  answer = system.transfer(move, leaver) catch e { return :failed(e.operator_message()) }
  match answer {
    :done => :done(Clock.now())
    :rejected => :rejected(Clock.now())
  }
}

fn Mover.note(edit self, edit record: Record, move: Move, attempt: Attempt) -> Bool {
  match attempt {
    :done(at) => record.settle_transfer(move.item.key, move.to, :done, at)
    :rejected(at) => record.settle_transfer(move.item.key, move.to, :rejected, at)
    :postponed => false
    :failed(problem) => {
      @failures.increment(move.item.key)
      record.explain(move.item.key, "couldn't confirm its transfer to {move.to}: {problem}")
      false
    }
  }
}

// ## Transfers whose replies were lost

// Asks who owns each item that has left the listing without a confirmation. `systems` are those
// that were just listed. Returns how many were settled, and how many are still in doubt.
pub fn confirm_doubtful(edit record: Record, systems: [System]) -> (Int, Int) {
  lanes = systems.map(system => record.doubtful_transfers(system.name))
  deadline = Clock.monotonic() + round_time_limit
  results = tasks.map_index(systems.size, lane => {
    tasks.map(lanes[lane], max_tasks: max_calls_per_system, ((key, to)) => {
      if Clock.monotonic() >= deadline { return none }
      look_up(systems[lane], key, record.employee, to)
    })
  })

  var settled = 0, in_doubt = 0
  for lane, statuses in results {
    for index, (key, to) in lanes[lane] {
      if statuses[index] is some(status) {
        _ = record.settle_transfer(key, to, status, Clock.now())
        settled += 1
      } else {
        in_doubt += 1
      }
    }
  }

  (settled, in_doubt)
}

// Returns none if it's still in doubt.
fn look_up(system: System, key: ItemKey, leaver: PersonId, to: PersonId) -> TransferStatus? {
  claim if result == :done {
    last System.owner_of(_, id) returned some(holder)
      and id == key.id
      and holder.lower_ascii() == to.lower_ascii()
  }

  found = system.owner_of(key.id) catch e {
    Log.line("couldn't find out who owns {key}: {e}")
    return none
  }

  owner = found else return :overtaken
  if people.is_same_id(owner, leaver) { return none }
  if people.is_same_id(owner, to) { :done } else { :overtaken }
}
